#!/usr/bin/env python3
"""Types at a teller's terminal before a tally appears. It takes a real terminal, since it's the kernel
that holds a half-typed line, and gives Ctrl-D and Ctrl-S their meanings."""
import itertools
import select
import termios
import time

from terminal_teller import ENTER, LEFT, POSTED, PROMPT, Teller, check_all, run

CTRL_D, CTRL_S, CTRL_Q = "\x04", "\x13", "\x11"


def during_a_wait(teller, keys):
    teller.type(keys)
    run("decide", teller.folder, "--drop", "Bo")


def while_output_is_paused(teller, keys):
    teller.type(CTRL_S)
    while select.select([], [teller.device], [], 0)[1]:
        time.sleep(0.01)
    run("decide", teller.folder, "--drop", "Bo")
    time.sleep(0.3)  # This lets the teller get as far as trying to print the tally.
    teller.type(keys + CTRL_Q)


def ends_input(keys):
    """Ctrl-D ends the input, unless there's a half-typed line for it to send."""
    return CTRL_D in keys.replace("y" + CTRL_D, "")


def check(type_early, keys):
    """Takes a teller to a tie, and types the keys before they're shown round 2."""
    with Teller(["Ann", "Bo"]) as teller:
        teller.expect(PROMPT)
        teller.type("y" + ENTER)
        teller.expect(POSTED)
        teller.expect("The chair of the meeting decides.\r\n")
        type_early(teller, keys)
        if ends_input(keys):
            teller.expect(LEFT)
            assert "waiting for a teller" in run("status", teller.folder)
        else:
            teller.expect(PROMPT)
            assert termios.tcgetattr(teller.device) == teller.settings, "its settings have changed"
            teller.type(ENTER)
            teller.expect(PROMPT)
            teller.type("y" + ENTER)
            teller.expect(POSTED)
        teller.expect_success()


cases = [
    (type_early, "".join(keys))
    for type_early in [during_a_wait, while_output_is_paused]
    for size in range(5)
    for keys in itertools.product(["y", ENTER, CTRL_D], repeat=size)
]
check_all(check, cases, at_once=8)
