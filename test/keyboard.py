#!/usr/bin/env python3
"""Types at a teller's terminal before a tally appears. It takes a real terminal, since it's the kernel
that holds a half-typed line, and gives Ctrl-D and Ctrl-S their meanings."""
import concurrent.futures
import itertools
import os
import pathlib
import select
import subprocess
import sys
import tempfile
import termios
import time

PROGRAM = os.environ["PROGRAM"]
ENTER, CTRL_D, CTRL_S, CTRL_Q = "\r", "\x04", "\x13", "\x11"
PROMPT, POSTED, LEFT = "Post this tally?", "Posted.", "Not posted."

pathlib.Path("all").write_text("Ann\nBo\n")


def run(*arguments):
    return subprocess.run([PROGRAM, *arguments], check=True, capture_output=True, text=True).stdout


class Teller:
    def __init__(self, folder):
        self.terminal, self.device = os.openpty()
        self.settings = termios.tcgetattr(self.device)
        command = [PROGRAM, "tell", folder, "--as", "Pat"]
        self.process = subprocess.Popen(command, stdin=self.device, stdout=self.device)

    def type(self, keys):
        os.write(self.terminal, keys.encode())

    def expect(self, text):
        """Reads up to the text, and fails if a prompt or the outcome of one comes first."""
        shown = ""
        while not shown.endswith((text, PROMPT, POSTED, LEFT)):
            assert select.select([self.terminal], [], [], 30)[0], f"no {text!r} after {shown!r}"
            shown += os.read(self.terminal, 1).decode()
        assert shown.endswith(text), f"expected {text!r}, but got {shown.splitlines()[-1]!r}"

    def close(self):
        self.process.kill()
        self.process.wait()
        os.close(self.terminal)
        os.close(self.device)


def during_a_wait(teller, folder, keys):
    teller.type(keys)
    run("decide", folder, "--drop", "Bo")


def while_output_is_paused(teller, folder, keys):
    teller.type(CTRL_S)
    while select.select([], [teller.device], [], 0)[1]:
        time.sleep(0.01)
    run("decide", folder, "--drop", "Bo")
    time.sleep(0.3)  # This lets the teller get as far as trying to print the tally.
    teller.type(keys + CTRL_Q)


def ends_input(keys):
    """Ctrl-D ends the input, unless there's a half-typed line for it to send."""
    return CTRL_D in keys.replace("y" + CTRL_D, "")


def check(type_early, keys):
    """Takes a teller to a tie, and types the keys before they're shown round 2."""
    folder = tempfile.mkdtemp(dir=".")
    run("open", folder, *"--cast 2 -c Ann -c Bo all".split())
    teller = Teller(folder)
    try:
        teller.expect(PROMPT)
        teller.type("y" + ENTER)
        teller.expect(POSTED)
        teller.expect("The chair of the meeting decides.\r\n")
        type_early(teller, folder, keys)
        if ends_input(keys):
            teller.expect(LEFT)
            assert "waiting for a teller" in run("status", folder)
        else:
            teller.expect(PROMPT)
            assert termios.tcgetattr(teller.device) == teller.settings, "its settings have changed"
            teller.type(ENTER)
            teller.expect(PROMPT)
            teller.type("y" + ENTER)
            teller.expect(POSTED)
        assert teller.process.wait(30) == 0
    except AssertionError as error:
        return f"{keys!r} {type_early.__name__}: {error}"
    finally:
        teller.close()


cases = [
    (type_early, "".join(keys))
    for type_early in [during_a_wait, while_output_is_paused]
    for size in range(5)
    for keys in itertools.product(["y", ENTER, CTRL_D], repeat=size)
]
with concurrent.futures.ThreadPoolExecutor(8) as pool:
    failures = [failure for failure in pool.map(lambda case: check(*case), cases) if failure]
sys.exit("\n".join(failures) or 0)
