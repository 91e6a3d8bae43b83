#!/usr/bin/env python3
"""Keeps stopping and resuming a teller at a terminal, until they're asked about a tally. They have
to be asked, and whatever was typed before they joined mustn't answer for them."""
import random
import signal
import time

from terminal_teller import ENTER, POSTED, PROMPT, Teller, check_all

MAX_PAUSES = 100


def check(typed_early):
    with Teller(["Ann", "Ann", "Bo"], typed_early) as teller:
        for _ in range(MAX_PAUSES):
            if teller.has_shown(PROMPT):
                break
            teller.process.send_signal(signal.SIGSTOP)
            time.sleep(0.06)
            teller.process.send_signal(signal.SIGCONT)
            time.sleep(random.uniform(0, 0.0003))
        teller.expect(PROMPT)
        teller.type(ENTER)
        teller.expect(PROMPT)
        teller.type("y" + ENTER)
        teller.expect(POSTED)
        teller.expect("Ann is elected.")
        teller.expect_success()


check_all(check, [("",), ("y",), ("y\ry\r",)] * 80, at_once=24)
