#!/usr/bin/env python3
"""Keeps stopping and resuming a teller at a terminal, until they're asked about a tally. They have
to be asked, and whatever was typed before they joined mustn't answer for them."""
import concurrent.futures
import os
import pathlib
import random
import select
import signal
import subprocess
import sys
import tempfile
import time

PROGRAM = os.environ["PROGRAM"]
PROMPT = "Post this tally?"
MAX_PAUSES = 100

pathlib.Path("all").write_text("Ann\nAnn\nBo\n")


def check(typed_early):
    folder = tempfile.mkdtemp(dir=".")
    opening = [PROGRAM, "open", folder, *"--cast 3 -c Ann -c Bo all".split()]
    subprocess.run(opening, check=True, capture_output=True)
    terminal, device = os.openpty()
    os.write(terminal, typed_early)
    command = [PROGRAM, "tell", folder, "--as", "Pat"]
    teller = subprocess.Popen(command, stdin=device, stdout=device, stderr=device)
    screen = ""

    def has_shown(text, times=1):
        nonlocal screen
        has_exited = teller.poll() is not None
        while select.select([terminal], [], [], 0)[0]:
            screen += os.read(terminal, 4096).decode()
        assert screen.count(text) >= times or not has_exited, f"exited with {teller.returncode}"
        return screen.count(text) >= times

    def expect(text, times=1):
        deadline = time.monotonic() + 30
        while not has_shown(text, times):
            assert time.monotonic() < deadline, f"no {text!r}"
            time.sleep(0.01)

    try:
        for _ in range(MAX_PAUSES):
            if has_shown(PROMPT):
                break
            teller.send_signal(signal.SIGSTOP)
            time.sleep(0.06)
            teller.send_signal(signal.SIGCONT)
            time.sleep(random.uniform(0, 0.0003))
        expect(PROMPT)
        os.write(terminal, b"\r")
        expect(PROMPT, times=2)
        os.write(terminal, b"y\r")
        expect("Ann is elected.")
        assert teller.wait(30) == 0
    except AssertionError as error:
        return f"{typed_early!r}: {error} after {screen[-50:]!r}"
    finally:
        teller.kill()
        teller.wait()
        os.close(terminal)
        os.close(device)


with concurrent.futures.ThreadPoolExecutor(24) as pool:
    failures = [failure for failure in pool.map(check, [b"", b"y", b"y\ry\r"] * 80) if failure]
sys.exit("\n".join(failures) or 0)
