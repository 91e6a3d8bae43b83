"""Drives a teller at a real terminal, for keyboard.py and paused.py. It has no #! line, so that it
isn't run as a test."""
import concurrent.futures
import os
import pathlib
import select
import subprocess
import sys
import tempfile
import termios
import time

PROGRAM = os.environ["PROGRAM"]
ENTER = "\r"
PROMPT, POSTED, LEFT = "Post this tally?", "Posted.", "Not posted."
PATIENCE = 30  # seconds


def run(*arguments):
    return subprocess.run([PROGRAM, *arguments], check=True, capture_output=True, text=True).stdout


class Teller:
    """The only teller of a new count of these ballots, whose candidates are Ann and Bo. Use it in a
    `with`, which ends the process."""

    def __init__(self, ballots, typed_early=""):
        home = pathlib.Path(tempfile.mkdtemp(dir="."))
        (home / "all").write_text("\n".join(ballots) + "\n")
        self.folder = home / "count"
        run("open", self.folder, f"--cast={len(ballots)}", "-c", "Ann", "-c", "Bo", home / "all")

        self.terminal, self.device = os.openpty()
        self.settings = termios.tcgetattr(self.device)
        self.unread = ""
        self.type(typed_early)
        command = [PROGRAM, "tell", self.folder, "--as", "Pat"]
        self.process = subprocess.Popen(
            command, stdin=self.device, stdout=self.device, stderr=self.device
        )

    def __enter__(self):
        return self

    def __exit__(self, *_):
        self.process.kill()
        self.process.wait()
        os.close(self.terminal)
        os.close(self.device)

    def type(self, keys):
        os.write(self.terminal, keys.encode())

    def has_shown(self, text):
        """Whether the text has appeared since the last that was expected. Fails if it never can."""
        has_exited = self.process.poll() is not None
        while select.select([self.terminal], [], [], 0)[0]:
            self.unread += os.read(self.terminal, 4096).decode()
        assert text in self.unread or not has_exited, (
            f"exited with {self.process.returncode} after {self.unread!r}"
        )
        return text in self.unread

    def expect(self, text):
        """Waits for the text, and fails if a prompt or the outcome of one comes first."""
        deadline = time.monotonic() + PATIENCE
        while not self.has_shown(text):
            assert time.monotonic() < deadline, f"no {text!r} after {self.unread!r}"
            select.select([self.terminal], [], [], 0.1)
        before, _, self.unread = self.unread.partition(text)
        for other in [PROMPT, POSTED, LEFT]:
            assert other not in before, f"expected {text!r}, but got {other!r}"

    def expect_success(self):
        assert self.process.wait(PATIENCE) == 0, f"exited with {self.process.returncode}"


def check_all(check, cases, at_once):
    """Calls `check` with each case's arguments, and exits with a line for each that fails."""

    def failure_of(case):
        try:
            check(*case)
        except AssertionError as error:
            return f"{case!r}: {error}"

    with concurrent.futures.ThreadPoolExecutor(at_once) as pool:
        failures = [failure for failure in pool.map(failure_of, cases) if failure]
    sys.exit("\n".join(failures) or 0)
