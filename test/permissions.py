#!/usr/bin/env python3
"""Checks the modes and groups that README.md's advice on sharing a count relies on. It has only one
login, so it looks at each file's permissions, and doesn't try them as someone else."""
import grp
import os
import pathlib
import stat
import subprocess

PROGRAM = os.environ["PROGRAM"]
FILES = ["claims.lock", "count.json", "sealed/all"]

# Bo and Cy tie for last place.
pathlib.Path("all").write_text("Ann\nAnn\nAnn\nBo > Cy\nBo > Cy\nCy > Ann\nCy\n")
os.chmod("all", 0o600)  # The sealed copy mustn't take after a private original.


def run(umask, *arguments, answers=""):
    subprocess.run(
        [PROGRAM, *arguments], umask=umask, input=answers, text=True,
        stdout=subprocess.DEVNULL, check=True, timeout=60,
    )


def tell_until(umask, folder, answers, text):
    """Runs a teller, and kills them once they've printed the text."""
    command = [PROGRAM, "tell", folder, "--as", "Pat"]
    pipe = subprocess.PIPE
    with subprocess.Popen(command, umask=umask, stdin=pipe, stdout=pipe, text=True) as teller:
        try:
            teller.stdin.write(answers)
            teller.stdin.flush()
            assert any(text in line for line in teller.stdout), text
        finally:
            teller.kill()


def permissions(folder):
    return {
        str(path.relative_to(folder)): (oct(path.stat().st_mode & 0o777), path.stat().st_gid)
        for path in [folder, *folder.rglob("*")]
    }


def check_count(folder, group, opening_umask, later_umask):
    """Opens a count, and checks every file after each kind of change to it."""
    expected = {name: (oct(0o777 & ~opening_umask), group) for name in [".", "sealed"]}
    expected |= {name: (oct(0o666 & ~opening_umask), group) for name in FILES}
    election = "--cast 7 -c Ann -c Bo -c Cy all".split()
    steps = {
        "open": lambda: run(opening_umask, "open", folder, *election),
        "quit": lambda: run(later_umask, "tell", folder, "--as", "Sam"),
        "claim": lambda: tell_until(later_umask, folder, "", "bundle all"),
        "reassign": lambda: run(later_umask, "reassign", folder, "all"),
        "post": lambda: tell_until(later_umask, folder, "y\n", "are tied"),
        "challenge": lambda: run(later_umask, "challenge", folder, "all", "1", "--as", "Lee"),
        "rule": lambda: run(later_umask, "rule", folder, "all", "1", "--reads", "Ann > Bo"),
        "decide": lambda: run(later_umask, "decide", folder, "--drop", "Bo"),
        "undecide": lambda: run(later_umask, "undecide", folder),
        "decide again": lambda: run(later_umask, "decide", folder, "--drop", "Cy"),
        "finish": lambda: run(later_umask, "tell", folder, "--as", "Sam", answers="y\n"),
    }

    saved = None
    for name, step in steps.items():
        step()
        before, saved = saved, (folder / "count.json").read_text()
        assert saved != before, f"{name} didn't replace count.json"
        assert permissions(folder) == expected, f"{folder} after {name}: {permissions(folder)}"


def share(folder):
    """Prepares a folder as README.md says, with a group other than this login's own if it may."""
    folder.mkdir()
    for group in grp.getgrall():
        if group.gr_gid != os.getegid():
            try:
                os.chown(folder, -1, group.gr_gid)
                break
            except OSError:
                continue
    else:
        print("this login has only one group, so that one stands in for the shared group")
    folder.chmod(0o775 | stat.S_ISGID)
    return folder.stat().st_gid


# A teller with a strict umask doesn't shut the others out.
shared = pathlib.Path("shared")
check_count(shared, share(shared), opening_umask=0o002, later_umask=0o077)
own_group = os.stat("all").st_gid
check_count(pathlib.Path("new"), own_group, opening_umask=0o002, later_umask=0o022)

# Nor does one with a loose umask open up a private count.
check_count(pathlib.Path("private"), own_group, opening_umask=0o077, later_umask=0o000)
