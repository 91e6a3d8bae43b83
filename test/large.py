#!/usr/bin/env python3
"""Counts a large election with eight tellers, who are killed and replaced as they work, while
ballots are challenged and ruled on. It compares every round that stands with a plain count. Its
arguments, if any, are the numbers of ballots and bundles."""
import collections
import json
import os
import random
import subprocess
import sys
import time

PROGRAM = os.environ["PROGRAM"]
CAST, BUNDLES = map(int, sys.argv[1:] or [100_000, 40])
NAMES = [f"Candidate {letter}" for letter in "ABCDEFGHIJ"]
UPSETS = 20
rng = random.Random(1)


def draw_ballot():
    """A ballot with no choices is a blank paper."""
    return rng.sample(NAMES, rng.randint(0, len(NAMES)))


def written(ballot):
    return " > ".join(ballot) or "-"


ballots = [draw_ballot() for _ in range(CAST)]
files = [f"bundle-{at}" for at in range(BUNDLES)]
for at, file in enumerate(files):
    with open(file, "w") as out:
        out.writelines(written(ballot) + "\n" for ballot in ballots[at::BUNDLES])
with open("answers", "w") as out:
    out.write("y\n" * BUNDLES * len(NAMES) * (UPSETS + 1))


def run(*arguments):
    return subprocess.run([PROGRAM, *arguments], check=True, capture_output=True, text=True).stdout


def join(number):
    with open("answers") as answers:
        command = [PROGRAM, "tell", "count", "--as", f"Teller {number}"]
        return subprocess.Popen(command, stdin=answers, stdout=subprocess.DEVNULL)


def overrule(at):
    place = ["count", files[at % BUNDLES], str(at // BUNDLES + 1)]
    assert f'"{written(ballots[at])}"' in run("challenge", *place, "--as", "Lee")
    ballots[at] = draw_ballot()
    run("rule", *place, "--reads", written(ballots[at]), "--only")


began = time.monotonic()
run("open", "count", f"--cast={CAST}", *[f"--candidate={name}" for name in NAMES], *files)
tellers = [join(number) for number in range(8)]
try:
    for number in range(8, 8 + UPSETS):
        time.sleep(0.02)
        victim = tellers.pop(rng.randrange(len(tellers)))
        victim.kill()
        victim.wait()
        overrule(rng.randrange(CAST))
        tellers.append(join(number))
    while any(teller.poll() is None for teller in tellers):
        assert time.monotonic() - began < 300, "the count has stalled"
        headline = run("status", "count").splitlines()[0]
        if "are tied" in headline:
            run("decide", "count", "--drop", headline[: len(NAMES[0])])
        time.sleep(0.2)
    assert [teller.returncode for teller in tellers] == [0] * 8
finally:
    for teller in tellers:
        teller.kill()
print(f"counted in {time.monotonic() - began:.1f} s")

with open("count/count.json") as saved:
    count = json.load(saved)
standing = set(NAMES)
for at, counted in enumerate(count["rounds"]):
    piles = collections.Counter(
        next((name for name in ballot if name in standing), "exhausted") if ballot else "invalid"
        for ballot in ballots
    )
    votes = [piles[name] for name in NAMES]
    expected = {"votes": votes, "exhausted": piles["exhausted"], "invalid": piles["invalid"]}
    assert counted["totals"] == expected, f"round {at + 1}"
    has_winner = 2 * max(votes) > sum(votes)
    assert has_winner == (at == len(count["rounds"]) - 1)
    if not has_winner:
        loser = NAMES[count["dropped"][at]]
        assert piles[loser] == min(piles[name] for name in standing)
        standing.remove(loser)

began = time.monotonic()
assert f"{max(standing, key=piles.get)} is elected" in run("sheet", "count")
print(f"recounted for the sheet in {time.monotonic() - began:.1f} s")
