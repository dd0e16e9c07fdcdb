#!/usr/bin/env python3
"""Presses the story keys in worlds of 20,000 claims in 2,000 stories, times each, and checks what's
saved and reported."""
import os
import random
import subprocess
import time

from terminal import DOWN, END, HOME, PAGE_DOWN, Editor

CLAIMS, STORIES = 20_000, 2_000

# A key should take under a second. This leaves room for a slow or busy machine.
SECONDS_PER_KEY = 4

random.seed(1)
years = [random.randint(2030, 2300) for _ in range(CLAIMS // 4)]


def canon(lines):
    return [f"[canon] {line}" for line in lines]


def chain(size):
    return ["e0 in 2000"] + [f"e{i + 1} 1 to 2 years after e{i}" for i in range(size - 1)]


def across_chain(size):
    """A gap between two of the chain's events, which the chain usually allows."""
    early, late = sorted(random.sample(range(size), 2))
    return f"e{late} {int((late - early) * random.uniform(0.9, 2.1)) + 1} years after e{early}"


def tangled(error=0):
    """A gap that's true of the hidden years, give or take the error."""
    early, late = sorted(random.sample(range(len(years)), 2), key=years.__getitem__)
    gap = max(years[late] - years[early] + random.randint(-error, error), 0)
    return f"e{late} {max(gap - random.randint(0, 9), 0)} to {gap + random.randint(0, 9)} years after e{early}"


def tangle(size):
    dates = [f"e{i} between {year - 30} and {year + 30}" for i, year in enumerate(years)]
    return dates + [tangled() for _ in range(size - len(dates))]


def worlds():
    """Yields each world's name, the claims of its first story, and those of the other stories."""
    claims = chain(CLAIMS)
    yield "nothing decided", claims[:10], claims[10:]

    links = canon(chain(10_000))
    yield "a chain", ["e5000 in 9500"], links + [across_chain(10_000) for _ in range(9_999)]

    links = canon(chain(18_000))
    clashing = [f"e{17_999 - i} before e{i}" for i in range(10)]
    yield "long clashes", clashing, links + [across_chain(18_000) for _ in range(1_990)]

    rest = canon(tangle(14_000)) + [tangled(error=20) for _ in range(5_990)]
    yield "a tangle", [tangled() for _ in range(10)], rest

    ties = canon(f"{side}{i} 0 to 3 years after {side}" for side in "xy" for i in range(5_000))
    rivals = [f"x{i} {random.randint(5, 500)} years after y{random.randrange(5_000)}" for i in range(5_000)]
    yield "thousands shut out", ["x before y"], ties + rivals + [f"z{i} in {i}" for i in range(4_999)]

    links = canon(f"e{i + 1} after e{i}" for i in range(10_000))
    tight = [f"e{i + 500} at most 500 years after e{i}" for i in range(0, 10_000, 1_000)]
    loose = [f"e{i + random.randint(1, 500)} at least 600 years after e{i}" for i in range(9_990)]
    yield "thousands shut out of a chain", tight, links + loose

    claims = random.sample(chain(CLAIMS), CLAIMS)
    yield "one long story", claims[:18_000], claims[18_000:]

    claims = tangle(CLAIMS)
    yield "one tangled story", claims[:18_000], claims[18_000:]

    rest = canon(tangle(10_000)) + [tangled(error=20) for _ in range(9_000)]
    yield "a story of 1,000", [tangled(error=20) for _ in range(1_000)], rest


def write_world(first, rest):
    assert len(first) + len(rest) == CLAIMS
    lines = ["# First"] + first
    for story in range(STORIES - 1):
        start, end = (len(rest) * at // (STORIES - 1) for at in [story, story + 1])
        lines += [f"# Story {story}"] + rest[start:end]
    with open("world.txt", "w") as file:
        file.write("\n".join(lines) + "\n")


def saved_claims():
    with open("world.txt") as file:
        return [line.removeprefix("[waiting] ") for line in file.read().splitlines() if line[0] != "#"]


for name, first, rest in worlds():
    write_world(first, rest)
    command = [os.environ["PROGRAM"], "world.txt", "--report", "First"]
    start = time.monotonic()
    report = subprocess.run(command, capture_output=True, text=True, timeout=50, check=True).stdout
    report_time = time.monotonic() - start
    assert report.count("\n## #") == len(first)
    passes = "**Verdict:** ✓" in report
    assert passes == (name not in ["long clashes", "a story of 1,000"])

    times = []
    with Editor(160, 60) as editor:
        for key in ["4", "\t", END, "\t", PAGE_DOWN, DOWN, HOME]:
            times.append((editor.press(key), key))
        for key, mark in [("a", "canon"), ("l", "legend")]:
            times.append((editor.press(key), key))
            if key == "a" and not passes:
                assert saved_claims() == first + rest
                continue
            assert saved_claims() == [f"[{mark}] {line}" for line in first] + rest
            for key in "xuu":
                times.append((editor.press(key), key))
            assert saved_claims() == first + rest

    seconds, key = max(times)
    print(f"{name}: {seconds:.2f} s for {key!r}, and {report_time:.2f} s for the report")
    assert seconds < SECONDS_PER_KEY
