#!/usr/bin/env python3
"""Runs worlds of 20,000 claims through the built program, and checks the years that it prints."""
import os
import random
import re
import subprocess

SIZE = 20_000
random.seed(1)


def timeline(lines, above_each=""):
    with open("large.txt", "w") as file:
        file.writelines(f"{above_each}[canon] {line}\n" for line in lines)
    command = [os.environ["PROGRAM"], "large.txt", "--timeline"]
    return subprocess.run(command, capture_output=True, text=True, timeout=50)


def ranges(lines):
    result = timeline(lines)
    assert result.returncode == 0, result.stderr
    found = re.findall(r"^- \*\*(\d+)(?: to (\d+))?: e(\d+)\*\*$", result.stdout, re.M)
    return {int(event): (int(low), int(high or low)) for low, high, event in found}


# One long chain, in order and out of order.
chain = ["e0 in 2000"] + [f"e{i + 1} 1 to 2 years after e{i}" for i in range(SIZE)]
expected = {i: (2000 + i, 2000 + 2 * i) for i in range(SIZE + 1)}
assert ranges(chain) == expected
assert ranges(random.sample(chain, len(chain))) == expected

# As many sentences that can't be read change nothing but the claims' numbers.
doubled = re.sub(r"Claim (\d+):", lambda found: f"Claim {2 * int(found[1])}:", timeline(chain).stdout)
assert doubled and timeline(chain, above_each="e0 is probably in 1\n").stdout == doubled

# A contradiction that takes every claim to explain.
result = timeline(chain + [f"e{SIZE} before {2000 + SIZE}"])
assert result.returncode == 1 and result.stderr.count("\n  line ") == SIZE + 2

# A tangle of claims that are all true of some hidden years.
years = [random.randint(2030, 2300) for _ in range(SIZE // 4)]
tangle = [f"e{i} between {year - 30} and {year + 30}" for i, year in enumerate(years)]
while len(tangle) < SIZE:
    early, late = sorted(random.sample(range(len(years)), 2), key=years.__getitem__)
    gap = years[late] - years[early]
    low, high = max(gap - random.randint(0, 9), 0), gap + random.randint(0, 9)
    tangle.append(f"e{late} {low} to {high} years after e{early}")
found = ranges(tangle)
assert all(found[i][0] <= year <= found[i][1] for i, year in enumerate(years))
