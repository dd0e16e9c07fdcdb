#!/usr/bin/env python3
"""Renames events in worlds of 20,000 claims, undoes that, times each key, and checks what's saved."""
import random
import re

from terminal import CTRL_U, Editor

SIZE = 20_000

# This leaves room for a slow or busy machine.
SECONDS_PER_KEY = 10

random.seed(1)
star = ["e0 in 2000"] + [f"e{i} {i} to {i + 5} years after e0" for i in range(1, SIZE - 1)] + ["twin in 2000"]
chain = ["e0 in 2000"] + [f"e{i + 1} 1 to 2 years after e{i}" for i in range(SIZE - 2)] + ["twin in 2000"]
worlds = {"a star": star, "a chain": chain, "a shuffled chain": chain[:1] + random.sample(chain[1:], SIZE - 1)}


def saved():
    with open("world.txt") as file:
        return file.read()


for title, claims in worlds.items():
    text = "".join(f"[canon] {claim}\n" for claim in claims)
    with open("world.txt", "w") as file:
        file.write(text)

    times = {}
    with Editor() as editor:
        editor.press_until("3/", "Find")
        editor.press_until("e0\r", "quit")
        for kind, name in [("a new name", "dawn"), ("a merge", "twin")]:
            times[kind] = editor.press(f"e{CTRL_U}{name}\r")
            assert saved() == re.sub(r"\be0\b", name, text)
            times[f"undoing {kind}"] = editor.press("u")
            assert saved() == text

        # In the star, the last event's claim names e0 too. In a chain, every link is in the way.
        times["a refusal"] = editor.press_until(f"e{CTRL_U}e{SIZE - 2}\r", "Nothing")
        assert saved() == text

    print(f"{title}: " + ", ".join(f"{seconds:.2f} s for {kind}" for kind, seconds in times.items()))
    assert max(times.values()) < SECONDS_PER_KEY
