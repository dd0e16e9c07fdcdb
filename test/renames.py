#!/usr/bin/env python3
"""Renames events in worlds of 20,000 claims, undoes that, times each key, and checks what's saved."""
import fcntl
import os
import pty
import random
import re
import select
import struct
import subprocess
import termios
import time

SIZE = 20_000

# This leaves room for a slow or busy machine.
SECONDS_PER_KEY = 10

random.seed(1)
star = ["e0 in 2000"] + [f"e{i} {i} to {i + 5} years after e0" for i in range(1, SIZE - 1)] + ["twin in 2000"]
chain = ["e0 in 2000"] + [f"e{i + 1} 1 to 2 years after e{i}" for i in range(SIZE - 2)] + ["twin in 2000"]
worlds = {"a star": star, "a chain": chain, "a shuffled chain": chain[:1] + random.sample(chain[1:], SIZE - 1)}


def saved():
    with open("world.txt") as file:
        return file.read()


def press(keys, answer):
    """Returns how long it took for the answer to be drawn."""
    start, shown = time.monotonic(), b""
    os.write(terminal, keys.encode())
    while answer.encode() not in shown:
        assert select.select([terminal], [], [], 30)[0], f"it didn't show {answer}"
        shown += os.read(terminal, 1 << 16)
    return time.monotonic() - start


def finish(keys):
    """Only what changes is drawn, so this opens and closes Find to tell when the keys are done."""
    seconds = press(f"{keys}/", "Find")
    press("\x1b", "quit")
    return seconds


for title, claims in worlds.items():
    text = "".join(f"[canon] {claim}\n" for claim in claims)
    with open("world.txt", "w") as file:
        file.write(text)

    terminal, device = pty.openpty()
    fcntl.ioctl(device, termios.TIOCSWINSZ, struct.pack("HHHH", 24, 80, 0, 0))
    command = [os.environ["PROGRAM"], "world.txt"]
    program = subprocess.Popen(command, stdin=device, stdout=device, start_new_session=True)
    times = {}
    try:
        press("", "quit")
        press("3/", "Find")
        press("e0\r", "quit")
        for kind, name in [("a new name", "dawn"), ("a merge", "twin")]:
            times[kind] = finish(f"e\x15{name}\r")
            assert saved() == re.sub(r"\be0\b", name, text)
            times[f"undoing {kind}"] = finish("u")
            assert saved() == text

        # In the star, the last event's claim names e0 too. In a chain, every link is in the way.
        times["a refusal"] = press(f"e\x15e{SIZE - 2}\r", "Nothing")
        assert saved() == text
    finally:
        program.kill()

    print(f"{title}: " + ", ".join(f"{seconds:.2f} s for {kind}" for kind, seconds in times.items()))
    assert max(times.values()) < SECONDS_PER_KEY
