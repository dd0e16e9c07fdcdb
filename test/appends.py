#!/usr/bin/env python3
"""Appends to a world while the built program saves decisions without a pause, and checks that
every line is there afterward, once and in order."""
import threading
import time

from terminal import Editor


def append_line_by_line(lines, written):
    for line in lines:
        with open("world.txt", "a") as file:
            file.write(line + "\n")
        written.append(line)
        time.sleep(0.02)


def append_through_one_handle(lines, written):
    with open("world.txt", "a", buffering=1) as file:
        for line in lines:
            file.write(line + "\n")
            written.append(line)
            time.sleep(0.02)


def decide_during(append, lines):
    """Returns how many times the first claim's mark was seen to change."""
    with open("world.txt", "w") as file:
        file.write("[legend] flood in 2071\n")
    with Editor() as editor:
        editor.send("2")
        written = []
        writer = threading.Thread(target=append, args=[lines, written])
        writer.start()
        changes, mark, keys, size = 0, "[legend]", 0, 0
        deadline = time.monotonic() + 40
        while writer.is_alive() or changes == 0:
            assert time.monotonic() < deadline, "no decision was saved"

            # A file is only watched for some 60 saves, so a writer that's been held up is waited for.
            if len(written) != size:
                keys, size = 0, len(written)
            if keys >= 25 and writer.is_alive():
                time.sleep(0.001)
                continue

            keys += 1
            editor.send("r" if mark == "[legend]" else "l")
            editor.read()
            with open("world.txt") as file:
                seen = file.readline().split()[0]
            changes, mark = changes + (seen != mark), seen

        assert editor.quit() == 0
        return changes


lines = [f"e{i} in {2000 + i}" for i in range(300)]
for append in [append_line_by_line, append_through_one_handle]:
    changes = decide_during(append, lines)
    with open("world.txt") as file:
        kept = file.read().splitlines()[1:]
    print(f"{append.__name__}: {changes} decisions, {len(kept)} of {len(lines)} lines")
    assert kept == lines, f"lost {sorted(set(lines) - set(kept))}, or repeated or reordered some"
