"""Drives the built program on a terminal of its own, for the scripts in this folder."""
import fcntl
import os
import pty
import select
import struct
import subprocess
import termios
import time

DOWN, END, HOME, PAGE_DOWN = "\x1b[B", "\x1b[F", "\x1b[H", "\x1b[6~"
ESCAPE, CTRL_U = "\x1b", "\x15"

# How many seconds the program has to draw something, or to quit.
PATIENCE = 20


class Editor:
    """Opens world.txt for the length of a `with` block, which begins once the screen is drawn."""

    def __init__(self, columns=80, rows=24):
        self.terminal, self.device = pty.openpty()
        fcntl.ioctl(self.device, termios.TIOCSWINSZ, struct.pack("HHHH", rows, columns, 0, 0))
        command = [os.environ["PROGRAM"], "world.txt"]
        self.program = subprocess.Popen(command, stdin=self.device, stdout=self.device, start_new_session=True)

    def __enter__(self):
        try:
            self.wait_for("quit")
        except BaseException:
            self.__exit__()
            raise
        return self

    def __exit__(self, *_):
        self.program.kill()
        self.program.wait()
        os.close(self.terminal)
        os.close(self.device)

    def send(self, keys):
        os.write(self.terminal, keys.encode())

    def read(self):
        """Returns what's drawn next, or nothing after a tenth of a second."""
        return os.read(self.terminal, 1 << 16) if select.select([self.terminal], [], [], 0.1)[0] else b""

    def wait_for(self, text):
        shown, deadline = b"", time.monotonic() + PATIENCE
        while text.encode() not in shown:
            assert time.monotonic() < deadline, f"it didn't show {text}"
            shown += self.read()

    def press_until(self, keys, answer):
        """Returns how many seconds it took for the answer to be drawn."""
        start = time.monotonic()
        self.send(keys)
        self.wait_for(answer)
        return time.monotonic() - start

    def press(self, keys):
        """Returns how many seconds the keys took. Only what changes is drawn, so this opens and
        closes Find to tell when they're done."""
        seconds = self.press_until(f"{keys}/", "Find")
        self.press_until(ESCAPE, "quit")
        return seconds

    def quit(self):
        """Returns the exit code."""
        self.send("q")
        deadline = time.monotonic() + PATIENCE
        while self.program.poll() is None:
            assert time.monotonic() < deadline, "it didn't quit"
            self.read()
        return self.program.returncode
