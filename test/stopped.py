#!/usr/bin/env python3
"""Stops the built program while keys are waiting, and checks that it kept what it had shown.

A simulated machine can't show this, since a key takes no time there.
"""
import fcntl
import json
import os
import pty
import re
import select
import signal
import struct
import termios
import time

LEFT = b"\x1b[D"


class Program:
    """The program on a terminal of its own, with the cursor on row 1's time."""

    def __init__(self):
        self.output = b""
        self.pid, self.terminal = pty.fork()
        if self.pid == 0:
            fcntl.ioctl(0, termios.TIOCSWINSZ, struct.pack("HHHH", 24, 80, 0, 0))
            os.execv(os.environ["PROGRAM"], ["gait", "walk.json"])

        self.wait_for_time(200)
        self.send(LEFT)

    def send(self, keys):
        os.write(self.terminal, keys)

    def read(self, seconds=None):
        """Takes the next output, and returns false at its end."""
        try:
            if select.select([self.terminal], [], [], seconds)[0]:
                self.output += os.read(self.terminal, 65536)
        except OSError:  # Linux reports the end of a terminal's output as an error.
            return False
        return True

    def text(self):
        return re.sub(rb"\x1b\[[0-?]*[@-~]", b"", self.output).decode(errors="replace")

    def shown_time(self):
        """Row 1's time, as it was last drawn. The table's lines are always drawn whole."""
        times = re.findall(r"  1 +(\d+)│", self.text())
        return int(times[-1]) if times else None

    def wait_for_time(self, ms):
        while self.shown_time() != ms:
            assert self.read(), self.text()

    def watch(self, seconds):
        end = time.monotonic() + seconds
        while time.monotonic() < end:
            self.read(0.01)

    def stop(self, how):
        """`how` is a signal, or "close" for the terminal."""
        if how != "close":
            os.kill(self.pid, how)
            while self.read():
                pass

        os.close(self.terminal)
        os.waitpid(self.pid, 0)


def saved_plan():
    with open("walk.json") as file:
        return json.load(file)


def start(rows):
    with open("walk.json", "w") as file:
        json.dump({**sample, "rows": sample["rows"] * (rows // 4)}, file)
    return Program()


signal.alarm(240)

# Any change saves the sample.
program = Program()
program.send(b"]q")
while program.read():
    pass
program.stop("close")
sample = saved_plan()
sample["rows"][0]["ms"] = 200

# A key was held while the link stalled.
for rows, nudges in [(1000, 90), (200, 300)]:
    for how in ["close", signal.SIGTERM]:
        program = start(rows)
        program.send(b"777\r")
        program.wait_for_time(777)
        program.send(b"]" * nudges)
        program.watch(2)
        program.stop(how)
        saved = saved_plan()["rows"][0]["ms"]
        assert program.shown_time() <= saved <= 777 + nudges, (rows, how, saved)
