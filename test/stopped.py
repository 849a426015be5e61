#!/usr/bin/env python3
"""Stops the built program while keys are waiting, and checks that it kept what it had shown.

A simulated machine can't show this, since a key takes no time there.
"""
import fcntl
import json
import os
import pty
import random
import re
import select
import signal
import struct
import termios
import time

LEFT = b"\x1b[D"


class Program:
    """The program on a terminal of its own, with the cursor on row 1's time."""

    def __init__(self):
        self.output = b""
        self.terminal, other_end = pty.openpty()
        self.name = os.ttyname(other_end)
        self.pid = os.fork()
        if self.pid == 0:
            os.login_tty(other_end)
            fcntl.ioctl(0, termios.TIOCSWINSZ, struct.pack("HHHH", 24, 80, 0, 0))
            os.execv(os.environ["PROGRAM"], ["gait", "walk.json"])

        os.close(other_end)
        self.wait_for_time(200)
        self.send(LEFT)

    def send(self, keys):
        os.write(self.terminal, keys)

    def read(self, seconds=None):
        """Takes the next output, and returns false at its end."""
        try:
            if select.select([self.terminal], [], [], seconds)[0]:
                self.output += os.read(self.terminal, 65536)
        except OSError:  # Linux reports the end of a terminal's output as an error.
            return False
        return True

    def text(self):
        return re.sub(rb"\x1b\[[0-?]*[@-~]", b"", self.output).decode(errors="replace")

    def shown_time(self):
        """Row 1's time, as it was last drawn. The table's lines are always drawn whole."""
        times = re.findall(r"  1 +(\d+)│", self.text())
        return int(times[-1]) if times else None

    def wait_for_time(self, ms):
        while self.shown_time() != ms:
            assert self.read(), self.text()

    def watch(self, seconds):
        end = time.monotonic() + seconds
        while time.monotonic() < end:
            self.read(0.01)

    def set_flow(self, action):
        """Stops or restarts the terminal's taking of output."""
        other_end = os.open(self.name, os.O_RDWR | os.O_NOCTTY)
        termios.tcflow(other_end, action)
        os.close(other_end)

    def stop(self, how):
        """`how` is a signal, or "close" for the terminal."""
        if how != "close":
            os.kill(self.pid, how)
            while self.read():
                pass

        os.close(self.terminal)
        os.waitpid(self.pid, 0)


def saved_plan():
    with open("walk.json") as file:
        return json.load(file)


def start(rows):
    with open("walk.json", "w") as file:
        json.dump({**sample, "rows": sample["rows"] * (rows // 4)}, file)
    return Program()


signal.alarm(240)

# Any change saves the sample.
program = Program()
program.send(b"]q")
while program.read():
    pass
program.stop("close")
sample = saved_plan()
sample["rows"][0]["ms"] = 200

# A key was held while the link stalled.
for rows, nudges in [(1000, 90), (200, 300)]:
    for how in ["close", signal.SIGTERM]:
        program = start(rows)
        program.send(b"777\r")
        program.wait_for_time(777)
        program.send(b"]" * nudges)
        program.watch(2)
        program.stop(how)
        saved = saved_plan()["rows"][0]["ms"]
        assert program.shown_time() <= saved <= 777 + nudges, (rows, how, saved)


def nudges(rows):
    """Far more keys than the program can get through in the 5 s that a signal leaves it."""
    return bytes(rng.choices(b"]}", k=min(100_000 // rows, 4000)))


rng = random.Random(1)
ENDINGS = ["close", signal.SIGTERM, signal.SIGINT, signal.SIGQUIT, signal.SIGKILL]

# Whatever the walk's length, and however and whenever it's stopped, the file has what was shown.
for how in ENDINGS:
    for rows in [24, 4 * rng.randint(25, 250), 4 * rng.randint(250, 750)]:
        program = start(rows)
        for ms in range(777, 777 + rng.randint(1, 3)):
            program.send(b"%d\r" % ms)
            program.wait_for_time(ms)

        program.send(rng.choice([nudges(rows), nudges(rows).replace(b"}", b"]ur")]))

        # A kill may lose the last quarter of a second. The rest is for a busy machine.
        is_killed = how == signal.SIGKILL
        shown = program.shown_time()
        program.watch(2 if is_killed else rng.uniform(0.02, 0.4))
        program.stop(how)
        saved = saved_plan()["rows"][0]["ms"]
        assert saved >= (shown if is_killed else program.shown_time()), (rows, how, saved)

# If it can't be saved, it's printed.
for rows in [24, 1000]:
    program = start(rows)
    with open("walk.json", "w") as file:
        file.write("another program's")

    program.send(b"777\r")
    program.wait_for_time(777)
    program.send(nudges(rows))
    program.watch(0.3)
    program.stop(signal.SIGTERM)
    text = program.text()
    assert "can't save your work, so it's printed above" in text, (rows, text[-200:])
    printed, _ = json.JSONDecoder().raw_decode(text[text.index('{"robot"') :])
    assert len(printed["rows"]) == rows and printed["rows"][0]["ms"] >= program.shown_time()

# A terminal that has stopped taking output doesn't hold up the last save, and is still put back.
for keys in [b"", b"]", b"q", b"\x03"]:
    program = start(4)
    program.send(b"777\r")
    program.wait_for_time(777)
    program.set_flow(termios.TCOOFF)
    program.send(keys)
    program.watch(0.02)
    os.kill(program.pid, signal.SIGTERM)
    deadline = time.monotonic() + 2
    while saved_plan()["rows"][0]["ms"] < 777:
        assert time.monotonic() < deadline, keys
        program.watch(0.02)

    program.set_flow(termios.TCOON)
    while program.read():
        pass
    program.stop("close")
    assert b"\x1b[?2004l" in program.output and b"\x1b[?1049l" in program.output
