#!/usr/bin/env python3
"""Types into the built program with a walk of 10,000 rows, checks its exports, and replaces it."""
import csv
import fcntl
import json
import math
import os
import pty
import random
import signal
import struct
import termios
from fractions import Fraction

ROWS = 10_000


def run(keys):
    """Waits for the table, types the keys, and then quits."""
    pid, terminal = pty.fork()
    if pid == 0:
        fcntl.ioctl(0, termios.TIOCSWINSZ, struct.pack("HHHH", 24, 80, 0, 0))
        os.execv(os.environ["PROGRAM"], ["gait", "walk.json"])

    output = b""
    while b"trouble" not in output:
        output += os.read(terminal, 65536)

    os.write(terminal, keys + b"q")
    try:
        while os.read(terminal, 65536):
            pass
    except OSError:  # Linux reports the end of a terminal's output as an error.
        pass
    assert os.waitpid(pid, 0)[1] == 0


signal.alarm(120)

# Any change saves the sample, whose robot is then given odd motors and a long walk.
run(b"d")
with open("walk.json") as file:
    plan = json.load(file)

rng = random.Random(1)
limbs = plan["robot"]["limbs"]
motors = [motor for limb in limbs for motor in limb["motors"]]
for motor in motors:
    motor.update(low=rng.randint(-180, -1), high=rng.randint(1, 180), zero=rng.randint(0, 4095))
    motor["quarter_turn"] = rng.choice([-1, 1]) * rng.randint(90, 2000)


def random_row():
    angles = [[rng.randint(m["low"], m["high"]) for m in limb["motors"]] for limb in limbs]
    return {"ms": rng.randint(1, 999), "angles": angles}


plan["rows"] = [random_row() for _ in range(ROWS + 1)]
with open("walk.json", "w") as file:
    json.dump(plan, file)

run(b"de")
rows = plan["rows"][1:]
with open("walk.json") as file:
    assert json.load(file)["rows"] == rows
with open("motors.csv") as file:
    lines = list(csv.reader(file))[1:]

assert len(lines) == ROWS
for row, (ms, *positions) in zip(rows, lines):
    assert int(ms) == row["ms"] and len(positions) == 18
    for motor, angle, position in zip(motors, sum(row["angles"], []), positions):
        degrees_per_step = Fraction(90, motor["quarter_turn"])
        reached = (int(position) - motor["zero"]) * degrees_per_step
        assert motor["low"] <= reached <= motor["high"]
        assert abs(reached - angle) < abs(degrees_per_step)


def grounded_feet(row):
    """Says of each foot whether it's within the ground tolerance of the lowest part of the robot."""
    knees, feet = [], []
    for limb, (_, lift, knee) in zip(limbs, row["angles"]):
        knees.append(limb["thigh_length"] * math.sin(math.radians(lift)))
        feet.append(knees[-1] - limb["shin_length"] * math.cos(math.radians(lift + knee)))

    floor = round(1000 * min(0, *knees, *feet))
    return [round(1000 * z) - floor <= 1000 * plan["robot"]["ground_tolerance"] for z in feet]


def export(walk):
    with open("walk.json", "w") as file:
        json.dump(walk, file)
    os.remove("motors.csv")
    run(b"e")
    with open("motors.csv") as file:
        return file.read()


# With sag, the export is that of the same walk with its grounded lifts lowered by hand.
plan["robot"]["ground_tolerance"] = 20
by_hand = json.loads(json.dumps(plan))
for leg, limb in enumerate(limbs):
    lift = limb["motors"][1]
    limb["lift_sag"] = min(5 * (leg + 1), lift["high"] - lift["low"])
    for row in plan["rows"]:
        row["angles"][leg][1] = rng.randint(lift["low"] + limb["lift_sag"], lift["high"])

for row, lowered in zip(plan["rows"], by_hand["rows"]):
    for leg, is_grounded in enumerate(grounded_feet(row)):
        lowered["angles"][leg][1] = row["angles"][leg][1] - is_grounded * limbs[leg]["lift_sag"]

assert by_hand["rows"] != plan["rows"] and export(plan) == export(by_hand)

# The longest legs, on the slowest motors, are given a wave with the longest stride and step.
for limb in limbs:
    limb.update(hip_length=10_000, thigh_length=10_000, shin_length=10_000)
for motor in motors:
    motor.update(low=-180, high=180, top_speed=1)
with open("walk.json", "w") as file:
    json.dump(plan, file)

LEFT, DOWN = b"\x1b[D", b"\x1b[B"
run(DOWN.join([b"g" + LEFT, b"10000", b"180", b"180", b"10000", b"10000", b"1\r\r"]))
with open("walk.json") as file:
    made = json.load(file)

poses = [sum(row["angles"], []) for row in made["rows"]]
widest = max(abs(a - b) for at in range(24) for a, b in zip(poses[at - 1], poses[at]))
assert [row["ms"] for row in made["rows"]] == [widest * 1000] * 24
assert made["robot"] == plan["robot"]
