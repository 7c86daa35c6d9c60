#!/usr/bin/env python3
"""Times the keys with 50 vans and 5,000 stations, and sends every van out."""
import random
import time

from rig import Program, publish

spot = random.Random(1)


def places(count):
    """They're within a few kilometers, so that every van is in reach of every station."""
    return [(40.6 + spot.random() / 25, -74.1 + spot.random() / 25) for _ in range(count)]


def start(name, counts_at, depots_north=0):
    spots = enumerate(places(5000))
    publish(name, [(f"Stop{at}", lat, lon, *counts_at(at)) for at, (lat, lon) in spots])
    with open(f"{name}.txt", "w") as file:
        for at, (lat, lon) in enumerate(places(50)):
            print(f"Van{at}, {6 + at % 15}, {lat + depots_north}, {lon}", file=file)
    return Program("--folder", name, "--data", f"{name}-data", "--fleet", f"{name}.txt")


def timed(program, label, keys, expected):
    began = time.monotonic()
    program.press(keys, expected)
    seconds = time.monotonic() - began
    print(f"{label}: {seconds:.3f} s")
    assert seconds < 2  # Each takes under 0.1 s, so this allows for a slow, busy machine.


# A final 4 only shows that the keys before it are done.
with start("busy", lambda at: [(0, 20), (20, 0), (9, 11)][at % 3]) as program:
    program.press("", "Suggested")
    timed(program, "20 suggestions", "\x1b[B" * 20 + "4", "Holds")
    timed(program, "40 changes of load", "1" + "+" * 20 + "-" * 20, "1 bike (was")
    program.press("4", "Holds")
    timed(program, "off duty", "o", "off duty")
    timed(program, "sent home", "h", "empty and")
    program.press("o1" + "a\x1b[B" * 60, "No van is free")
    program.quit()

# Nothing fits, so every station of a crowded neighborhood is tried.
for name, counts_at, depots_north in [
    ("no-supply", lambda at: (0, 20) if at % 500 else (2, 18), 0),
    ("no-room", lambda at: (0, 2) if at % 500 else (20, 0), 0),
    ("too-far", lambda at: (0, 20) if at % 500 else (20, 0), 1),
]:
    with start(name, counts_at, depots_north) as program:
        program.press("", "would fit")
        timed(program, f"{name}, a neighborhood", "24", "Holds")
        program.quit()
