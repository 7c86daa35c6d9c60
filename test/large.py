#!/usr/bin/env python3
"""Runs the built program on 5,000 stations, about twice as many as New York has."""
import random
import time

from rig import Program, publish


def city(bikes_at):
    spot = random.Random(1)
    counts = [bikes_at(at) for at in range(5000)]
    return [
        (f"Stop{at}", 40.6 + spot.random() / 5, -74.1 + spot.random() / 4, bikes, 20 - bikes)
        for at, bikes in enumerate(counts)
    ]


for name, bikes_at in [("mixed", lambda at: [0, 20, 9][at % 3]), ("empty", lambda at: 0 if at % 100 else 20)]:
    publish(name, city(bikes_at), silent={f"Stop{at}" for at in range(0, 5000, 7)})
    start = time.monotonic()
    with Program("--folder", name, "--data", f"{name}-data") as program:
        program.press("", "Suggested")
        shown = time.monotonic()
        program.press("2", "Around")
        program.press("+", "(was")
        program.press("a", "Accepted")
        print(f"{name}: shown in {shown - start:.2f} s, accepted in {time.monotonic() - shown:.2f} s")
        program.press("3d", "Marked")
        program.quit()

# A station's name is its id, so all but two of these share one.
stations = city(lambda at: 0)
publish("one-id", stations[:2] + [("Same", *rest) for _, *rest in stations[2:]])
with Program("--folder", "one-id", "--data", "one-id-data") as program:
    program.press("", "(4998")
    program.quit()
