#!/usr/bin/env python3
"""Types into the built program while it follows a small feed."""
from rig import Program, publish

publish("feed", [("Hill", 60.0, 10.0, 0, 20), ("Quay", 60.01, 10.0, 18, 2)])
with Program("--folder", "feed") as program:
    program.press("", "Hill")
    program.press("a", "Accepted")
    program.quit()

with Program("--folder", "feed") as program:
    program.press("", "expires")  # The transfer is still under way.
    program.quit()
