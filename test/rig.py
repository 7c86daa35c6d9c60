"""Runs the built program, $PROGRAM, on a pseudo-terminal, and writes feeds for it."""
import fcntl
import json
import os
import pty
import select
import struct
import subprocess
import termios
import time


def publish(folder, stations, silent=()):
    """Writes a feed. Each station is (name, latitude, longitude, bikes, free docks).

    Those named in `silent` last reported three hours ago.
    """
    now = int(time.time())
    sites = [dict(station_id=name, name=name, lat=lat, lon=lon) for name, lat, lon, _, _ in stations]
    counts = [
        dict(station_id=name, num_bikes_available=bikes, num_docks_available=docks,
             is_installed=True, is_renting=True, is_returning=True,
             last_reported=now - 3 * 3600 if name in silent else now)
        for name, _, _, bikes, docks in stations
    ]
    os.makedirs(folder, exist_ok=True)
    for name, entries in [("station_information", sites), ("station_status", counts)]:
        with open(f"{folder}/{name}.json", "w") as file:
            json.dump(dict(last_updated=now, data=dict(stations=entries)), file)


class Program:
    def __init__(self, *arguments):
        self.keyboard, terminal = pty.openpty()
        fcntl.ioctl(terminal, termios.TIOCSWINSZ, struct.pack("4H", 40, 140, 0, 0))
        command = [os.environ["PROGRAM"], *arguments]
        self.process = subprocess.Popen(command, stdin=terminal, stdout=terminal)
        os.close(terminal)

    def __enter__(self):
        return self

    def __exit__(self, *_):
        self.process.kill()
        self.process.wait()

    def press(self, keys, expected):
        """Types the keys, and waits until the program draws the expected text."""
        os.write(self.keyboard, keys.encode())
        drawn, deadline = b"", time.monotonic() + 30
        while expected.encode() not in drawn:
            wait = max(deadline - time.monotonic(), 0)
            is_ready = select.select([self.keyboard], [], [], wait)[0]
            assert is_ready and wait > 0, f"it didn't draw {expected!r}, but {drawn[-3000:]!r}"
            drawn += os.read(self.keyboard, 65536)

    def quit(self):
        os.write(self.keyboard, b"q")
        try:
            while os.read(self.keyboard, 65536):
                pass
        except OSError:
            pass  # On Linux, this is how a read says that the program has closed the terminal.
        assert self.process.wait(30) == 0
