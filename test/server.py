#!/usr/bin/env python3
"""Has the built program follow a feed over HTTP: a good one, a missing one and one that hangs."""
import http.server
import os
import threading
import time

from rig import Program, publish

finished = threading.Event()


class Handler(http.server.SimpleHTTPRequestHandler):
    def do_GET(self):
        if self.path.startswith("/slow/"):
            finished.wait(60)
        else:
            super().do_GET()

    def log_message(self, *_):
        pass


publish("gbfs/en", [("Hill", 60.0, 10.0, 0, 20), ("Quay", 60.01, 10.0, 18, 2)])
server = http.server.ThreadingHTTPServer(("127.0.0.1", int(os.environ["PORT"])), Handler)
threading.Thread(target=server.serve_forever, daemon=True).start()
address = f"http://127.0.0.1:{server.server_port}"

for path in ["/gbfs/en", "/gbfs/en/"]:
    with Program("--url", address + path) as program:
        program.press("", "Hill")
        program.quit()

with Program("--url", address + "/missing") as program:
    program.press("", "404")
    program.quit()

# The keys still work while a request hangs, and quitting doesn't wait for its 20 seconds.
with Program("--url", address + "/slow") as program:
    program.press("", "Outlook")
    start = time.monotonic()
    program.press("3", "Transfers")
    program.quit()
    assert time.monotonic() - start < 15

finished.set()
