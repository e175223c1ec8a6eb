#!/usr/bin/env python3
"""While 20,000 lines of one conversation come back, an edit to another is withdrawn in seconds.

To try a larger conversation, pass its number of lines.
"""
import json
import os
import subprocess
import sys
import threading
import time
from http.server import BaseHTTPRequestHandler, ThreadingHTTPServer
from pathlib import Path

LINES = int(sys.argv[1]) if len(sys.argv) > 1 else 20_000
orders = {}
translations = {"Hej": "Hallo"}


class Portal(BaseHTTPRequestHandler):
    def do_PUT(self):
        document = json.loads(self.rfile.read(int(self.headers["content-length"])))
        orders[self.path] = [line for it in document["conversations"] for line in it["lines"]]
        self.reply({})

    def do_GET(self):
        ready = translations
        deliveries = [
            {"item": line["item"], "attempt": 1, "text": ready[line["source"]["text"]]}
            for line in orders[self.path]
            if line["source"]["text"] in ready
        ]
        self.reply({"deliveries": deliveries})

    def reply(self, value):
        body = json.dumps(value).encode()
        self.send_response(200)
        self.send_header("content-type", "application/json")
        self.send_header("content-length", str(len(body)))
        self.end_headers()
        self.wfile.write(body)

    def log_message(self, *_):
        pass


def write(name, texts):
    lines = [
        {"id": str(number), "speaker": "Liv", "text": text, "max_length": 30}
        for number, text in enumerate(texts)
    ]
    Path("draft").write_text(json.dumps({"lines": lines}))
    os.rename("draft", f"dialogue/{name}.json")


def published(name):
    file = Path(f"published/de/{name}.json")
    lines = json.loads(file.read_text())["lines"] if file.exists() else []
    return [line["translation"] for line in lines]


def wait_until(what, seconds, is_done):
    start = time.monotonic()
    while not is_done():
        if worker.poll() is not None or time.monotonic() > start + seconds:
            sys.exit(f"not {what} within {seconds} s")
        time.sleep(0.1)
    print(f"{what} in {time.monotonic() - start:.1f} s")


os.mkdir("dialogue")
write("gate", ["Hej"])
anna = {"name": "anna", "languages": ["de"], "capacity": 5 * LINES}
Path("team.json").write_text(json.dumps({"translators": [anna]}))
portal = ThreadingHTTPServer(("127.0.0.1", int(os.environ["PORT"])), Portal)
threading.Thread(target=portal.serve_forever, daemon=True).start()

options = "--dialogue dialogue --translators team.json --published published --data data"
timing = "--settle 1s --batch-every 1s --poll-every 200ms"
worker = subprocess.Popen(
    [os.environ["PROGRAM"], *options.split(), *timing.split()],
    env=os.environ | {"PORTAL_URL": os.environ["URL"], "PORTAL_TOKEN": "demo"},
)
try:
    wait_until("published", 60, lambda: published("gate") == ["Hallo"])
    saga = {f"Rad {number}": f"Zeile {number}" for number in range(LINES)}
    write("saga", saga.keys())
    wait_until("ordered", 120, lambda: len(orders) == 2)

    translations = translations | saga
    time.sleep(1)
    write("gate", ["Nej"])
    wait_until("withdrawn", 5, lambda: published("gate") == [None])
    wait_until("delivered", 60, lambda: published("saga") == list(saga.values()))
finally:
    worker.kill()
    worker.wait()
