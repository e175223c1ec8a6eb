"""What the scripts that run the built program at full size share. It isn't a test itself.

`stet test --scripts` sets PROGRAM and PORT. A script that's run by hand uses the tmp/main that
`stet build` writes, and any free port.
"""
import atexit
import json
import os
import shutil
import signal
import socket
import subprocess
import sys
import tempfile
import threading
import time
from collections import deque
from contextlib import contextmanager
from http.server import BaseHTTPRequestHandler, ThreadingHTTPServer
from pathlib import Path


def free_port():
    with socket.create_server(("127.0.0.1", 0)) as listener:
        return listener.getsockname()[1]


PROJECT = Path(__file__).resolve().parent.parent
PROGRAM = Path(os.environ.get("PROGRAM", PROJECT / "tmp/main")).absolute()
PORT = int(os.environ.get("PORT") or free_port())
QUICKLY = "--settle 1s --batch-every 1s --poll-every 500ms"

orders = {}  # The items of each order that the portal has taken, by its address.
translations = {}  # What translators deliver for each text.
rejections = []
running = None  # The worker's process, while there is one.


class Portal(BaseHTTPRequestHandler):
    def do_PUT(self):
        lines = [line for it in self.body()["conversations"] for line in it["lines"]]
        orders[self.path] = [line for line in lines if "item" in line]
        self.reply({})

    def do_GET(self):
        ready = translations.copy()  # What a script adds at once is delivered at once.
        deliveries = [
            {"item": line["item"], "attempt": 1, "text": ready[line["source"]["text"]]}
            for line in orders[self.path]
            if line["source"]["text"] in ready
        ]
        self.reply({"deliveries": deliveries})

    def do_POST(self):
        rejections.extend(reason for it in self.body()["rejections"] for reason in it["reasons"])
        self.reply({})

    def body(self):
        return json.loads(self.rfile.read(int(self.headers["content-length"])))

    def reply(self, value):
        body = json.dumps(value).encode()
        self.send_response(200)
        self.send_header("content-type", "application/json")
        self.send_header("content-length", str(len(body)))
        self.end_headers()
        self.wfile.write(body)

    def log_message(self, *_):
        pass


def save(path, value):
    Path(path).parent.mkdir(parents=True, exist_ok=True)
    Path("draft").write_text(json.dumps(value))
    os.rename("draft", path)


def open_studio(team, capacity=10**9):
    """Moves to a temporary folder, and hires these translators, given the languages of each."""
    if not PROGRAM.exists():
        sys.exit(f"{PROGRAM} is missing. Run `stet build` first, or set PROGRAM.")
    folder = tempfile.mkdtemp()
    atexit.register(shutil.rmtree, folder)
    os.chdir(folder)

    listed = [{"name": name, "languages": team[name], "capacity": capacity} for name in team]
    save("team.json", {"translators": listed})


def open_portal():
    portal = ThreadingHTTPServer(("127.0.0.1", PORT), Portal)
    threading.Thread(target=portal.serve_forever, daemon=True).start()


def write(name, texts, limits={}):
    lines = [
        {"id": str(number), "speaker": "Liv", "text": text, "max_length": limits.get(text)}
        for number, text in enumerate(texts)
    ]
    save(f"dialogue/{name}.json", {"lines": lines})


def review(text, **said):
    """Returns a reviewer's entry for Liv's line with that text."""
    return {"source": {"speaker": "Liv", "text": text}} | said


def published(name, language="de"):
    try:
        lines = json.loads(Path(f"published/{language}/{name}.json").read_text())["lines"]
    except FileNotFoundError:
        return None
    return [line["translation"] for line in lines]


def log():
    """Returns what the latest worker has logged."""
    return Path("log").read_text()


@contextmanager
def worker(options, stop=signal.SIGKILL):
    """Runs the worker, which has to last until the block ends, and then sends it `stop`."""
    global running
    folders = "--dialogue dialogue --translators team.json --published published --data data"
    running = subprocess.Popen(
        [PROGRAM, *folders.split(), *options.split()],
        env=os.environ | {"PORTAL_URL": f"http://127.0.0.1:{PORT}", "PORTAL_TOKEN": "demo"},
        stderr=open("log", "w"),
    )
    try:
        yield running
        assert running.poll() is None, log()[-2000:]
    finally:
        running.send_signal(stop)
        running.wait()
        running = None


def wait_until(what, seconds, is_done, pause=0.1):
    start = time.monotonic()
    while not is_done():
        if running.poll() is not None or time.monotonic() > start + seconds:
            sys.exit(f"not {what} within {seconds} s\n{log()[-2000:]}")
        time.sleep(pause)
    print(f"{what} in {time.monotonic() - start:.1f} s")


def wait_for_each(what, seconds, subjects, is_done):
    """The same, for many subjects. One that's done isn't looked at again."""
    left = deque(subjects)

    def are_done():
        while left and is_done(left[0]):
            left.popleft()
        return not left

    wait_until(what, seconds, are_done)
