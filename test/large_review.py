#!/usr/bin/env python3
"""One review brings in 20,000 translations. None is ordered, and a change to one shows in seconds.

To try a larger game, pass the number of conversations.
"""
import json
import os
import subprocess
import sys
import time
from pathlib import Path

CONVERSATIONS = int(sys.argv[1]) if len(sys.argv) > 1 else 1000
LINES_EACH = 20


def source(number):
    return {"speaker": "Liv", "text": f"Rad {number}"}


def numbers_in(name):
    return range(name * LINES_EACH, (name + 1) * LINES_EACH)


def write_review():
    lines = [{"source": source(number), "right": text} for number, text in enumerate(owned)]
    Path("draft").write_text(json.dumps({"lines": lines}))
    os.rename("draft", "reviews/de/old.json")


def is_published(name):
    file = Path(f"published/de/{name}.json")
    lines = json.loads(file.read_text())["lines"] if file.exists() else []
    return [line["translation"] for line in lines] == [owned[it] for it in numbers_in(name)]


def wait_until_published(names, seconds):
    start = time.monotonic()
    for name in names:
        while not is_published(name):
            if worker.poll() is not None or time.monotonic() > start + seconds:
                sys.exit(f"{name} wasn't published within {seconds} s")
            time.sleep(0.1)
    print(f"{len(names)} published in {time.monotonic() - start:.1f} s")


os.mkdir("dialogue")
os.makedirs("reviews/de")
for name in range(CONVERSATIONS):
    lines = [{"id": str(number)} | source(number) for number in numbers_in(name)]
    Path(f"dialogue/{name}.json").write_text(json.dumps({"lines": lines}))
owned = [f"Zeile {number}" for number in range(CONVERSATIONS * LINES_EACH)]
write_review()
anna = {"name": "anna", "languages": ["de"], "capacity": 100}
Path("team.json").write_text(json.dumps({"translators": [anna]}))

options = "--dialogue dialogue --translators team.json --published published --data data"
timing = "--settle 1s --batch-every 200ms --poll-every 200ms"
worker = subprocess.Popen(
    [os.environ["PROGRAM"], *options.split(), *timing.split(), "--reviews", "reviews"],
    env=os.environ | {"PORTAL_URL": os.environ["URL"], "PORTAL_TOKEN": "demo"},
    stderr=open("log", "w"),
)
try:
    wait_until_published(range(CONVERSATIONS), 120)
    time.sleep(5)  # Every conversation settles.
    owned[7] = "Reihe 7"
    write_review()
    wait_until_published([0], 5)
finally:
    worker.kill()
    worker.wait()

# There's no portal, so an order would have been logged as one that can't be sent.
assert "anna's order" not in Path("log").read_text()
