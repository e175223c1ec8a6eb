#!/usr/bin/env python3
"""Puts a whole game through the built program, and kills it once on the way.

Every line has to be published in every language, and billed once if it has something to translate.
To try a larger game, pass the number of conversations.
"""
import itertools
import json
import os
import random
import subprocess
import sys
import time
from pathlib import Path

CONVERSATIONS = int(sys.argv[1]) if len(sys.argv) > 1 else 500
LINES_EACH = 20
LANGUAGES = ["de", "en", "es", "fr"]


def has_something_to_translate(text):
    return any(word != "{name}" for word in text.split())


def translation(language, text):
    return f"[{language}] {text}" if has_something_to_translate(text) else text


def write_game():
    """Returns the number of words that each language should be billed for."""
    random.seed(1)
    words = ["{name}"] + [f"ord{n}" for n in range(10_000)]
    weights = list(itertools.accumulate(1 / (rank + 3) for rank in range(len(words))))
    texts = set()
    os.mkdir("dialogue")
    for number in range(CONVERSATIONS):
        lines = []
        for line in range(LINES_EACH):
            text = " ".join(random.choices(words, cum_weights=weights, k=random.randint(1, 20)))
            lines.append({"id": str(line), "speaker": "Liv", "text": text})
            texts.add(text)
        Path(f"dialogue/{number}.json").write_text(json.dumps({"lines": lines}))

    team = [{"name": it, "languages": [it], "capacity": 50_000} for it in LANGUAGES]
    Path("team.json").write_text(json.dumps({"translators": team}))
    return sum(len(text.split()) for text in texts if has_something_to_translate(text))


def start_worker():
    options = "--dialogue dialogue --translators team.json --published published --data data"
    timing = "--settle 1s --batch-every 1s --poll-every 500ms"
    settings = {"PORTAL_URL": os.environ["URL"], "PORTAL_TOKEN": "demo"}
    command = [os.environ["PROGRAM"], *options.split(), *timing.split()]
    return subprocess.Popen(command, env=os.environ | settings)


def wait_until_published(language, number):
    file = Path(f"published/{language}/{number}.json")
    deadline = time.monotonic() + 240
    while worker.poll() is None and time.monotonic() < deadline:
        lines = json.loads(file.read_text())["lines"] if file.exists() else []
        done = sum(it["translation"] == translation(language, it["source"]["text"]) for it in lines)
        if done == LINES_EACH:
            return
        time.sleep(0.1)
    sys.exit(f"{file} was never finished")


expected_words = write_game()
portal_file = Path(__file__).resolve().parent.parent / "demo/portal.py"
portal = subprocess.Popen(["python3", portal_file, os.environ["PORT"]], stdout=open("bills", "w"))
worker = start_worker()
try:
    wait_until_published("de", 0)
    worker.kill()
    worker.wait()
    worker = start_worker()
    for language, number in itertools.product(LANGUAGES, range(CONVERSATIONS)):
        wait_until_published(language, number)
finally:
    for process in (worker, portal):
        process.terminate()
        process.wait()

billed = sum(int(bill.split()[1]) for bill in open("bills"))
assert billed == expected_words * len(LANGUAGES), (billed, expected_words)
assert worker.returncode == 0, worker.returncode
