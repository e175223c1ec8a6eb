#!/usr/bin/env python3
"""Puts a whole game through the built program, and kills it once on the way.

Every line has to be published in every language, and billed once if it has something to translate.
To try a larger game, pass the number of conversations.
"""
import itertools
import random
import signal
import subprocess
import sys

from studio import (
    PORT, PROJECT, QUICKLY, open_studio, published, wait_for_each, wait_until, worker, write,
)

CONVERSATIONS = int(sys.argv[1]) if len(sys.argv) > 1 else 500
LINES_EACH = 20
LANGUAGES = ["de", "en", "es", "fr"]


def has_something_to_translate(text):
    return any(word != "{name}" for word in text.split())


def translation(language, text):
    return f"[{language}] {text}" if has_something_to_translate(text) else text


def draw_game():
    """Returns each conversation's texts."""
    random.seed(1)
    words = ["{name}"] + [f"ord{n}" for n in range(10_000)]
    weights = list(itertools.accumulate(1 / (rank + 3) for rank in range(len(words))))

    def draw_text():
        return " ".join(random.choices(words, cum_weights=weights, k=random.randint(1, 20)))

    return {name: [draw_text() for _ in range(LINES_EACH)] for name in range(CONVERSATIONS)}


def is_published(name, language):
    return published(name, language) == [translation(language, text) for text in game[name]]


open_studio({language: [language] for language in LANGUAGES}, capacity=50_000)
game = draw_game()
for name, texts in game.items():
    write(name, texts)

# The demo's portal prints its bills, and has lines sent back.
portal_file = PROJECT / "demo/portal.py"
portal = subprocess.Popen(["python3", portal_file, str(PORT)], stdout=open("bills", "w"))
try:
    with worker(QUICKLY):
        wait_until("begun", 240, lambda: is_published(0, "de"))
    with worker(QUICKLY, stop=signal.SIGTERM) as second:
        for language in LANGUAGES:
            wait_for_each(f"{language} done", 240, game, lambda name: is_published(name, language))
finally:
    portal.terminate()
    portal.wait()

ordered = {text for texts in game.values() for text in texts if has_something_to_translate(text)}
expected_words = sum(len(text.split()) for text in ordered)
billed = sum(int(bill.split()[1]) for bill in open("bills"))
assert billed == expected_words * len(LANGUAGES), (billed, expected_words)
assert second.returncode == 0, second.returncode
