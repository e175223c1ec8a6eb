#!/usr/bin/env python3
"""One review brings in 20,000 translations. None is ordered, and a change to one shows in seconds.

To try a larger game, pass the number of conversations.
"""
import sys
import time

from studio import (
    log, open_studio, published, review, save, wait_for_each, wait_until, worker, write,
)

NAMES = range(int(sys.argv[1]) if len(sys.argv) > 1 else 1000)
LINES_EACH = 20
owned = {f"Rad {number}": f"Zeile {number}" for number in range(len(NAMES) * LINES_EACH)}


def texts_in(name):
    return [f"Rad {name * LINES_EACH + line}" for line in range(LINES_EACH)]


def write_review():
    save("reviews/de/old.json", {"lines": [review(text, right=owned[text]) for text in owned]})


def is_published(name):
    return published(name) == [owned[text] for text in texts_in(name)]


open_studio({"anna": ["de"]})
for name in NAMES:
    write(name, texts_in(name))
write_review()
with worker("--reviews reviews --settle 1s --batch-every 200ms --poll-every 200ms"):
    wait_for_each("published", 120, NAMES, is_published)
    time.sleep(5)  # Every conversation settles.
    owned["Rad 7"] = "Reihe 7"
    write_review()
    wait_until("corrected", 5, lambda: is_published(0))

# There's no portal, so an order would have been logged as one that can't be sent.
assert "anna's order" not in log()
