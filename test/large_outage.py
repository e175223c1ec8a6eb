#!/usr/bin/env python3
"""The dialogue folder goes while 1,000 conversations are being read, and no published file does."""
import os
import time

from studio import (
    QUICKLY, log, open_portal, open_studio, published, translations, wait_until, worker, write,
)

GAME = {f"{name:04}": [f"Rad{name}x{line}" for line in range(20)] for name in range(1000)}
FIRST, *OTHERS = GAME


def are_translated(names):
    return all(published(name) == [translations[text] for text in GAME[name]] for name in names)


open_studio({"anna": ["de"]})
open_portal()
for name, texts in GAME.items():
    write(name, texts)
    translations.update({text: f"de:{text}" for text in texts})
with worker(QUICKLY):
    wait_until("published", 180, lambda: are_translated(GAME))

write(FIRST, ["Nej"])
with worker("--settle 1h"):
    wait_until("withdrawn", 60, lambda: published(FIRST) == [None], pause=0.001)
    os.rename("dialogue", "unmounted")
    time.sleep(15)
    assert published(FIRST) == [None] and are_translated(OTHERS)

    # It may also be back by the time that the worker looks for the cause.
    end = time.monotonic() + 10
    while time.monotonic() < end:
        os.rename("unmounted", "dialogue")
        time.sleep(0.002)
        os.rename("dialogue", "unmounted")

    os.rename("unmounted", "dialogue")
    write(FIRST, GAME[FIRST])
    wait_until("restored", 60, lambda: are_translated(GAME))
    assert all(FIRST in line for line in log().splitlines() if "has changed" in line)
