#!/usr/bin/env python3
"""3,000 conversations that share lines on order are edited, and another edit still shows at once.

To try a larger game, pass the number of conversations.
"""
import sys
import time

from studio import (
    QUICKLY, log, open_portal, open_studio, orders, published, rejections, translations, wait_until,
    worker, write,
)

NAMES = range(int(sys.argv[1]) if len(sys.argv) > 1 else 3000)
LANGUAGES = ["de", "en", "es", "fr"]
SHARED = ["Ja.", "Nej.", "Hej då."]


def write_game(limit, ending=""):
    for name in NAMES:
        write(name, [f"Rad{name}{ending}", *SHARED], dict.fromkeys(SHARED, limit))


def z_shows(text):
    return all(published("z", language) == [text] for language in LANGUAGES)


def items_on_order():
    return sum(len(items) for items in list(orders.values()))


open_studio({"anna": LANGUAGES})
open_portal()
translations["Halt!"] = "Stopp!"
write("z", ["Halt!"])
with worker(QUICKLY):
    wait_until("published", 60, lambda: z_shows("Stopp!"))
write_game(40)
with worker("--settle 1h"):
    wait_until("seen", 120, lambda: log().count("has changed") == len(NAMES))
with worker(QUICKLY):
    wait_until("ordered", 120, lambda: items_on_order() == (len(NAMES) + 4) * len(LANGUAGES))

with worker(""):
    write_game(50)
    wait_until("raised", 120, lambda: log().count("has changed") == len(NAMES))
    write_game(50, "!")
    time.sleep(3)
    write("z", ["Stanna!"])
    wait_until("withdrawn", 10, lambda: z_shows(None))

    translations.update({"Ja.": "x" * 50, "Nej.": "x" * 51})
    wait_until("accepted", 90, lambda: published(0) == [None, "x" * 50, None, None])
    wait_until("sent back", 90, lambda: len(rejections) == len(LANGUAGES))
    assert set(rejections) == {"it has 51 characters, but the limit is 50"}
