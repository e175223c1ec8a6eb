#!/usr/bin/env python3
"""An import repeats one correction for each of 2,000 conversations, and a mark still shows at once.

This takes over a minute, so the gate doesn't run it. Run it by hand, after `stet build`.
To try more repeats, pass their number.
"""
import sys
import time
from pathlib import Path

sys.path.append(str(Path(__file__).resolve().parent.parent / "test"))
from studio import open_portal, open_studio, published, review, save, wait_until, worker, write

REPEATS = int(sys.argv[1]) if len(sys.argv) > 1 else 2000
LANGUAGES = ["de", "en", "es", "fr"]
NAMES = range(2000)


def all_show(names, languages, text):
    return all(published(name, language) == [text] for language in languages for name in names)


open_studio({"anna": LANGUAGES})
open_portal()
for name in NAMES:
    write(name, ["Hej då."])
write("z", ["Halt!"])
for language in LANGUAGES:
    entries = [review("Hej då.", right="Tschüs.")] * REPEATS + [review("Halt!", right="Stopp!")]
    save(f"reviews/{language}/import.json", {"lines": entries})

with worker("--reviews reviews --settle 1h --batch-every 1s --poll-every 500ms"):
    wait_until("published", 120, lambda: all_show(NAMES, LANGUAGES, "Tschüs."))
    save("reviews/de/typo.json", {"lines": [review("Hej då.", wrong="Tschüs.")]})
    wait_until("marked", 10, lambda: all_show(NAMES, ["de"], None))
    assert all_show(NAMES, LANGUAGES[1:], "Tschüs.")

    # Every file is read again within a minute, and that mustn't hold up an edit either.
    for text, shown in [("Stanna!", None), ("Halt!", "Stopp!")] * 4:
        write("z", [text])
        wait_until("followed", 5, lambda: all_show(["z"], LANGUAGES, shown))
        time.sleep(9)
