#!/usr/bin/env python3
"""While 20,000 lines of one conversation come back, an edit to another is withdrawn in seconds.

To try a larger conversation, pass its number of lines.
"""
import sys
import time

from studio import (
    open_portal, open_studio, orders, published, translations, wait_until, worker, write,
)

LINES = int(sys.argv[1]) if len(sys.argv) > 1 else 20_000
SAGA = {f"Rad {number}": f"Zeile {number}" for number in range(LINES)}

open_studio({"anna": ["de"]})
open_portal()
translations["Hej"] = "Hallo"
write("gate", ["Hej"], {"Hej": 30})
with worker("--settle 1s --batch-every 1s --poll-every 200ms"):
    wait_until("published", 60, lambda: published("gate") == ["Hallo"])
    write("saga", SAGA, dict.fromkeys(SAGA, 30))
    wait_until("ordered", 120, lambda: len(orders) == 2)

    translations.update(SAGA)
    time.sleep(1)
    write("gate", ["Nej"], {"Nej": 30})
    wait_until("withdrawn", 5, lambda: published("gate") == [None])
    wait_until("delivered", 60, lambda: published("saga") == list(SAGA.values()))
