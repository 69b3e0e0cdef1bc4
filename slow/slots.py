#!/usr/bin/env python3
"""Fills the most slots that can be agreed. Run it in an empty folder, with PROGRAM set."""
import os
import sys
import time

sys.path.insert(0, os.path.join(os.path.dirname(os.path.abspath(__file__)), "..", "test"))
from helpers import agree, charged, ledger, submit, until

SLOTS = 1000
agree(SLOTS, {("news", 1): {"daily": 1}})
began = time.monotonic()
exports = [submit("daily", "sleep 1000") for _ in range(SLOTS)]
try:
    until(lambda: time.sleep(0.5) or len(ledger()["runs"]) == SLOTS, 120)
finally:
    print(f"{len(ledger()['runs'])} had started after {time.monotonic() - began:.0f}s")

# They're still charged as they go.
before = charged("daily")
time.sleep(5)
assert charged("daily") - before > 3 * SLOTS
