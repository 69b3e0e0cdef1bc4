#!/usr/bin/env python3
"""Forty short exports take about as long with forty rivals waiting as they do alone."""
import json
import shutil
import signal
import time

from helpers import agree, is_stopped, ledger, read, submit, until, waiting_count, write

RIVALS = [f"t{number + 1}" for number in range(40)]
SISTERS = {("news", 1): {title: 1 for title in ["pages", *RIVALS]}}
DIVISIONS = {(title, 1): {title: 1} for title in ["pages", *RIVALS]}


def time_pages(divisions, rivals, are_suspended=False):
    agree(1, divisions)
    book = ledger()
    for title in ["pages"] if are_suspended else RIVALS:
        book["accounts"][title] = {"total": 30_000_000, "recent": 30_000_000}
    write("f/ledger.json", json.dumps(book))

    holder = submit("pages", "sleep 1000")
    until(lambda: ledger()["runs"])
    pages = [submit("pages", "echo pages >> f/order; sleep 0.1") for _ in range(40)]
    waiters = [submit(title, "echo rival >> f/order") for title in rivals]
    until(lambda: waiting_count() == len(pages + waiters))
    for waiter in waiters if are_suspended else []:
        waiter.send_signal(signal.SIGTSTP)
        until(lambda: is_stopped(waiter))

    began = time.monotonic()
    holder.terminate()
    assert all(page.wait(120) == 0 for page in pages)
    took = time.monotonic() - began
    assert read("f/order").split()[:40] == ["pages"] * 40
    for waiter in waiters:
        waiter.kill()
        waiter.wait()
    shutil.rmtree("f")
    return took


# Other scripts load the machine, so the tests in src/ hold the time to a closer bound.
alone = time_pages(SISTERS, [])
for divisions in [SISTERS, DIVISIONS]:
    for are_suspended in [False, True]:
        took = time_pages(divisions, RIVALS, are_suspended)
        print(f"{took:.1f}s, against {alone:.1f}s alone")
        assert took < alone + 20
