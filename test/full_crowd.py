#!/usr/bin/env python3
"""A thousand waiters have no room, and are ahead of a few that do."""
import os
import time

from helpers import agree, charged, ledger, own_messages, read, status, submit, until, waiting_count
from quota import STILL_WAITING, User

PAGES, FEW = 1000, 100
agree(2, {("news", 1): {"daily": 1, "weekly": 1}})
user = User("sync")

running, blocker = [submit("weekly", "sleep 1000") for _ in range(2)]
until(lambda: len(ledger()["runs"]) == 2)
with open("warnings", "a") as warnings:
    short = [user.submit("daily", f"echo {page} >> log", stderr=warnings) for page in range(PAGES)]
until(lambda: waiting_count() == PAGES, 120)
others = [submit("daily", "echo other >> log") for _ in range(FEW)]
until(lambda: waiting_count() == PAGES + FEW)


def timed(what, condition, seconds):
    began = time.monotonic()
    until(condition, seconds)
    print(f"{what} after {time.monotonic() - began:.1f}s")


user.is_full = True
blocker.terminate()
timed("one that has room started", lambda: read("log"), 20)
timed("they were all done", lambda: all(each.poll() == 0 for each in others), 120)

# The running export goes on being recorded, and no files gather.
for _ in range(5):
    before = charged("weekly")
    until(lambda: charged("weekly") > before, 5)
    assert len(os.listdir("f")) < PAGES / 4 and waiting_count() == PAGES
assert status().count("no room: ") == PAGES
assert read("log").split() == ["other"] * FEW

user.is_full = False
timed("with room, one started", lambda: len(read("log").split()) > FEW, 5)
timed("none was short of room", lambda: "no room" not in status(), 20)
assert all(each.wait(300) == 0 for each in short)
assert sorted(map(int, read("log").split()[FEW:])) == list(range(PAGES))
assert own_messages(read("warnings")) == STILL_WAITING * PAGES

running.terminate()
running.wait(30)
assert sorted(os.listdir("f")) == ["ledger.json", "slots", "waiting"] and waiting_count() == 0
