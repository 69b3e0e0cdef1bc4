#!/usr/bin/env python3
"""The machine went down with one export running and one waiting, and their files are still there."""
import json
import os

from helpers import read, turns, write

os.makedirs("f/slots")
os.makedirs("f/waiting")
write("f/slots/1", "")
write("f/slots/2", "")
write("f/waiting/750000000-4243-gardens", "00000000000899000000")
write("f/ledger.json", json.dumps({
    "agreement": {"slots": 2, "half_life": 3600, "divisions": [
        {"name": "news", "share": 3,
         "titles": [{"name": "daily", "share": 2}, {"name": "weekly", "share": 1}]},
        {"name": "home", "share": 1, "titles": [{"name": "gardens", "share": 1}]}]},
    "recorded": {"boot": "an earlier boot", "uptime": 900000000, "date": "2026-01-01T00:00:00Z"},
    "runs": [{"slot": 1, "ticket": {"arrived": 700000000, "pid": 4242, "title": "daily"},
              "started": 800000000}],
    "accounts": {"daily": {"total": 100000000, "recent": 99000000, "held_at": 9},
                 "weekly": {"total": 0, "recent": 0, "held_at": 3},
                 "gardens": {"total": 40000000, "recent": 36000000, "held_at": 2},
                 "Top 10": {"total": 25000000, "recent": 22000000, "held_at": 1}},
    "passed_over": {"gardens": 750000000}}))


def expect(done, code, output="", error_has=""):
    assert (done.returncode, done.stdout) == (code, output) and error_has in done.stderr, done


# Neither export is there any more, and nothing more is charged.
expect(turns("status", "f"), 0, """\
slots: 0 of 2 held
half-life: 1h0m0s

NAME       SHARE  RUNNING  WAITING   TOTAL  RECENT   SCORE  TURN
news           3        0        0  100.0s    0.0s  0.000s
  daily        2        0        0  100.0s    0.0s  0.000s
  weekly       1        0        0    0.0s    0.0s  0.000s
home           1        0        0   40.0s    0.0s  0.000s
  gardens      1        0        0   40.0s    0.0s  0.000s
""")
expect(turns("why", "f", "4242"), 1, error_has="no export here has pid 4242")

# weekly was never charged, but it has had a slot, so it has a history too.
before = read("f/ledger.json")
for under_daily, under_gardens, line in [("formerly weekly", "", "line 5"),
                                         ("formerly Top 10", "formerly Top 10", "line 9")]:
    write("shares", f"""\
slots 2
half-life 1h
division news 3
  title daily 2
    {under_daily}
  title weekly 1
division home 1
  title gardens 1
    {under_gardens}
""")
    expect(turns("agree", "f", "shares"), 1, error_has=line)
assert read("f/ledger.json") == before

# New exports don't wait for the old ones, and end with the usual codes.
expect(turns("run", "f", "gardens", "sh", "-c", 'cat; echo "$1 $2"; exit 7', "sh", "--why", "-h",
             stdin="page 1\n"), 7, "page 1\n--why -h\n")
expect(turns("run", "f", "daily", "--", "no-such-program"), 127, error_has="no-such-program")
expect(turns("run", "f", "weekly", "--", "sh", "-c", "kill -9 $$"), 137)
expect(turns("run", "elsewhere", "daily", "--", "echo", "ran"), 125,
       error_has="no shares have been agreed")
