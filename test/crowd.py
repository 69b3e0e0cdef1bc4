#!/usr/bin/env python3
"""One title submits a thousand page exports before the others submit a few."""
import os
import subprocess
import time

from helpers import PROGRAM, agree, charged, ledger, read, submit, until, waiting_count

SLOTS, PAGES, FEW = 3, 1000, 20
agree(SLOTS, {("news", 1): {"daily": 1, "weekly": 1}, ("home", 1): {"gardens": 1}}, "10s")
began = time.monotonic()


def export(title):
    return submit(title, f"echo + {title} >> log; sleep 0.02; echo - {title} >> log")


def cpu_seconds(processes):
    fields = [read(f"/proc/{each.pid}/stat").rpartition(") ")[2].split() for each in processes]
    return sum(int(each[11]) + int(each[12]) for each in fields) / os.sysconf("SC_CLK_TCK")


blockers = [submit("daily", "sleep 1000") for _ in range(SLOTS)]
until(lambda: len(ledger()["runs"]) == SLOTS)
exports = [export("daily") for _ in range(PAGES)]
until(lambda: waiting_count() == PAGES, 120)
exports += [export(title) for title in ["weekly", "gardens"] for _ in range(FEW)]
until(lambda: waiting_count() == len(exports))
print(f"all had joined after {time.monotonic() - began:.1f}s")

before = cpu_seconds(exports)
time.sleep(3)
print(f"together they use {(cpu_seconds(exports) - before) / 3:.0%} of a core while they wait")

asked = time.monotonic()
subprocess.run([PROGRAM, "status", "f"], check=True)
why = subprocess.check_output([PROGRAM, "why", "f", str(exports[PAGES - 1].pid)], text=True)
assert "behind weekly" in why and "behind home" in why, why
print(f"status and why took {time.monotonic() - asked:.2f}s")

released = time.monotonic()
for blocker in blockers:
    blocker.kill()
assert all(each.wait(300) == 0 for each in exports)
print(f"they took {time.monotonic() - released:.1f}s to run")

running, starts = 0, []
for line in read("log").splitlines():
    sign, title = line.split()
    running += 1 if sign == "+" else -1
    assert running <= SLOTS
    if sign == "+":
        starts.append(title)

# The few aren't kept behind the thousand. Equal turns would have them done by the 60th.
assert len(starts) == len(exports)
assert set(starts[150:]) == {"daily"}, starts[:200]

totals = [charged(title) for title in ["daily", "weekly", "gardens"]]
assert len(exports) * 0.02 <= sum(totals) <= SLOTS * (time.monotonic() - began)
assert ledger()["runs"] == [] and waiting_count() == 0

# Many titles at once mustn't swamp the machine with their rankings.
agree(SLOTS, {(f"d{d}", 1): {f"t{d}-{t}": 1 for t in range(10)} for d in range(10)})
released = time.monotonic()
exports = [export(f"t{d}-{t}") for d in range(10) for t in range(10)]
assert all(each.wait(300) == 0 for each in exports)
print(f"a hundred titles took {time.monotonic() - released:.1f}s")
