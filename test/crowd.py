#!/usr/bin/env python3
"""One title submits a thousand page exports before the others submit a few."""
import time

from helpers import (agree, charged, ledger, print_cpu_use, read, status, submit, until,
                     waiting_count, why)

SLOTS, PAGES, FEW = 3, 1000, 20
agree(SLOTS, {("news", 1): {"daily": 1, "weekly": 1}, ("home", 1): {"gardens": 1}}, "10s")
began = time.monotonic()


def export(title):
    return submit(title, f"echo + {title} >> log; sleep 0.02; echo - {title} >> log")


blockers = [submit("daily", "sleep 1000") for _ in range(SLOTS)]
until(lambda: len(ledger()["runs"]) == SLOTS)
exports = [export("daily") for _ in range(PAGES)]
until(lambda: waiting_count() == PAGES, 120)
exports += [export(title) for title in ["weekly", "gardens"] for _ in range(FEW)]
until(lambda: waiting_count() == len(exports))
print(f"all had joined after {time.monotonic() - began:.1f}s")

print_cpu_use(exports)

asked = time.monotonic()
print(status())
reasons = why(exports[PAGES - 1])
assert "behind weekly" in reasons and "behind home" in reasons, reasons
print(f"status and why took {time.monotonic() - asked:.2f}s")

released = time.monotonic()
for blocker in blockers:
    blocker.kill()
assert all(each.wait(300) == 0 for each in exports)
print(f"they took {time.monotonic() - released:.1f}s to run")

running, starts = 0, []
for line in read("log").splitlines():
    sign, title = line.split()
    running += 1 if sign == "+" else -1
    assert running <= SLOTS
    if sign == "+":
        starts.append(title)

# The few aren't kept behind the thousand. Equal turns would have them done by the 60th.
assert len(starts) == len(exports)
assert set(starts[150:]) == {"daily"}, starts[:200]

totals = [charged(title) for title in ["daily", "weekly", "gardens"]]
assert len(exports) * 0.02 <= sum(totals) <= SLOTS * (time.monotonic() - began)
assert ledger()["runs"] == [] and waiting_count() == 0

# Many titles at once mustn't swamp the machine with their rankings.
agree(SLOTS, {(f"d{d}", 1): {f"t{d}-{t}": 1 for t in range(10)} for d in range(10)})
released = time.monotonic()
exports = [export(f"t{d}-{t}") for d in range(10) for t in range(10)]
assert all(each.wait(300) == 0 for each in exports)
print(f"a hundred titles took {time.monotonic() - released:.1f}s")
