#!/usr/bin/env python3
"""A thousand exports are held back, and are ahead of a few that aren't."""
import time

from helpers import agree, ledger, print_cpu_use, read, status, submit, until, waiting_count, why

PAGES, FEW = 1000, 100


def export(title, name):
    return submit(title, f"echo + {name} >> log; sleep 0.01; echo - {name} >> log")


# Half of them are daily's, and the rest are spread over its fifty sisters.
titles = ["daily"] * 50 + [f"t{number}" for number in range(50)]
agree(3, {("news", 10000): {title: 1 for title in [*titles[49:], "weekly"]},
          ("home", 1): {"gardens": 1}},
      limits={"news": "at-most 2", "weekly": "keep 1"})
assert submit("gardens", "sleep 1").wait(30) == 0
blocker = submit("daily", "sleep 1000")
until(lambda: len(ledger()["runs"]) == 1)
held = [export(titles[page % len(titles)], "held") for page in range(PAGES)]
until(lambda: waiting_count() == PAGES, 120)

print_cpu_use(held)
report, reasons = status(), why(held[-1])
assert report.count("  held\n") == 51 and "next:" not in report, report
assert "held back by what's kept for weekly" in reasons, reasons

# If they waited their turn behind the held-back titles, each would take a second.
began = time.monotonic()
few = [export(title, title) for title in ["gardens", "weekly"] for _ in range(FEW)]
assert all(each.wait(300) == 0 for each in few)
took = time.monotonic() - began
print(f"{FEW} each of gardens and weekly took {took:.1f}s")
assert took < FEW / 2 and "held" not in read("log")

began = time.monotonic()
blocker.terminate()
assert all(each.wait(300) == 0 for each in held)
print(f"the thousand then took {time.monotonic() - began:.1f}s")

running = {"held": 0, "gardens": 0, "weekly": 0}
for line in read("log").splitlines():
    sign, name = line.split()
    running[name] += 1 if sign == "+" else -1
    assert running[name] <= 1, line
assert read("log").count("+ held") == PAGES and waiting_count() == 0
