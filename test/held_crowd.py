#!/usr/bin/env python3
"""A thousand exports are held back, and are ahead of a few that aren't."""
import os
import subprocess
import time

from helpers import PROGRAM, charged, ledger, read, submit, until, waiting_count

PAGES, FEW = 1000, 100


def agree(text):
    with open("shares", "w") as file:
        file.write(text)
    subprocess.run([PROGRAM, "agree", "f", "shares"], check=True)


def cpu_seconds(processes):
    fields = [read(f"/proc/{each.pid}/stat").rpartition(") ")[2].split() for each in processes]
    return sum(int(each[11]) + int(each[12]) for each in fields) / os.sysconf("SC_CLK_TCK")


def export(title, name):
    return submit(title, f"echo + {name} >> log; sleep 0.01; echo - {name} >> log")


# Half of them are daily's, and the rest are spread over its fifty sisters.
titles = ["daily"] * 50 + [f"t{number}" for number in range(50)]
agree("slots 3\nhalf-life 1h\ndivision news 10000\nat-most 2\n"
      + "".join(f"title {title} 1\n" for title in titles[49:])
      + "title weekly 1\nkeep 1\ndivision home 1\ntitle gardens 1\n")
assert submit("gardens", "sleep 1").wait(30) == 0
blocker = submit("daily", "sleep 1000")
until(lambda: len(ledger()["runs"]) == 1)
held = [export(titles[page % len(titles)], "held") for page in range(PAGES)]
until(lambda: waiting_count() == PAGES, 120)

before = cpu_seconds(held)
time.sleep(3)
print(f"together they use {(cpu_seconds(held) - before) / 3:.0%} of a core while they wait")
status = subprocess.check_output([PROGRAM, "status", "f"], text=True)
assert status.count("  held\n") == 51 and "next:" not in status, status
why = subprocess.check_output([PROGRAM, "why", "f", str(held[-1].pid)], text=True)
assert "held back by what's kept for weekly" in why, why

# If they waited their turn behind the held-back titles, each would take a second.
began = time.monotonic()
few = [export(title, title) for title in ["gardens", "weekly"] for _ in range(FEW)]
assert all(each.wait(300) == 0 for each in few)
took = time.monotonic() - began
print(f"{FEW} each of gardens and weekly took {took:.1f}s")
assert took < FEW / 2 and "held" not in read("log")

began = time.monotonic()
blocker.terminate()
assert all(each.wait(300) == 0 for each in held)
print(f"the thousand then took {time.monotonic() - began:.1f}s")

running = {"held": 0, "gardens": 0, "weekly": 0}
for line in read("log").splitlines():
    sign, name = line.split()
    running[name] += 1 if sign == "+" else -1
    assert running[name] <= 1, line
assert read("log").count("+ held") == PAGES and waiting_count() == 0
