#!/usr/bin/env python3
"""One user runs out of room, while another doesn't."""
import errno
import os
import signal
import subprocess
import time

from helpers import (agree, charged, is_stopped, ledger, own_messages, read, status, submit, turns,
                     until)
from quota import STILL_WAITING, User

agree(1, {("news", 1): {"daily": 1, "weekly": 1}})


def is_awake(waiter):
    return "has waited" in turns("why", "f", str(waiter.pid)).stdout


def hold_slot():
    holder = submit("weekly", "sleep 1000")
    until(lambda: [run["ticket"]["pid"] for run in ledger()["runs"]] == [holder.pid])
    return holder


def join(waiter):
    until(lambda: is_awake(waiter))
    return waiter


# daily's waiter is next, and only its saves fail.
for user in [User("sync"), User("rename", errno.EDQUOT)]:
    holder = hold_slot()
    short = join(user.submit("daily", "touch ran", stderr=subprocess.PIPE))
    other = join(submit("weekly", "true"))
    assert f"next: pid {short.pid} (daily)" in status()
    user.is_full = True
    holder.terminate()
    assert other.wait(30) == 0
    for _ in range(25):
        assert status().endswith(f"\nno room: pid {short.pid} (daily)\n")
        time.sleep(0.1)
    short.terminate()
    assert short.wait(30) == -signal.SIGTERM
    assert own_messages(short.stderr.read().decode()) == STILL_WAITING
    assert not os.path.exists("ran") and charged("daily") == 0

# A waiter that can write nothing, not even its warning, still outlasts a Ctrl-Z.
user = User("write", errno.EDQUOT)
holder = hold_slot()
with open("/dev/full", "w") as full:
    short = join(user.submit("daily", "echo short >> order", stderr=full))
other = join(submit("daily", "echo other >> order"))
user.is_full = True
short.send_signal(signal.SIGTSTP)
until(lambda: is_stopped(short))
assert f"next: pid {other.pid} (daily)" in status()
holder.terminate()
assert other.wait(30) == 0
short.send_signal(signal.SIGCONT)
time.sleep(2)
assert short.poll() is None
user.is_full = False
assert short.wait(5) == 0 and read("order").split() == ["other", "short"]

assert sorted(os.listdir("f")) == ["ledger.json", "slots", "waiting"]
assert os.listdir("f/waiting") == [] and ledger()["runs"] == []
