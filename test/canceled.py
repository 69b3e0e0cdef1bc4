#!/usr/bin/env python3
"""A waiter is suspended, the slot falls free, and then the waiter is canceled, as by `kill %1`."""
import fcntl
import os
import resource
import signal
import time

from helpers import agree, is_stopped, ledger, read, submit, until, waiting_count, write

resource.setrlimit(resource.RLIMIT_CORE, (0, 0))
agree(1, {("news", 1): {"daily": 1, "weekly": 1}})
write("page", "last good page")


def cancel(stop, sent, script, on_hangup=signal.SIG_DFL):
    holder = submit("daily", "sleep 100")
    until(lambda: ledger()["runs"] and waiting_count() == 0)
    waiter = submit("weekly", script, preexec_fn=lambda: signal.signal(signal.SIGHUP, on_hangup))
    until(lambda: waiting_count() == 1)
    time.sleep(0.1)
    waiter.send_signal(stop)
    until(lambda: is_stopped(waiter))
    holder.terminate()
    holder.wait(30)
    time.sleep(0.1)
    waiter.send_signal(sent)
    waiter.send_signal(signal.SIGCONT)
    return waiter.wait(30)


for stop in [signal.SIGTSTP, signal.SIGSTOP]:
    for sent in [signal.SIGTERM, signal.SIGINT, signal.SIGHUP, signal.SIGQUIT] * 3:
        assert cancel(stop, sent, "exec > page; sleep 5") == -sent, (stop, sent)
        assert "weekly" not in ledger()["accounts"], (stop, sent, ledger())
        assert read("page") == "last good page" and waiting_count() == 0, (stop, sent)

# It's suspended when it has already seen the free slot, and is waiting for the folder.
folder = os.open("f", os.O_RDONLY)
for stop in [signal.SIGTSTP, signal.SIGSTOP] * 3:
    fcntl.flock(folder, fcntl.LOCK_EX)
    waiter = submit("weekly", "exec > page; sleep 5")
    until(lambda: waiting_count() == 1)
    time.sleep(0.1)
    waiter.send_signal(stop)
    fcntl.flock(folder, fcntl.LOCK_UN)
    until(lambda: is_stopped(waiter))
    waiter.terminate()
    waiter.send_signal(signal.SIGCONT)
    assert waiter.wait(30) == -signal.SIGTERM and "weekly" not in ledger()["accounts"], stop
    assert read("page") == "last good page" and waiting_count() == 0, stop

# Under nohup, it goes on to run.
assert cancel(signal.SIGTSTP, signal.SIGHUP, "touch ran", on_hangup=signal.SIG_IGN) == 0
assert os.path.exists("ran")
