#!/usr/bin/env python3
"""Kills and suspends real processes, to test what the simulated machine leaves out."""
import fcntl
import itertools
import os
import signal
import subprocess
import termios
import time

from helpers import agree, charged, is_stopped, ledger, read, submit, until, waiting_count, why

agree(1, {("news", 1): {"daily": 1, "weekly": 1, "monthly": 1}})

# After a kill -9, the next export doesn't start until all of this one has gone, even a process
# that left its session. The killed one is charged no further.
began = time.monotonic()
victim = submit("daily", "setsid sleep 100 & echo $! > stray; sleep 100")
until(lambda: read("stray") and charged("daily") > 0)
heir = submit("weekly", "! kill -0 $(cat stray) 2> /dev/null")
until(lambda: waiting_count() == 1)
victim.kill()
assert heir.wait(30) == 0
final = charged("daily")
assert 0 < final < time.monotonic() - began
assert submit("weekly", "sleep 1.2").wait(30) == 0
assert charged("daily") == final

# Ctrl-Z suspends a waiter, which is passed over at once, but not an export that's running.
holder = submit("daily", "touch holding; sleep 100", stderr=subprocess.PIPE)
until(lambda: os.path.exists("holding"))
sleeper = submit("monthly", "echo sleeper >> order")
until(lambda: waiting_count() == 1)
sleeper.send_signal(signal.SIGTSTP)
until(lambda: is_stopped(sleeper))
assert "is suspended" in why(sleeper)
later = submit("monthly", "echo later >> order")
holder.send_signal(signal.SIGTSTP)
assert b"can't be suspended" in holder.stderr.readline()
holder.terminate()
assert holder.wait(30) == -signal.SIGTERM
assert later.wait(30) == 0
sleeper.send_signal(signal.SIGCONT)
assert sleeper.wait(30) == 0
assert read("order").split() == ["later", "sleeper"]

# Whatever comes while a waiter is busy with the folder, it's awake after a last SIGCONT, and Ctrl-Z
# alone still suspends it.
folder = os.open("f", os.O_RDONLY)
fcntl.flock(folder, fcntl.LOCK_EX)
hurried = submit("monthly", "true")
until(lambda: waiting_count() == 1)
for first_two in itertools.product([signal.SIGTSTP, signal.SIGCONT], repeat=2):
    for sent in [*first_two, signal.SIGCONT]:
        time.sleep(0.05)
        hurried.send_signal(sent)
    time.sleep(1)
    assert not is_stopped(hurried), first_two
hurried.send_signal(signal.SIGTSTP)
until(lambda: is_stopped(hurried))
hurried.send_signal(signal.SIGCONT)
os.close(folder)
assert hurried.wait(30) == 0

# An export may handle a signal and choose its own exit code.
careful = submit("daily", "trap 'exit 7' TERM; touch trapped; while :; do sleep 0.1; done",
                 stderr=subprocess.DEVNULL)
until(lambda: os.path.exists("trapped"))
careful.terminate()
assert careful.wait(30) == 7

# An export that asks a question on the terminal would hold its slot for ever.
master, terminal = os.openpty()
asker = submit("daily", "cat; read answer < /dev/tty", stdin=terminal, stderr=subprocess.PIPE,
               start_new_session=True, preexec_fn=lambda: fcntl.ioctl(0, termios.TIOCSCTTY, 0))
assert asker.wait(30) == 137
assert b"asked for the terminal" in asker.stderr.read()

# So would a process that an export leaves behind.
untidy = submit("daily", "sleep 100 &", stderr=subprocess.PIPE)
assert untidy.wait(30) == 0
assert b"left processes behind" in untidy.stderr.read()

assert ledger()["runs"] == [] and waiting_count() == 0
