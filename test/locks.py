#!/usr/bin/env python3
"""An export inherits one of its slot's locks, here as descriptor 3, and may do anything to it."""
import os
import shlex
import signal
import socket
import sys
import time

from helpers import agree, charged, ledger, read, submit, until


def python(code):
    return shlex.join([sys.executable, "-c", f"import fcntl, socket, struct; {code}"])


UNLOCK_BYTES = python("fcntl.fcntl(3, fcntl.F_OFD_SETLK, struct.pack('h30x', fcntl.F_UNLCK))")
MEDDLING = {
    "unlocks": "flock -u 3",
    "shares": "flock -s 3",
    "relocks": "flock -u 3 && flock 3",
    "closes": "exec 3<&-",
    "unlocks-all": f"flock -u 3 && {UNLOCK_BYTES}",
}
agree(1, {("news", 1): {title: 1 for title in [*MEDDLING, "killed", "next"]}})

# It keeps its slot to the end, and is charged for all of its time.
for title, meddling in MEDDLING.items():
    meddler = submit(title,
                     f"{meddling} && touch {title}.began && sleep 1.2 && touch {title}.ended")
    until(lambda: os.path.exists(f"{title}.began"))
    assert submit("next", f"test -e {title}.ended").wait(30) == 0, title
    assert meddler.wait(30) == 0
    assert charged(title) >= 1.2, title

# If its `turns` is killed as well, the slot still waits for the last of its processes. Stopping
# the process that kills those draws out that moment.
victim = submit("killed", "flock -u 3; echo $PPID $$ > pids.new; mv pids.new pids; sleep 100")
until(lambda: os.path.exists("pids"))
killer, export = map(int, read("pids").split())
os.kill(killer, signal.SIGSTOP)
try:
    victim.kill()
    heir = submit("next", f"! kill -0 {export} 2> /dev/null")
    time.sleep(1)
finally:
    os.kill(killer, signal.SIGCONT)
assert heir.wait(30) == 0

# A copy that gets out of the export doesn't keep the slot once the export has ended.
ours, theirs = socket.socketpair()
sender = submit("next", python("socket.send_fds(socket.socket(fileno=1), [b'x'], [3])"),
                stdout=theirs)
assert sender.wait(30) == 0
_, [escaped], _, _ = socket.recv_fds(ours, 1, 1)
assert submit("next", "true").wait(30) == 0
os.close(escaped)

assert ledger()["runs"] == []
