#!/usr/bin/env python3
"""An export gets each of its caller's descriptors as it is, and one more for its slot's lock."""
import itertools
import json
import os
import subprocess
import sys

from helpers import PROGRAM, agree

agree(1, {("news", 1): {"daily": 1}})

# Opens descriptors of the given kinds at the given numbers, and no others, for a shell script.
ARRANGE = """
import fcntl, json, os, socket, sys
def make(kind):
    if kind == "pipe": return os.pipe()[0]
    if kind == "socket": return socket.socketpair()[0].detach()
    if kind == "terminal": return os.openpty()[0]
    if kind == "log": return os.open("log", os.O_WRONLY | os.O_APPEND | os.O_CREAT)
    file = os.open({"file": "shares", "null": "/dev/null"}[kind], os.O_RDONLY)
    os.read(file, 5)
    return file
made = {int(number): fcntl.fcntl(make(kind), fcntl.F_DUPFD_CLOEXEC, 100)
        for number, kind in json.loads(sys.argv[1]).items()}
os.closerange(3, 100)
for number, descriptor in made.items(): os.dup2(descriptor, number)
os.execvp("sh", ["sh", "-c", sys.argv[2], *sys.argv[3:]])
"""

# Prints what each descriptor is, its position and its flags, and then runs the arguments.
DESCRIBE = """
for n in $(seq 3 40); do
  test -e /proc/$$/fd/$n && echo $0 $n $(readlink /proc/$$/fd/$n) $(head -2 /proc/$$/fdinfo/$n)
done
exec "$@"
"""


def pass_on(kinds):
    """Returns the caller's descriptors, the export's and the warnings."""
    done = subprocess.run(
        [sys.executable, "-c", ARRANGE, json.dumps(kinds), DESCRIBE, "caller",
         PROGRAM, "run", "f", "daily", "--", "sh", "-c", DESCRIBE, "export", "true"],
        capture_output=True, text=True, timeout=30, check=True)
    found = {"caller": {}, "export": {}}
    for line in done.stdout.splitlines():
        who, number, details = line.split(" ", 2)
        found[who][int(number)] = details
    assert set(found["caller"]) == set(kinds), found
    return found["caller"], found["export"], done.stderr


def lock_in(descriptors):
    [number] = [number for number, details in descriptors.items() if "/f/slots/1 " in details]
    return number


KINDS = itertools.cycle(["file", "pipe", "log", "socket", "terminal"])
layouts = [some for size in range(5) for some in itertools.combinations([3, 4, 5, 10], size)]
for numbers in layouts + [[3]] * 5 + [range(3, 19)]:
    given, got, warnings = pass_on({number: next(KINDS) for number in numbers})
    del got[lock_in(got)]
    assert got == given and warnings == "", (given, got, warnings)

# Where the lock has to replace one, it says so, and the rest are kept.
for kinds, replaced in [({3: "file", 4: "null", 5: "pipe"}, 4),
                        ({number: "pipe" for number in range(3, 21)}, 19)]:
    given, got, warnings = pass_on(kinds)
    assert lock_in(got) == replaced and f"your descriptor {replaced}," in warnings, warnings
    del given[replaced], got[replaced]
    assert got == given, (given, got)
