"""What the scripts share. Every wait is bounded, and every process is ended at exit."""
import atexit
import json
import os
import re
import subprocess
import time

PROGRAM = os.environ["PROGRAM"]
processes = []

# A plain `stet test --scripts` makes a development build, which has no .needs file beside it.
IS_DEVELOPMENT_BUILD = not os.path.exists(PROGRAM + ".needs")


def turns(*arguments, stdin=""):
    """Runs a command to its end, and returns its exit code and what it printed."""
    return subprocess.run([PROGRAM, *arguments], input=stdin, capture_output=True, text=True,
                          timeout=120)


def status():
    return printed_by("status", "f")


def why(process):
    return printed_by("why", "f", str(process.pid))


def printed_by(*arguments):
    done = turns(*arguments)
    assert done.returncode == 0, done
    return done.stdout


def agree(slots, divisions, half_life="1h", limits={}):
    """Sets up the folder f. `divisions` maps (name, share) to a map of titles' shares, and `limits`
    maps a name to the line that goes under it."""
    lines = [f"slots {slots}", f"half-life {half_life}"]
    for (division, share), titles in divisions.items():
        lines += [f"division {division} {share}", limits.get(division, "")]
        for title, title_share in titles.items():
            lines += [f"title {title} {title_share}", limits.get(title, "")]
    write("shares", "\n".join(lines))
    printed_by("agree", "f", "shares")


def submit(title, script, **options):
    options.setdefault("stdin", subprocess.DEVNULL)
    process = subprocess.Popen([PROGRAM, "run", "f", title, "--", "sh", "-c", script], **options)
    processes.append(process)
    return process


def until(condition, seconds=30):
    deadline = time.monotonic() + seconds
    while not condition():
        assert time.monotonic() < deadline, "it never happened"
        time.sleep(0.01)


def read(path):
    try:
        with open(path) as file:
            return file.read()
    except (FileNotFoundError, ProcessLookupError):
        return ""


def write(path, text):
    with open(path, "w") as file:
        file.write(text)


def own_messages(stderr):
    """Leaves out the line that a development build adds when a disk operation fails. For any other
    build it leaves out nothing."""
    if not IS_DEVELOPMENT_BUILD:
        return stderr
    return re.sub(r"(?m)^Disk\.\w+ failed: full \(said once an hour\)\n", "", stderr)


def ledger():
    return json.loads(read("f/ledger.json"))


def charged(title):
    return ledger()["accounts"].get(title, {}).get("total", 0) / 1e6


def waiting_count():
    return len(os.listdir("f/waiting"))


def stat_fields(process):
    """Returns what follows the name in a process's stat file, or nothing if it has gone."""
    return read(f"/proc/{process.pid}/stat").rpartition(") ")[2].split()


def is_stopped(process):
    return stat_fields(process)[:1] == ["T"]


def print_cpu_use(waiters):
    def cpu_seconds():
        ticks = sum(int(fields[11]) + int(fields[12]) for fields in map(stat_fields, waiters))
        return ticks / os.sysconf("SC_CLK_TCK")

    before = cpu_seconds()
    time.sleep(3)
    print(f"together they use {(cpu_seconds() - before) / 3:.0%} of a core while they wait")


@atexit.register
def end_all():
    for process in processes:
        process.kill()
        process.wait()
