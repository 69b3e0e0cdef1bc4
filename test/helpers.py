"""What the scripts share. Every wait is bounded, and every process is ended at exit."""
import atexit
import json
import os
import re
import subprocess
import time

PROGRAM = os.environ["PROGRAM"]
processes = []

# A plain `stet test --scripts` makes a development build, which has no .needs file beside it.
IS_DEVELOPMENT_BUILD = not os.path.exists(PROGRAM + ".needs")


def turns(*arguments, stdin=""):
    """Runs a command to its end, and returns its exit code and what it printed."""
    return subprocess.run([PROGRAM, *arguments], input=stdin, capture_output=True, text=True,
                          timeout=120)


def agree(slots, divisions, half_life="1h"):
    """Sets up the folder f. `divisions` maps (name, share) to a map of titles' shares."""
    with open("shares", "w") as file:
        print(f"slots {slots}\nhalf-life {half_life}", file=file)
        for (division, share), titles in divisions.items():
            print("division", division, share, file=file)
            for title, title_share in titles.items():
                print("title", title, title_share, file=file)
    subprocess.run([PROGRAM, "agree", "f", "shares"], check=True)


def submit(title, script, **options):
    options.setdefault("stdin", subprocess.DEVNULL)
    process = subprocess.Popen([PROGRAM, "run", "f", title, "--", "sh", "-c", script], **options)
    processes.append(process)
    return process


def until(condition, seconds=30):
    deadline = time.monotonic() + seconds
    while not condition():
        assert time.monotonic() < deadline, "it never happened"
        time.sleep(0.01)


def read(path):
    try:
        with open(path) as file:
            return file.read()
    except (FileNotFoundError, ProcessLookupError):
        return ""


def write(path, text):
    with open(path, "w") as file:
        file.write(text)


def own_messages(stderr):
    """Leaves out the line that a development build adds when a disk operation fails. For any other
    build it leaves out nothing."""
    if not IS_DEVELOPMENT_BUILD:
        return stderr
    return re.sub(r"(?m)^Disk\.\w+ failed: full \(said once an hour\)\n", "", stderr)


def ledger():
    return json.loads(read("f/ledger.json"))


def charged(title):
    return ledger()["accounts"].get(title, {}).get("total", 0) / 1e6


def waiting_count():
    return len(os.listdir("f/waiting"))


@atexit.register
def end_all():
    for process in processes:
        process.kill()
        process.wait()
