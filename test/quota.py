"""Plays a user whose disk can fill, with no mount. A seccomp filter asks this process about each of
that user's writes, and it answers with an error for as long as there's no room."""
import concurrent.futures
import ctypes
import errno
import fcntl
import os
import platform
import struct
import sys
import threading

from helpers import submit

CALLS = {
    "x86_64": {"seccomp": 317, "write": 18, "sync": 74, "rename": 264},
    "aarch64": {"seccomp": 277, "write": 68, "sync": 82, "rename": 38},
}.get(platform.machine())
RECEIVE, SEND = 0xC0502100, 0xC0182101
STILL_WAITING = "turns: the disk is full, so the export is still waiting\n"
libc = ctypes.CDLL(None, use_errno=True)


def skip(reason):
    with open(os.environ["SKIP_FILE"], "w") as file:
        file.write(reason)
    sys.exit(0)


def install_filter(number):
    """Filters one system call, for this thread and its children. Returns where to hear of it."""
    load_number, jump_if, answer, ask, allow = 0x20, 0x15, 0x06, 0x7FC00000, 0x7FFF0000
    steps = [(load_number, 0, 0, 0), (jump_if, 0, 1, number), (answer, 0, 0, ask),
             (answer, 0, 0, allow)]
    code = ctypes.create_string_buffer(b"".join(struct.pack("HBBI", *step) for step in steps))
    no_new_privileges, set_filter, new_listener = 38, 1, 8
    libc.prctl(no_new_privileges, 1, 0, 0, 0)
    return libc.syscall(CALLS["seccomp"], set_filter, new_listener,
                        struct.pack("HP", len(steps), ctypes.addressof(code)))


class User:
    """While `is_full`, this user's calls of one kind fail: "write", "sync" or "rename"."""

    def __init__(self, call, error=errno.ENOSPC):
        self.is_full, self.error = False, error
        self.launcher = concurrent.futures.ThreadPoolExecutor(1)
        self.listener = self.launcher.submit(install_filter, CALLS[call]).result() if CALLS else -1
        if self.listener < 0:
            skip("this machine can't filter system calls")
        threading.Thread(target=self.answer, daemon=True).start()

    def submit(self, title, script, **options):
        return self.launcher.submit(submit, title, script, **options).result()

    def answer(self):
        while True:
            try:
                request = bytearray(80)
                fcntl.ioctl(self.listener, RECEIVE, request)
                error, go_on = (-self.error, 0) if self.is_full else (0, 1)
                fcntl.ioctl(self.listener, SEND, request[:8] + struct.pack("qiI", 0, error, go_on))
            except (FileNotFoundError, InterruptedError):
                pass  # The caller was killed or stopped meanwhile.
