#!/usr/bin/env python3
"""Sorts a mailbox while a mail program is changing it.

The report has to have each message that stayed, once and whole. Only a run during which messages
were removed may refuse to give one, or one that finds its mbox locked. A lock that's held from the
start has to be found.

An argument sets the seed.
"""
import fcntl
import os
import random
import re
import subprocess
import sys
import time
from contextlib import contextmanager
from pathlib import Path

MESSAGES = 5000
rng = random.Random(int(sys.argv[1]) if len(sys.argv) > 1 else 1)


def body(number):
    return f"Help with case {number}{' please' * (number % 7)}."


def source(number):
    return f"From: w{number}@example.org\n\n{body(number)}\n"


def mbox(numbers):
    return "".join(f"From x Thu Jan  7 09:30:00 2027\n{source(n)}\n" for n in numbers).encode()


def check(path, change, removed=(), may_be_locked=False):
    with open("report", "w") as report:
        command = [os.environ["PROGRAM"], "--min-senders", "1000000", path]
        run = subprocess.Popen(command, stdout=report, stderr=subprocess.PIPE, text=True)
    change()
    error, report = run.communicate()[1], Path("report").read_text()
    if removed and run.returncode == 2:
        assert f"can't read {path}" in error and not report, error
        return
    if may_be_locked and run.returncode == 2:
        assert "locked" in error and not report, error
        return
    assert run.returncode == 0, error

    entries = report.rstrip("\n").split("\n\n")[2:]
    numbers = set()
    for entry in entries:
        found = re.fullmatch(r"\d+\. <w(\d+)@example.org>.*\n  Message .*\n  Wrote: +(.*)", entry)
        assert found and found[2] == body(int(found[1])), f"{change.__name__}: {entry}"
        numbers.add(int(found[1]))
    assert len(numbers) == len(entries), f"{change.__name__}: a message is there twice"
    lost = set(range(MESSAGES)) - set(removed) - numbers
    assert not lost, f"{change.__name__}: {len(lost)} messages were lost"


def slowly(numbers):
    for number in numbers:
        yield number
        time.sleep(0.0005)


def mark_seen():
    for number in slowly(chosen):
        os.rename(f"maildir/new/{number:05}", f"maildir/cur/{number:05}:2,S")


def mark_answered():
    for number in slowly(chosen):
        os.rename(f"maildir/cur/{number:05}:2,S", f"maildir/cur/{number:05}:2,RS")


def deliver():
    for number in slowly(range(MESSAGES, MESSAGES + 1000)):
        Path("maildir/tmp/next").write_text(source(number))
        os.rename("maildir/tmp/next", f"maildir/new/{number:05}")


def remove():
    for number in slowly(chosen):
        os.remove(f"maildir/cur/{number:05}:2,RS")


def append():
    time.sleep(delay)
    with open("inbox", "ab", buffering=0) as file:
        file.write(mbox([MESSAGES]))


@contextmanager
def locked(kind):
    """Opens the mbox under a write lock of one kind."""
    with open("inbox", "ab", buffering=0) as file:
        if kind == "file":
            Path("inbox.lock").touch()
        elif kind == "link":
            os.symlink("host.4242", "inbox.lock")
        else:
            getattr(fcntl, kind)(file, fcntl.LOCK_EX)
        yield file
        Path("inbox.lock").unlink(missing_ok=True)


def append_in_pieces():
    time.sleep(delay)
    message = mbox([MESSAGES])
    cut = rng.randrange(len(message))
    with locked(lock) as file:
        file.write(message[:cut])
        time.sleep(0.5)
        file.write(message[cut:])


def check_refusal(path):
    # Closing any handle on the mbox would give up a lockf lock, so it's read outside the lock.
    contents = Path("inbox").read_bytes()
    with locked(lock):
        modified = os.stat(".").st_mtime_ns
        run = subprocess.run([os.environ["PROGRAM"], path], capture_output=True, text=True)
        assert os.stat(".").st_mtime_ns == modified, f"{lock}: a file was written beside the mbox"
    assert Path("inbox").read_bytes() == contents, f"{lock}: the mbox was changed"
    assert run.returncode == 2 and not run.stdout, f"{lock}: {path} gave a report"
    assert "locked" in run.stderr, run.stderr
    assert ("inbox.lock" in run.stderr) == (lock in ("file", "link")), run.stderr


def compact():
    time.sleep(delay)
    with open("inbox", "r+b", buffering=0) as file:
        file.write(compacted)
        file.truncate()


def replace():
    Path("next").write_bytes(compacted)
    time.sleep(delay)
    os.rename("next", "inbox")


chosen = rng.sample(range(MESSAGES), 1000)
for folder in "cur", "new", "tmp":
    os.makedirs(f"maildir/{folder}")
for number in range(MESSAGES):
    Path(f"maildir/new/{number:05}").write_text(source(number))

compacted = mbox(sorted(set(range(MESSAGES)) - set(chosen)))
for change, removed in (append, ()), (compact, chosen), (replace, chosen):
    for _ in range(4):
        delay = rng.uniform(0, 0.3)
        Path("inbox").write_bytes(mbox(range(MESSAGES)))
        check("inbox", change, removed)

os.symlink("inbox", "shortcut")
for lock in "lockf", "flock", "file", "link":
    for _ in range(8):
        delay = rng.uniform(0, 0.15)
        Path("inbox").write_bytes(mbox(range(MESSAGES)))
        check("inbox", append_in_pieces, may_be_locked=True)
    check_refusal("inbox")
    check_refusal("shortcut")

# Neither another reader's locks nor a file beside a Maildir stops a run.
with open("inbox", "rb") as reader:
    fcntl.lockf(reader, fcntl.LOCK_SH)
    fcntl.flock(reader, fcntl.LOCK_SH)
    check("inbox", lambda: None)
Path("maildir.lock").touch()

for change in mark_seen, mark_answered, deliver:
    check("maildir", change)
check("maildir", remove, chosen)
