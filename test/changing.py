#!/usr/bin/env python3
"""Sorts a mailbox while a mail program is changing it.

The report has to have each message that stayed, once and whole. Only a run during which messages
were removed may refuse to give one, or one that finds its mbox locked. A lock that's held from the
start has to be found.

An argument sets the seed.
"""
import fcntl
import os
import random
import re
import time
from contextlib import contextmanager
from pathlib import Path

from harness import argument, mbox, run, write_maildir, write_mbox

MESSAGES = 5000
rng = random.Random(argument(default=1))


def body(number):
    return f"Help with case {number}{' please' * (number % 7)}."


def source(number):
    return f"From: w{number}@example.org\n\n{body(number)}"


def maildir_file(number):
    return f"{source(number)}\n".encode()


def refill_inbox():
    write_mbox("inbox", map(source, range(MESSAGES)))


def check(path, change, *args, removed=(), may_be_locked=False):
    """Sorts the mailbox while `change(*args)` runs."""
    code, report, error = run("--min-senders", "1000000", path, meanwhile=lambda: change(*args))
    if removed and code == 2:
        assert f"can't read {path}" in error and not report, error
        return
    if may_be_locked and code == 2:
        assert "locked" in error and not report, error
        return
    assert code == 0, error

    entries = report.rstrip("\n").split("\n\n")[2:]
    numbers = set()
    for entry in entries:
        found = re.fullmatch(r"\d+\. <w(\d+)@example.org>.*\n  Message .*\n  Wrote: +(.*)", entry)
        assert found and found[2] == body(int(found[1])), f"{change.__name__}: {entry}"
        numbers.add(int(found[1]))
    assert len(numbers) == len(entries), f"{change.__name__}: a message is there twice"
    lost = set(range(MESSAGES)) - set(removed) - numbers
    assert not lost, f"{change.__name__}: {len(lost)} messages were lost"


def slowly(numbers):
    for number in numbers:
        yield number
        time.sleep(0.0005)


def mark_seen(numbers):
    for number in slowly(numbers):
        os.rename(f"maildir/new/{number:05}", f"maildir/cur/{number:05}:2,S")


def mark_answered(numbers):
    for number in slowly(numbers):
        os.rename(f"maildir/cur/{number:05}:2,S", f"maildir/cur/{number:05}:2,RS")


def deliver():
    for number in slowly(range(MESSAGES, MESSAGES + 1000)):
        Path("maildir/tmp/next").write_bytes(maildir_file(number))
        os.rename("maildir/tmp/next", f"maildir/new/{number:05}")


def remove(numbers):
    for number in slowly(numbers):
        os.remove(f"maildir/cur/{number:05}:2,RS")


def append(delay):
    time.sleep(delay)
    with open("inbox", "ab", buffering=0) as file:
        file.write(mbox([source(MESSAGES)]))


@contextmanager
def locked(kind):
    """Opens the mbox under a write lock of one kind."""
    with open("inbox", "ab", buffering=0) as file:
        if kind == "file":
            Path("inbox.lock").touch()
        elif kind == "link":
            os.symlink("host.4242", "inbox.lock")
        else:
            getattr(fcntl, kind)(file, fcntl.LOCK_EX)
        yield file
        Path("inbox.lock").unlink(missing_ok=True)


def append_in_pieces(lock, delay):
    time.sleep(delay)
    message = mbox([source(MESSAGES)])
    cut = rng.randrange(len(message))
    with locked(lock) as file:
        file.write(message[:cut])
        time.sleep(0.5)
        file.write(message[cut:])


def check_refusal(path, lock):
    # Closing any handle on the mbox would give up a lockf lock, so it's read outside the lock.
    contents = Path("inbox").read_bytes()
    with locked(lock):
        modified = os.stat(".").st_mtime_ns
        code, report, error = run(path)
        assert os.stat(".").st_mtime_ns == modified, f"{lock}: a file was written beside the mbox"
    assert Path("inbox").read_bytes() == contents, f"{lock}: the mbox was changed"
    assert code == 2 and not report, f"{lock}: {path} gave a report"
    assert "locked" in error, error
    assert ("inbox.lock" in error) == (lock in ("file", "link")), error


def compact(contents, delay):
    time.sleep(delay)
    with open("inbox", "r+b", buffering=0) as file:
        file.write(contents)
        file.truncate()


def replace(contents, delay):
    Path("next").write_bytes(contents)
    time.sleep(delay)
    os.rename("next", "inbox")


chosen = rng.sample(range(MESSAGES), 1000)
write_maildir("maildir", ((f"new/{number:05}", maildir_file(number)) for number in range(MESSAGES)))
os.mkdir("maildir/tmp")

compacted = mbox(map(source, sorted(set(range(MESSAGES)) - set(chosen))))
for _ in range(4):
    refill_inbox()
    check("inbox", append, rng.uniform(0, 0.3))
for rewrite in compact, replace:
    for _ in range(4):
        refill_inbox()
        check("inbox", rewrite, compacted, rng.uniform(0, 0.3), removed=chosen)

os.symlink("inbox", "shortcut")
for kind in "lockf", "flock", "file", "link":
    for _ in range(8):
        refill_inbox()
        check("inbox", append_in_pieces, kind, rng.uniform(0, 0.15), may_be_locked=True)
    check_refusal("inbox", kind)
    check_refusal("shortcut", kind)

# Neither another reader's locks nor a file beside a Maildir stops a run.
with open("inbox", "rb") as reader:
    fcntl.lockf(reader, fcntl.LOCK_SH)
    fcntl.flock(reader, fcntl.LOCK_SH)
    check("inbox", lambda: None)
Path("maildir.lock").touch()

check("maildir", mark_seen, chosen)
check("maildir", mark_answered, chosen)
check("maildir", deliver)
check("maildir", remove, chosen, removed=chosen)
