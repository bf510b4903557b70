"""Finds each message in a Maildir or an mbox, which another program may be changing."""
import errno
import fcntl
import mailbox
import os
import re
import zlib
from collections import defaultdict
from contextlib import closing
from pathlib import Path

from charsets import without_surrogates
from stet import Unreadable

# The line that begins a message in an mbox, as in "From ann@example.org Thu Jan  7 09:30:00 2027".
ENVELOPE = re.compile(
    rb"From .* (Mon|Tue|Wed|Thu|Fri|Sat|Sun) [A-Z][a-z]{2} +\d+ +\d+:\d\d(:\d\d)?"
    rb"( +[A-Z]+| +[+-]\d+)* +\d{4}( +[A-Z]+| +[+-]\d+)*\s*$"
)

# Some programs write it with no date, or a date of their own. That's only trusted above headers.
ODD_ENVELOPE = re.compile(rb"From (\S*\s*$|\S+@|.*\d:\d\d[^a-z]*(remote from |(?<=[\w)])\s*$))")
HEADERS_WITH_SENDER = re.compile(rb"(?:[!-9;-~]+:.*\n(?:[ \t].*\n)*)*?From:", re.IGNORECASE)

MAX_LINE_BYTES = 998  # RFC 5322's limit. The patterns above are slow on a far longer line.

CHUNK_BYTES = 1 << 20

NO_LOCKING = (errno.ENOLCK, errno.ENOSYS, errno.ENOTSUP)  # from a file system that has no locks


def message_sources(path):
    """Yields each message's bytes, in the mailbox's order."""
    return maildir_sources(path) if os.path.isdir(path) else mbox_sources(path)


def resolved(path):
    """The mailbox module would misread "~", or ".." after a link."""
    return os.path.realpath(path)


def maildir_sources(path):
    path = resolved(path)
    if not all(os.path.isdir(os.path.join(path, name)) for name in ("cur", "new")):
        raise Unreadable("it's a folder, but not a Maildir with cur and new")
    box = mailbox.Maildir(path, create=False)
    for key, files in sorted(maildir_files(path).items()):
        try:
            # The mailbox module shows only one of the files whose names are the same up to a colon.
            if len(files) > 1:
                yield from (Path(file).read_bytes() for file in sorted(files))
            else:
                yield maildir_source(box, key)
        except (KeyError, FileNotFoundError):
            raise Unreadable("a message was removed meanwhile, so try again")


def maildir_files(path):
    """Returns the files that have each name, up to its colon.

    A listing can miss a file that's renamed meanwhile, as it is when a mail program marks it as
    seen. So this lists the folders again until that finds nothing new.
    """
    found = list_maildir(path)
    while (again := list_maildir(path)).keys() - found.keys():
        found |= again
    return found | again


def list_maildir(path):
    files = defaultdict(list)
    for folder in "cur", "new":
        for file in os.scandir(os.path.join(path, folder)):
            if not file.is_dir() and not file.name.startswith("."):
                files[file.name.partition(":")[0]].append(file.path)
    return files


def maildir_source(box, key):
    try:
        return box.get_bytes(key)
    except (KeyError, FileNotFoundError):  # It may have been renamed just as it was looked up.
        return box.get_bytes(key)


def mbox_sources(path):
    """Yields each message's bytes.

    The mailbox module starts a message at every line that begins with "From ", and drops that
    line. Some programs don't escape "From the bottom of my heart", so such pieces are joined again.
    """
    source = None
    for piece, gap in mbox_pieces(path):
        from_line, _, rest = piece.partition(b"\n")
        if source is None or begins_message(from_line, rest):
            if source is not None:
                yield bytes(source)
            source = bytearray(rest)
        else:
            source += gap + piece
    if source is not None:
        yield bytes(source)


def begins_message(from_line, rest):
    if len(from_line) > MAX_LINE_BYTES:
        return False
    if ENVELOPE.match(from_line):
        return True
    return ODD_ENVELOPE.match(from_line) and HEADERS_WITH_SENDER.match(rest)


def mbox_pieces(path):
    """Yields what the mailbox module takes for messages, each with any blank line above it.

    Mail that arrives meanwhile may be only half written, so it's left for the next run.
    """
    real_path = resolved(path)
    with open(real_path, "rb") as file:
        size, before = measure_unlocked(file, [path + ".lock", real_path + ".lock"])
        first_line = next((line for line in file if line.strip()), b"")
        file.seek(-len(first_line), os.SEEK_CUR)
        if first_line and file.tell() < size and not first_line.startswith(b"From "):
            raise Unreadable("it isn't an mbox file")

        with closing(mailbox.mbox(real_path, create=False)) as box:
            for key in box.keys():
                gap = file.read(1) if file.peek(1).startswith(b"\n") else b""
                if file.tell() >= size:
                    break
                piece = box.get_bytes(key, from_=True)[: size - file.tell()]
                file.seek(len(piece), os.SEEK_CUR)
                yield piece, gap

        # New mail may be added at the end, but any other change moves what was being read.
        if checksum(file, 0, size) != before:
            raise Unreadable("it was rewritten meanwhile, so try again")


def measure_unlocked(file, lock_files):
    """Returns the mbox's size and checksum at a moment when no writer had it locked.

    This can't make a lock file to keep writers out, so it looks until the mbox hasn't grown.
    """
    refuse_if_locked(file, lock_files)
    size = total = 0
    while True:
        end = os.fstat(file.fileno()).st_size
        size, total = end, checksum(file, size, end, total)
        refuse_if_locked(file, lock_files)
        if os.fstat(file.fileno()).st_size == size:
            return size, total


def refuse_if_locked(file, lock_files):
    for name in lock_files:
        if os.path.lexists(name):
            raise Unreadable(f"it's locked by {without_surrogates(name)}, so try again")

    # Neither kind of lock keeps out the other.
    for lock in fcntl.lockf, fcntl.flock:
        try:
            lock(file, fcntl.LOCK_SH | fcntl.LOCK_NB)
            lock(file, fcntl.LOCK_UN)
        except OSError as error:
            if error.errno in (errno.EAGAIN, errno.EACCES):
                raise Unreadable("it's locked by another program, so try again")
            if error.errno not in NO_LOCKING:
                raise


def checksum(file, start, end, total=0):
    """Adds these of the file's bytes, as they are on disk now, to a checksum."""
    for at in range(start, end, CHUNK_BYTES):
        total = zlib.crc32(os.pread(file.fileno(), min(end - at, CHUNK_BYTES), at), total)
    return total
