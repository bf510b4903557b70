"""How the scripts here write a mailbox and run the built program."""
import os
import subprocess
import sys
from pathlib import Path

PROGRAM = os.environ["PROGRAM"]
ENVELOPE = "From x Thu Jan  7 09:30:00 2027"


def argument(default):
    """Returns the number that the script was given, if any."""
    return int(sys.argv[1]) if len(sys.argv) > 1 else default


def mbox(sources):
    """Returns an mbox's bytes. Each source is a message's headers, a blank line and its body."""
    return "".join(f"{ENVELOPE}\n{source}\n\n" for source in sources).encode()


def write_mbox(path, sources):
    Path(path).write_bytes(mbox(sources))


def write_maildir(path, files):
    """Each file is a name, such as "new/1", and a message's bytes."""
    for folder in "cur", "new":
        Path(path, folder).mkdir(parents=True)
    for name, contents in files:
        Path(path, name).write_bytes(contents)


def run(*args, meanwhile=lambda: None, timeout=None):
    """Calls `meanwhile` as the program runs. Returns its exit code, its report and its errors."""
    pipe = subprocess.PIPE
    with subprocess.Popen([PROGRAM, *args], stdout=pipe, stderr=pipe, encoding="utf-8") as process:
        try:
            meanwhile()
            report, error = process.communicate(timeout=timeout)
        finally:
            process.kill()
    return process.returncode, report, error


def report_of(*args, timeout=None):
    """Returns the report of a run that has to succeed."""
    code, report, error = run(*args, timeout=timeout)
    assert code == 0, f"{args} gave exit code {code}: {error}"
    return report
