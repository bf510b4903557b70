#!/usr/bin/env python3
"""Sorts a mailbox while a mail program is changing it."""
import os
import subprocess
import time

MESSAGES = 5000

for folder in "cur", "new":
    os.makedirs(f"maildir/{folder}")
for number in range(MESSAGES):
    with open(f"maildir/new/{number:05}", "w") as file:
        file.write(f"From: w{number}@example.org\n\nHelp.\n")

with open("report", "w") as report:
    run = subprocess.Popen([os.environ["PROGRAM"], "maildir"], stdout=report)
for number in range(1000):
    os.rename(f"maildir/new/{number:05}", f"maildir/cur/{number:05}:2,S")
    time.sleep(0.0005)

assert run.wait() == 0
with open("report") as report:
    summary = report.readline()
assert summary == "Mailbox: 5,000 messages from 5,000 senders\n", summary
