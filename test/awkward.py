#!/usr/bin/env python3
"""Sorts mail of an awkward shape, which mustn't take far longer than plain form letters do."""
import os
import random
import subprocess
import time

MESSAGES = 15_000
rng = random.Random(1)
WORDS = ["".join(rng.choices("abcdefghilmnoprstu", k=rng.randint(4, 8))) for _ in range(5000)]


def words(count):
    return " ".join(rng.choices(WORDS, k=count))


def sentences(count):
    return [words(rng.randint(9, 20)).capitalize() + "." for _ in range(count)]


def seconds_to_sort(name, mail, limit=None):
    """Each piece of mail is any headers, a blank line and a body."""
    with open(name, "w") as file:
        for number, source in enumerate(mail):
            file.write(f"From x Thu Jan  7 09:30:00 2027\nFrom: w{number}@example.org\n{source}\n\n")
    start = time.monotonic()
    report = subprocess.check_output([os.environ["PROGRAM"], name], text=True, timeout=limit)
    assert report.startswith(f"Mailbox: {len(mail):,} message"), name
    return time.monotonic() - start


letter = " ".join(sentences(10))
limit = 10 + 8 * seconds_to_sort("plain", [f"\n{letter}"] * MESSAGES)

# Some sites choose each sentence from a few wordings, so that no two messages are the same.
wordings = [sentences(6) for _ in range(10)]
rotated = ["\n" + " ".join(map(rng.choice, wordings)) for _ in range(MESSAGES)]
seconds_to_sort("rotated", rotated, limit)
