#!/usr/bin/env python3
"""Sorts mail of an awkward shape, which mustn't take far longer than plain form letters do."""
import random
import time

from harness import report_of, write_mbox

MESSAGES = 15_000
rng = random.Random(1)
WORDS = ["".join(rng.choices("abcdefghilmnoprstu", k=rng.randint(4, 8))) for _ in range(5000)]


def words(count):
    return " ".join(rng.choices(WORDS, k=count))


def sentences(count):
    return [words(rng.randint(9, 20)).capitalize() + "." for _ in range(count)]


def seconds_to_sort(name, mail, limit=None):
    """Each piece of mail is any headers, a blank line and a body."""
    write_mbox(name, (f"From: w{at}@example.org\n{source}" for at, source in enumerate(mail)))
    start = time.monotonic()
    report = report_of(name, timeout=limit)
    assert report.startswith(f"Mailbox: {len(mail):,} message"), name
    return time.monotonic() - start


letter = " ".join(sentences(10))
limit = 10 + 8 * seconds_to_sort("plain", [f"\n{letter}"] * MESSAGES)

# Some sites choose each sentence from a few wordings, so that no two messages are the same.
wordings = [sentences(6) for _ in range(10)]
rotated = ["\n" + " ".join(map(rng.choice, wordings)) for _ in range(MESSAGES)]
seconds_to_sort("rotated", rotated, limit)

pool = sentences(40)
seconds_to_sort("shuffled", ["\n" + " ".join(rng.sample(pool, 8)) for _ in range(MESSAGES)], limit)

personal = [f"\n{words(100)}. Thank you for your time and help." for _ in range(MESSAGES)]
seconds_to_sort("personal", personal, limit)

run_on = words(400)
seconds_to_sort("run-on", [f"\n{run_on} {words(450)}" for _ in range(1000)], limit)

# Anyone can send mail, so one message mustn't stall a run by having very many of something.
parts = "".join(f"--b\n\nPart {number}.\n" for number in range(5000)) + "--b--"
for kind in "mixed", "alternative":
    seconds_to_sort(kind, [f"Content-Type: multipart/{kind}; boundary=b\n\n{parts}"], limit)

PIECES = [*"(\"'.,>\\@请。", "a ", "A. ", "a,\n", "> "]
runs = [f"\n{piece * 300_000}{' a' * 300_000}" for piece in PIECES]
for at, source in enumerate(runs):
    seconds_to_sort(f"run-{at}", [source], limit)

for at, piece in enumerate(["<a ", "</a ", "<!", '<a b="', '<a b="<a " ', "<style ", "a = "]):
    source = f"Content-Type: text/html\n\n<a {piece * 300_000}<p>Help."
    seconds_to_sort(f"html-{at}", [source], limit)

for at, piece in enumerate(["(", '\\"', "<a", "a", "a@", "=?a?q?"]):
    seconds_to_sort(f"name-{at}", [f" {piece * 300_000}\n\nHelp."], limit)

for at, piece in enumerate(["=?utf-8?q?a?=\n ", "=?a?q?", "=?a"]):
    seconds_to_sort(f"subject-{at}", [f"Subject: {piece * 100_000}.\n\nHelp."], limit)

for at, piece in enumerate([",", "a,", "a:", '"a",', "a@b,"]):
    seconds_to_sort(f"list-{at}", [f"Reply-To: {piece * 300_000}\n\nHelp."], limit)

votes = "Please vote yes. Please vote no. " * 500
mail = [f"\n{letter} {votes}"] * 3 + [f"\n{letter} {'Please vote no. ' * 100_000}"]
seconds_to_sort("spare-copies", mail, limit)
