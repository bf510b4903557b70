#!/usr/bin/env python3
"""Checks that 500 terms no more than double the time for 30,000 messages, and find the right ones.

An argument sets the number of messages.
"""
import os
import random
import re

from harness import argument, report_of, write_mbox

MESSAGES = argument(default=30_000)
rng = random.Random(1)
ALPHABET = "abcdefghilmnoprstu"
WORDS = sorted({"".join(rng.choices(ALPHABET, k=rng.randint(4, 12))) for _ in range(9000)})


def sentences(count):
    return " ".join(f"My {' '.join(rng.choices(WORDS, k=12))}." for _ in range(count))


# Many of the terms begin with the same word, and so does every sentence.
chosen = rng.sample(WORDS, 500)
whole, stems, after_my = set(chosen[:150]), tuple(chosen[150:300]), set(chosen[300:])
with open("terms", "w") as file:
    file.write("\n".join([*whole, *(f"{w}*" for w in stems), *(f"my {w}" for w in after_my)]))
matching = whole | {word for word in WORDS if word.startswith(stems)}

# A site sends a third of the mail from one address, which gives each entry many others to point to.
letters = [sentences(8) for _ in range(5)]
mail, expected = [], set()
for number in range(1, MESSAGES + 1):
    sender = "site" if number % 3 == 0 else f"w{number}"
    own = sentences(rng.randint(0, 4))
    mail.append(f"From: {sender}@example.org\n\n{rng.choice(letters)} {own}")
    if matching & set(re.findall(r"\w+", own)) or after_my & set(re.findall(r"My (\w+)", own)):
        expected.add(number)
write_mbox("inbox", mail)


def timed_report(*args):
    """Returns the report and the processor time, since other scripts run beside this one."""
    start = os.times()
    report = report_of(*args, "inbox")
    return report, os.times().children_user - start.children_user


# One run can take half as long again as the next, so the best of three counts on each side.
plain_seconds = seconds = float("inf")
for _ in range(3):
    plain_seconds = min(plain_seconds, timed_report()[1])
    report, taken = timed_report("--urgent", "terms")
    seconds = min(seconds, taken)
print(f"{plain_seconds:.1f} s without the terms, and {seconds:.1f} s with them")
assert seconds <= 2 * plain_seconds

entries = re.findall(r"^  Message (\d+), undated\n(  Urgent:)?", report, re.M)
assert {int(number) for number, label in entries if label} == expected
assert all(label for _, label in entries[: len(expected)])
