#!/usr/bin/env python3
"""Draws writers, gives each in a drawn form in From or first in a relay's Reply-To, and expects the
report to have exactly their address and their own name.

An argument sets the seed.
"""
import base64
import random
import re

from harness import argument, report_of, write_mbox

MESSAGES = 3000
RELAY = "noreply@civic.example"
rng = random.Random(argument(default=1))

# Ways to write an address, and the name that each gives it.
FORMS = [
    ("{}", ""),
    ("<{}>", ""),
    ('"{}"', ""),
    ('"<{}>"', ""),
    ('<"{}">', ""),
    ('"" <{}>', ""),
    ("Ann Lee <{}>", "Ann Lee"),
    ("Ann Lee {}", "Ann Lee"),
    ("Lee, Ann <{}>", "Lee, Ann"),
    ('"Lee, Ann; Jr."\n <{}>', "Lee, Ann; Jr."),
    ('"Ann Lee <{}>"', "Ann Lee"),
    ("{} (Lee, Ann)", "Lee, Ann"),
    ('"{}" (Ann Lee)', "Ann Lee"),
    ("=?utf-8?q?Pe=C3=B1a,_Ann?= <{}>", "Peña, Ann"),
    ('"ann@old.example, Ann" <{}>', "ann@old.example, Ann"),
    ("ann@old.example <{}>", "ann@old.example"),
    ("🙂 <{}>", "🙂"),
]


def draw_list(first):
    header = first
    for _ in range(rng.randint(0, 2)):
        separator = rng.choice([",", ", ", ",\n ", "; ", ", , "])
        header += separator + rng.choice(FORMS)[0].format("help@civic.example")
    encoded = f"=?utf-8?b?{base64.b64encode(' '.join(header.split()).encode()).decode()}?="
    return rng.choice([header, header, f"{header};", f", {header}", f"Writers: {header};", encoded])


def draw_headers(address):
    """Returns a message's headers, and the name that they give its writer."""
    form, name = rng.choice(FORMS)
    own = form.format(address)
    if rng.random() < 0.3:
        return f"From: {own}{rng.choice(['', ';', ','])}", name
    return f"From: Civic Voice <{RELAY}>\nReply-To: {draw_list(own)}", name or "Civic Voice"


mail = {number: draw_headers(f"w{number}@example.org") for number in range(1, MESSAGES + 1)}
write_mbox("inbox", (f"{headers}\n\nHelp." for headers, _ in mail.values()))

report = report_of("--relay", RELAY, "inbox")
entries = re.findall(r"^\d+\. (.*), no campaign\n  Message (\d+)", report, re.M)
for writer, number in entries:
    headers, name = mail[int(number)]
    assert writer == f"{name} <w{number}@example.org>".strip(), f"{headers}\ngave {writer}"
assert len(entries) == MESSAGES
