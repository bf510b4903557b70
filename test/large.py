#!/usr/bin/env python3
"""Sorts a made-up mailbox whose campaigns and personal sentences are known. It then sorts the
same mail under a banner that's longer than any of its letters, and is named by --ignore, and
again with most of it sent by sites that --relay names.

An argument sets the number of messages.
"""
import html
import itertools
import random
import re
import textwrap
from collections import defaultdict

from harness import argument, report_of, write_mbox

MESSAGES = argument(default=10_000)
CAMPAIGNS = 25
FOOTER = "This message was sent through Civic Voice on behalf of a voter in your state."

rng = random.Random(1)
WORDS = ["".join(rng.choices("abcdefghilmnoprstu", k=rng.randint(4, 8))) for _ in range(5000)]
ZIPF = list(itertools.accumulate(1 / rank for rank in range(1, len(WORDS) + 1)))


def sentences(fewest, most):
    return [
        " ".join(rng.choices(WORDS, cum_weights=ZIPF, k=rng.randint(9, 20))).capitalize() + "."
        for _ in range(rng.randint(fewest, most))
    ]


def personalize(letter):
    text = list(letter)
    at = rng.randrange(len(text))
    edit = rng.random()
    if edit < 0.1:
        text[at] = text[at].replace(" ", " not ", 1)
    elif edit < 0.15:
        del text[at]
    if rng.random() < 0.2:
        text[at:at] = sentences(1, 20)
    return text


def draw_source(sender, text):
    paragraphs = ["Dear Senator,", " ".join(text), f"Sincerely,\nWriter {sender}", FOOTER]
    if rng.random() < 0.2:
        kind = "html"
        body = "".join("<p>" + html.escape(each).replace("\n", "<br>") for each in paragraphs)
    else:
        kind = "plain"
        paragraphs[1] = textwrap.fill(paragraphs[1], rng.randint(50, 90))
        body = "\n\n".join(paragraphs)
    return f"From: Writer {sender} <w{sender}@example.org>\nContent-Type: text/{kind}\n\n{body}"


letters = [tuple(sentences(6, 16)) for _ in range(CAMPAIGNS)]
mail, senders_of, personal = [], defaultdict(list), {}
for number in range(1, MESSAGES + 1):
    sender = rng.randrange(MESSAGES)
    if rng.random() < 0.1:
        letter, text = (), sentences(1, 20)
    else:
        [letter] = rng.choices(letters, cum_weights=ZIPF[:CAMPAIGNS])
        text = personalize(letter)
        senders_of[letter].append(sender)
    personal[number] = set(text) - set(letter)
    mail.append(draw_source(sender, text))


def check(args, banner):
    report = report_of(*args)

    campaigns, queued = [], defaultdict(set)
    for block in report.split("\n\n"):
        if heading := re.match(r"CAMPAIGN \d+: (\S+) messages from (\S+) senders", block):
            counts = [int(count.replace(",", "")) for count in heading.groups()]
            campaigns.append((re.findall(r"^  \| (.*)", block, re.M), counts))
        for number in re.findall(r"^  Message (\d+)", block, re.M):
            queued[int(number)] = set(re.findall(r"^  (?:Added|Changed|Wrote): +(.*)", block, re.M))

    expected = [
        (
            [*banner, "Dear Senator,", *letter, "Sincerely,", FOOTER],
            [len(senders), len(set(senders))],
        )
        for letter, senders in senders_of.items()
    ]
    assert sorted(campaigns) == sorted(expected), [c for c in campaigns if c not in expected]
    for number, own in personal.items():
        assert own <= queued[number], f"message {number} lost {own - queued[number]}"
    return report


write_mbox("inbox", mail)
check(["inbox"], [])

banner = sentences(30, 30)
with open("banner", "w") as file:
    file.write(textwrap.fill(" ".join(banner)))
below_banner = " ".join(banner) + r"\n\n\g<0>"
write_mbox("stamped", (re.sub(r"(?:<p>)?Dear Senator,", below_banner, source) for source in mail))
check(["--ignore", "banner", "stamped"], banner)

sites = [f"site{number}@relay.example" for number in range(100)]


def relay(header):
    if rng.random() < 0.25:
        return header[0]
    return f"From: Civic Voice <{rng.choice(sites)}>\nReply-To: "


write_mbox("relayed", (re.sub(r"^From: ", relay, source) for source in mail))
report = check([*(f"--relay={site}" for site in sites), "relayed"], [])
splits = re.findall(r"from (\d+) senders\n  Senders:(.*)", report.replace(",", ""))
assert len(splits) == CAMPAIGNS
for total, split in splits:
    assert sum(map(int, re.findall(r" (\d+) ", split))) == int(total), split
