#!/usr/bin/env python3
"""Draws a campaign in which some writers make a plea, in any form, and the rest only add what's
routine. Every plea has to be queued above all of the rest.

An argument sets the seed.
"""
import base64
import random
import re
import string

from harness import argument, report_of, write_mbox

MESSAGES = 600
rng = random.Random(argument(default=1))

LETTER = """I urge you to support the Wetlands Protection Act. Marshes shield our towns from floods.
They also filter the water that children drink. Please vote for the bill when it comes up."""

SIGNATURES = ["{}", "{}\n12 Elm Road\nTroy, NY 12180", "{}\n\n1200 5th Ave. Apt 4\n\n555-0100"]

# Each is made the writer's own by the name that's put in it.
PLEAS = [
    "My son {} is dying and we need your help.",
    "Landlord {} sent an eviction notice today.",
    "I owe 900 dollars to {} and will lose the house",
    "El doctor {} ya no atiende a mi hijo.",
]


def draw_name():
    return "".join(rng.choices(string.ascii_lowercase, k=8)).capitalize()


def file_part(name, contents):
    """The page and the email are read, but have no text, so only their names can bring them up."""
    return rng.choice([
        f"Content-Type: application/octet-stream; name={name}\n\n{contents}",
        f'Content-Type: text/html; name={name}\n\n<object title="{contents}"></object>',
        f"Content-Type: message/rfc822; name={name}\n\nComments: {contents}\n\n",
    ])


def picture_part(contents):
    data = base64.b64encode(contents.encode()).decode()
    return f'Content-Type: text/html\n\n<img src="data:image/png;base64,{data}">'


def draw_message(number, has_plea):
    name = f"{draw_name()} {draw_name()}"
    paragraphs = [LETTER, rng.choice(SIGNATURES).format(name)]
    paragraphs += rng.sample(["Thanks.", "Sent from my iPhone"], rng.randint(0, 1))
    parts = rng.sample([file_part("image.png", "logo"), picture_part("logo")], rng.randint(0, 1))
    if has_plea:
        plea = rng.choice(PLEAS).format(draw_name())
        if rng.random() < 0.5:
            parts.append(rng.choice([file_part("image.png", plea), picture_part(plea)]))
        else:
            in_case = rng.choice([str, str.lower, str.upper, str.title])
            paragraphs.insert(rng.randint(0, len(paragraphs)), in_case(plea))

    body = "".join(f"--b\n{part}\n" for part in ["\n" + "\n\n".join(paragraphs), *parts])
    return (
        f"From: {name} <w{number}@example.org>\n"
        f"Content-Type: multipart/mixed; boundary=b\n\n{body}--b--"
    )


pleas = set(rng.sample(range(1, MESSAGES + 1), MESSAGES // 10))
write_mbox("inbox", (draw_message(number, number in pleas) for number in range(1, MESSAGES + 1)))

report = report_of("inbox")
order = [int(number) for number in re.findall(r"^  Message (\d+)", report, re.M)]
buried = pleas - set(order[: len(pleas)])
assert not buried, f"{len(buried)} of {len(pleas)} pleas are below routine mail: {sorted(buried)}"
