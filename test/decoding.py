#!/usr/bin/env python3
"""Draws messages, sends each in a drawn form, and expects the report to give back exactly what was
written: every message, under its own sender and number, with its sentences and attachments.
One that was damaged on the way has to be flagged.

An argument sets the seed.
"""
import base64
import html
import quopri
import random
import re
from dataclasses import dataclass, field, replace
from urllib.parse import quote

from harness import argument, report_of, write_maildir

MESSAGES = 3000
rng = random.Random(argument(default=1))

SENTENCES = [
    "I support the bill.",
    "I do not support the bill.",
    "I support the bill?",
    "I support the bill 😢.",
    "Help my son.",
    "Please Help my son.",
    "Our café on Peña Street owes £900.",
    "It costs €40 — too much.",
    "Помогите моему сыну.",
    "Fish & game say 3 < 5, <b> is bold and &amp; is not.",
    "We paid AT&T, so x=41 and =?utf-8?q?this?= stays.",
    # Wrapping can put any of these words first on a line, where an mbox begins its messages.
    "From the bottom of my heart, thank you.",
    "I heard From Ann that it closed.",
    "From Mon Jan 4 10:30 until now we had no heat.",
    "From about Mon Jan 4 10:30 we had no water.",
    "From Mon Jan 4 10:30 - 11:30 2027 we froze.",
    "From: a worried mother.",
    "Phone: 555-0100.",
    "This multipart bill closes our clinic.",
    "This MIME class is all that my son has.",
]

# A writer may put any of these before a sentence, in just one of a message's alternatives.
PREFIXES = ["3.", "-", ">", "$", "Not ", "Ask Sen. ", "Per H.R. ", "At 9 a.m. ", "It's 4 vs. "]

NOTICES = [
    "This is a multi-part message in MIME format.",
    "This is a multipart message in MIME format",
    "This message is in MIME format. Since your mail reader does not understand\n"
    "this format, some or all of this message may not be legible.",
]

CHARSETS = "us-ascii utf-8 utf-16 utf-7 iso-8859-1 iso-8859-15 windows-1252 koi8-r gb18030".split()

# Wrong labels that mail programs really give.
LABELS = {
    "utf-8": [None, "us-ascii", "ascii"],
    "windows-1252": [None, "iso-8859-1", "latin1"],
    "gb18030": ["gb2312"],
}

ENVELOPES = [
    "From ann@example.org Thu Jan  7 09:30:00 2027",
    "From 17@xxx Thu Jan 07 09:30:00 +0000 2027",
    "From - Thu Jan 7 09:30 EST 2027",
    "From MAILER-DAEMON Thu, 07 Jan 2027 09:30:00 -0500",
    "From nobody",
    "From ",
]

SENDERS = [
    "{}",
    "Ann Lee <{}>",
    "Lee, Ann <{}>",
    '"Lee, Ann"\n <{}>',
    "{} (Ann Lee)",
    "=?utf-8?q?Pe=C3=B1a=2C_Ann?= <{}>",
    '"ann@old.example" <{}>',
    '"Ann <ann@old.example>" <{}>',
    "{} (was <ann@old.example>)",
    "Ann Lee {}",
]

# A campaign site may paste any of these into a name, without quoting them.
NAME_PIECES = ["Ann", "Peña", " ", " ", "ann@old.example", "<3", *"@,;:.()[]\\\"'"]

FILE_NAMES = ["eviction notice.txt", "deportación.pdf", "José's lease; voilà", "Помогите.eml"]

BLOCKS = "address article blockquote center dd DIV dt footer h2 header li p section td".split()

# Ways to mark up a word that leave it as it reads.
MARKUP = [
    "{}",
    "<b>{}</b>",
    '<a href="https://example.org/?a=1&b=2" title="a > b">{}</a>',
    "<!-- Not <p>shown. -->{}",
    "<!--[if !mso]><!-->{}<!--<![endif]-->",
    "<![if !vml]>{}<![endif]><o:p></o:p>",
    "<style>p > b {{ color: red }}</style>{}",
    '<SCRIPT>if (a < b) write("<p>Not shown.")</SCRIPT>{}',
    "<style/>{}",
    "<!-->{}",
    "<!--->{}",
    "<!-- Not -- > shown. --!>{}",
    "<![unknown]>{}",
    '<img src="https://example.org/pixel.gif">{}',
    '<span style="text-decoration: none">{}</span>',
    """<a title="a <b" alt = 'it <i>"is"</i>'>{}</a title="<">""",
    '<!-- a <b <c="-->{}',
    "<style>a <b <c='</style>{}",
    '<script type="a<b">a <b <c="</SCRIPT >{}',
]

# A site may paste these into its HTML without escaping them. Each start looks like a tag's.
FALSE_STARTS = "<a <B <p <script <style <Peña </3 </p <?x <!x <![x <".split()
FALSE_RESTS = [
    " thousand dollars is all I have.",
    " isn't what I'd call a wage.",
    ' "raise" is all I ask.',
    " month = $900 or x=y.",
    ' limit="a > b" is wrong.',
    " <b <c.",
]

# Ways to strike out a word, to paste in a picture and to keep a text's line breaks.
STRIKES = [
    "<s>{}</s>",
    "<STRIKE><b>{}</b></STRIKE>",
    "<del>{}</del>",
    '<span style="color: red; text-decoration: line-through"><span></span>{}</span>',
]
PICTURES = ['<img alt src="data:image/png;base64,AAAA">', "<IMG SRC=DATA:,A>"]
PREFORMATTED = ["<pre>{}</pre>", '<div style="WHITE-SPACE: pre-wrap"><div></div>{}</div>']


@dataclass
class Part:
    source: bytes  # its headers and its body
    sentences: list = field(default_factory=list)
    attachments: list = field(default_factory=list)
    is_ordered: bool = True  # Which of two alternatives comes first is up to the program.
    is_damaged: bool = False
    subject: str = ""


def wrapped(sentences):
    text = ""
    for sentence in sentences:
        # A break after "Phone:" would make a greeting of it, as src/sentences.tests has it.
        text += re.sub("(?<!:) ", lambda _: rng.choice("     \n"), sentence)
        text += rng.choice([" ", "\n", "\n\n"])
    return text


def can_encode(text, charset):
    return text.encode(charset, "replace").decode(charset) == text


def draw_charset(text):
    charset = rng.choice([each for each in CHARSETS if can_encode(text, each)])
    return charset, rng.choice([charset, charset.upper(), *LABELS.get(charset, [])])


def encoded(kind, text):
    charset, label = draw_charset(text)
    if label:
        kind += f';\n charset="{label}"'
    name, encode = "base64", base64.encodebytes
    if charset != "utf-16":
        name, encode = rng.choice(
            [("BASE64 ", encode), ("quoted-printable", quopri.encodestring), ("8bit", bytes)]
        )
    headers = f"Content-Type: {kind}\nContent-Transfer-Encoding: {name}\n\n"
    return headers.encode() + encode(text.encode(charset))


def plain(sentences):
    return Part(encoded("text/plain", wrapped(sentences)), sentences)


def signed_like_a_header():
    """Returns a sentence that begins like an envelope, wrapped anywhere, above a "From:" line."""
    sentence = rng.choice([each for each in SENTENCES if each.startswith("From ")])
    words, signature = sentence.split(), "From: a worried mother."
    at = rng.randrange(1, len(words))
    text = f"{' '.join(words[:at])}\n{' '.join(words[at:])}\n{signature}\n"
    return Part(encoded("text/plain", text), [sentence, signature])


def flowed(sentences):
    """Breaks lines anywhere, even inside a word, as RFC 3676 allows."""
    marks, text = rng.choice(["", "> ", ">> "]), ""
    for sentence in sentences:
        lines = re.findall(f".{{1,{rng.randint(5, 30)}}}", sentence)
        stuffed = [(marks or " " * line.startswith((" ", ">", "From "))) + line for line in lines]
        text += " \n".join(stuffed) + "\n"
    if marks and re.fullmatch(r"> [\d$].*\n", text):  # On one line, this is the writer's sign.
        text += ">\n"
    return Part(encoded("text/plain; format=flowed; DelSp=Yes", text), sentences)


def marked_up(sentences):
    text = ""
    for sentence in sentences:
        escaped = html.escape(sentence)
        if rng.random() < 0.5:
            escaped = escaped.encode("ascii", "xmlcharrefreplace").decode()
        body = ""
        for word in escaped.split():
            gaps = [" ", "\n", "\n\n", "&nbsp;"] + ["<br>", "<br/>\n"] * (not word.endswith(":"))
            body += rng.choice(MARKUP).format(word) + (gap := rng.choice(gaps))
        tag = rng.choice(BLOCKS)
        text += f"<{tag}>{body.removesuffix(gap)}" + rng.choice([f"</{tag}>", ""])
    return Part(encoded("text/html", text), sentences)


def edited_by_hand(sentences):
    """Returns HTML whose markup says something that its words don't."""
    text, shown, attachments = "", [], []
    for sentence in sentences:
        words = sentence.split()
        at = rng.randrange(len(words))
        marked = [html.escape(word) for word in words]
        match rng.randrange(3):
            case 0:
                marked[at] = rng.choice(STRIKES).format(marked[at])
                words[at] = f"[struck out: {words[at]}]"
            case 1:
                marked[at] += rng.choice(PICTURES)
                attachments.append("a picture in the text")
            case 2:
                shown.append(f"Point {len(shown)}")
                marked = [rng.choice(PREFORMATTED).format(f"{shown[-1]}\n\n{' '.join(marked)}")]
        text += f"<p>{' '.join(marked)}</p>"
        shown.append(" ".join(words))
    return Part(encoded("text/html", text), shown, attachments)


def pasted_unescaped():
    """Returns HTML in which a writer's "<" is never closed, and any markup may come next."""
    text, shown = "", []
    for start in rng.sample(FALSE_STARTS, rng.randint(1, 3)):
        typed = start + rng.choice(FALSE_RESTS)
        before = rng.choice(["", "Only "])
        text += f"<p>{rng.choice(MARKUP).format(before)}{typed}{rng.choice(MARKUP).format('')}</p>"
        shown.append(before + typed)
    return Part(encoded("text/html", text), shown)


def text_part(sentences):
    return rng.choice([plain, flowed, marked_up])(sentences)


def draw_sentences():
    return rng.sample(SENTENCES, rng.randint(0, 5))


def multipart(kind, parts):
    boundary = f"=_{rng.getrandbits(64)}"
    above, below = (rng.choice([[], [], [rng.choice(SENTENCES)]]) for _ in range(2))
    notice = rng.choice(["", rng.choice(NOTICES) + rng.choice(["\n", "\n\n"])])
    source = f'Content-Type: multipart/{kind}; boundary="{boundary}"\n\n'.encode()
    source += (notice + wrapped(above)).encode()
    for part in parts:
        source += f"\n--{boundary}\n".encode() + part.source
    source += f"\n--{boundary}--\n{wrapped(below)}".encode()

    sentences = above + [sentence for part in parts for sentence in part.sentences] + below
    attachments = [name for part in parts for name in part.attachments]
    is_ordered = kind != "alternative" and all(part.is_ordered for part in parts)
    return Part(source, sentences, attachments, is_ordered)


def alternatives():
    sentences = draw_sentences()
    edited = list(sentences)
    at = rng.randint(0, len(edited))
    edited[at : at + rng.randint(0, 1)] = rng.sample(SENTENCES, rng.randint(0, 1))
    if rng.random() < 0.3:
        first = "5 percent is enough."
        sentences, edited = [first, *sentences], [rng.choice(PREFIXES) + first, *sentences]
    versions = [text_part(sentences), text_part(distinct(edited))]
    return multipart("alternative", rng.sample(versions, 2))


def wrapped_before_amount(sign, amount):
    """Returns a part with a line that begins with the writer's sign, if any, and the amount."""
    in_flowed = "text/plain; format=flowed; delsp=yes"
    indent = rng.choice(["", " "])
    forms = [
        ("text/plain", f"Keep it at\n{indent}{sign}{amount}.\n"),
        ("text/html", f"Keep it at<br>{indent}{html.escape(sign)}{amount}."),
        (in_flowed, f"Keep it at  \n{indent}{sign}{amount}.\n"),
    ]
    if not sign:
        forms += [
            ("text/plain", f"> Keep it at\n> {amount}.\n"),
            (in_flowed, f"> Keep it at  \n> {amount}.\n"),
            (in_flowed, f"Keep it at\n> {amount[0]} \n> {amount[1:]}.\n"),
        ]
    return Part(encoded(*rng.choice(forms)), [f"Keep it at {sign}{amount}."])


def with_or_without_sign():
    amount = rng.choice(["30%", "$5"])
    versions = [wrapped_before_amount(rng.choice(["", "> "]), amount) for _ in range(2)]
    return rng.choice([versions[0], multipart("alternative", versions)])


def forwarded(part):
    subject = rng.sample(SENTENCES, rng.randint(0, 1))
    headers = "Content-Type: message/rfc822\n\nFrom: other@example.org\n"
    for text in subject:
        headers += f"Subject: {encoded_word(text)}\n"
    return replace(part, source=headers.encode() + part.source, sentences=subject + part.sentences)


def attachment():
    kind = rng.choice(["application/pdf", "image/png", "text/rtf", "message/delivery-status"])
    name = rng.choice(["", "plea.doc"])
    parameter = f"; name={name}" if name else ""
    source = f"Content-Type: {kind}{parameter}\n\nStatus: Not read.\n"
    return Part(source.encode(), attachments=[name or kind])


def name_parameter(key, name):
    """Returns one of the ways that mail programs write a file's name."""
    charset, label = draw_charset(name)
    escaped = [quote(bytes([byte])) for byte in name.encode(charset)]
    at = rng.randrange(len(escaped))
    start, end = f"{label or ''}''{''.join(escaped[:at])}", "".join(escaped[at:])
    gap = rng.choice([" ", "\n ", "\n\t", "\n    "])
    return rng.choice([
        f'{key}="{name}"'.replace(" ", gap),
        f'{key}="{encoded_words(name)}"'.replace("\n ", gap),
        f"{key}*={start}{end}",
        f"{key}*0*={start};{gap}{key}*1*={end}",
        f'{key}*0="{name[:3]}";{gap}{key}*1="{name[3:]}"',
    ])


def named():
    """Returns an attachment that has a name, and whose text may be read too."""
    sentences, name = draw_sentences(), rng.choice(FILE_NAMES)
    part = rng.choice([
        text_part(sentences),
        forwarded(rng.choice([text_part(sentences), attachment()])),
        Part(b"Content-Type: application/pdf\n\nNot read.\n"),
    ])
    kind, rest = re.split(rb"\n(?! )", part.source, maxsplit=1)
    naming = rng.choice([
        f";\n {name_parameter('name', name)}",
        f"\nContent-Disposition: attachment;\n {name_parameter('filename', name)}",
        f"; name=old\ncontent-disposition: inline; {name_parameter('FileName', name)}",
    ])
    source = kind + f"{naming}\n".encode() + rest
    return replace(part, source=source, attachments=[name, *part.attachments])


def draw_part(depth):
    match rng.randrange(11) if depth > 0 else None:
        case 0:
            return alternatives()
        case 1:
            parts = [draw_part(depth - 1) for _ in range(rng.randint(1, 3))]
            return multipart(rng.choice(["mixed", "related"]), parts)
        case 2:
            return forwarded(draw_part(depth - 1))
        case 3:
            return attachment()
        case 4:
            return edited_by_hand(draw_sentences())
        case 5:
            return with_or_without_sign()
        case 6:
            return pasted_unescaped()
        case 7:
            return signed_like_a_header()
        case 8:
            return named()
    return text_part(draw_sentences())


def distinct(sentences):
    return list(dict.fromkeys(sentences))


def damaged():
    """Returns a part that can't be read in full, alone or inside a sound one."""
    whole = multipart("mixed", [plain(draw_sentences()), draw_part(depth=1)]).source
    body_start, last_boundary = whole.index(b"\n\n") + 2, whole.rindex(b"\n--=_")
    in_base64 = b"Content-Transfer-Encoding: base64\n\n"
    source = rng.choice([
        whole[: rng.randint(body_start, last_boundary)],
        whole[: rng.randint(body_start, last_boundary)],
        whole.replace(b'boundary="', b'boundary="wrong', 1),
        b"not a header\n" + whole,
        in_base64 + base64.encodebytes(b"Vote no.") + base64.encodebytes(b"Help my son."),
        in_base64 + base64.b64encode(b"Help my son.")[: -rng.randint(1, 3)],
        b"Content-Type: text/plain; charset=utf-8\n\nOur caf\xe9 closed.",
        b"Content-Type: text/plain; charset=martian\n\nHelp my son.",
        b"Content-Transfer-Encoding: x-gzip64\n\nH4sIAAAA",
        b"Content-Type: message/global\nContent-Transfer-Encoding: quoted-printable\n\n\ncaf=C3=A9",
    ])
    part = Part(source)
    outer = rng.choice([part, forwarded(part), multipart("mixed", [draw_part(depth=1), part])])
    return replace(outer, is_damaged=True)


def encoded_word(text):
    return f"=?utf-8?b?{base64.b64encode(text.encode()).decode()}?="


def draw_sender(address):
    name = "".join(rng.choices(NAME_PIECES, k=rng.randint(1, 5)))
    return rng.choice([
        rng.choice(SENDERS).format(address),
        rng.choice(SENDERS).format(address),
        f"{name} <{address}>",
        f"{encoded_word(name)} <{address}>",
        encoded_word(f"{name} <{address}>"),
    ])


def encoded_words(text):
    """Cuts the text into encoded words anywhere, even inside a character."""
    charset, label = draw_charset(text)
    data, words = text.encode(charset), []
    while data:
        size = rng.randint(1, 30)
        piece, data = data[:size], data[size:]
        in_q = "".join(f"={byte:02X}" for byte in piece).replace("=20", "_")
        words.append(rng.choice([f"B?{base64.b64encode(piece).decode()}", f"q?{in_q}"]))
    return "\n ".join(f"=?{label or charset}?{word}?=" for word in words)


def with_subject(part):
    if rng.random() < 0.05:
        word = rng.choice(["utf-8?q?caf=E9", "martian?q?=E9", "utf-8?b?SGVscA==bXk=", "utf-8?b?S"])
        source = f"Subject: =?{word}?=\n".encode() + part.source
        return replace(part, source=source, is_damaged=True)
    subject = rng.choice(SENTENCES)
    source = f"Subject: {encoded_words(subject)}\n".encode() + part.source
    return replace(part, source=source, subject=subject)


def draw_message(number):
    part = damaged() if rng.random() < 0.1 else draw_part(depth=3)
    part = rng.choice([part, with_subject(part)])
    sender = draw_sender(f"{rng.choice('wW')}{number}@Example.org")
    route = rng.choice(["", "Received: by relay\n\tfor senator\n"])
    part.source = f"{route}{rng.choice(['From', 'FROM'])}: {sender}\n".encode() + part.source
    return part


def write_odd_mbox(path, mail, is_escaped, line_end):
    """Unlike the harness's mbox, this has every kind of envelope and gap between messages."""
    with open(path, "wb") as file:
        for message in mail:
            source = message.source
            if is_escaped:
                source = source.replace(b"\nFrom ", b"\n>From ")
            whole = rng.choice(ENVELOPES).encode() + b"\n" + source + rng.choice([b"\n", b"\n\n"])
            file.write(whole.replace(b"\n", line_end))


def draw_maildir_name(at):
    return rng.choice([f"new/{at:05}", f"cur/{at:05}:2,S"])


def check(path, mail):
    # With no campaigns, every message is printed in full.
    report = report_of("--min-senders", str(len(mail) + 1), path)
    entries = {}
    for block in report.split("\n\n"):
        for number in re.findall(r"^  Message (\d+)", block, re.M):
            entries[int(number)] = block.partition(". ")[2].splitlines()

    for number, message in enumerate(mail, 1):
        heading, _, *lines = entries[number]
        expected = [f"  Subject:  {message.subject}"] if message.subject else []
        expected += [f"  Wrote:    {sentence}" for sentence in distinct(message.sentences)]
        expected += [f"  Attached: {name} (open the original)" for name in message.attachments]
        problem = f"{path}: {message.source}\ngave {entries[number]}\nnot {expected}"
        assert heading.endswith(f"<w{number}@example.org>, no campaign"), problem
        if message.is_damaged:
            assert any(line.startswith("  Damaged:") for line in lines), f"{problem} or a flag"
            continue
        order = list if message.is_ordered else sorted
        assert order(lines) == order(expected), problem
    assert len(entries) == len(mail)


mail = [draw_message(number) for number in range(1, MESSAGES + 1)]
write_maildir("maildir", ((draw_maildir_name(at), each.source) for at, each in enumerate(mail)))
check("maildir", mail)
for is_escaped in True, False:
    for line_end in b"\n", b"\r\n":
        path = f"{'escaped' if is_escaped else 'unescaped'}-{line_end.hex()}.mbox"
        write_odd_mbox(path, mail, is_escaped, line_end)
        check(path, mail)
