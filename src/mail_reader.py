"""The Python side of mail_reader.stet."""
import email
import email.headerregistry
import email.utils
import mailbox
import os
import re
from contextlib import closing

from stet import Mail, Unread, Unreadable

# The line that begins a message in an mbox, such as "From ann@example.org Thu Jan  7 09:30:00 2027".
ENVELOPE = re.compile(rb"From .*[A-Z][a-z]{2} [A-Z][a-z]{2} +\d+ +\d+:\d\d")
HEADERS_WITH_SENDER = re.compile(rb"(?:[!-9;-~]+:.*\n(?:[ \t].*\n)*)*?From:", re.IGNORECASE)

as_free_text = email.headerregistry.HeaderRegistry()["subject"]


def read(path):
    try:
        sources = maildir_sources(path) if os.path.isdir(path) else mbox_sources(path)
        return [decode_mail(source) for source in sources]
    except OSError as error:
        raise Unreadable((error.strerror or str(error)).lower())


def maildir_sources(path):
    if not all(os.path.isdir(os.path.join(path, name)) for name in ("cur", "new")):
        raise Unreadable("it's a folder, but not a Maildir with cur and new")
    box = mailbox.Maildir(path, create=False)
    for key in sorted(box.keys()):
        try:
            yield box.get_bytes(key)
        except KeyError:
            raise Unreadable("a message was removed meanwhile, so try again")


def mbox_sources(path):
    """Yields each message's bytes.

    The mailbox module starts a message at every line that begins with "From ", and drops that
    line. Some programs don't escape "From the bottom of my heart", so such pieces are joined again.
    """
    with open(path, "rb") as file:
        first_line = next((line for line in file if line.strip()), None)
    if first_line is not None and not first_line.startswith(b"From "):
        raise Unreadable("it isn't an mbox file")

    pieces = []
    with closing(mailbox.mbox(path, create=False)) as box:
        for key in box.keys():
            piece = box.get_bytes(key, from_=True)
            from_line, _, rest = piece.partition(b"\n")
            if pieces and (ENVELOPE.match(from_line) or HEADERS_WITH_SENDER.match(rest)):
                yield b"\n".join(pieces)
                pieces = []
            pieces.append(piece if pieces else rest)
    if pieces:
        yield b"\n".join(pieces)


def decode_mail(source):
    message = email.message_from_bytes(source)
    name, address = sender_of(message)
    unread = []
    texts = texts_of(message, unread)
    date, subject = (decode_header(raw_header(message, key)) for key in ("date", "subject"))
    return Mail(address, name, date, subject, texts, unread)


def raw_header(message, wanted):
    value = next((value for name, value in message.raw_items() if name.lower() == wanted), "")
    return " ".join(guess_text(value.encode("utf-8", "surrogateescape")).split())


def decode_header(value):
    return str(as_free_text("subject", value)) if "=?" in value else value


def sender_of(message):
    """Returns the name and the address in From. The address is empty if there's none."""
    value = raw_header(message, "from")
    # getaddresses takes the unquoted name in "Lee, Ann <ann@example.org>" for one more address.
    for name, address in email.utils.getaddresses([value]):
        if "@" in address:
            return decode_header(name), address
    return decode_header(value), ""


def texts_of(part, unread):
    """Returns the texts in a part, and adds to `unread` whatever else it holds."""
    if part.is_multipart():
        return [text for child in part.get_payload() for text in texts_of(child, unread)]
    if part.get_content_type() != "text/plain":
        unread.append(Unread.attachment(decode_header(part.get_filename() or part.get_content_type())))
        return []
    return [decode_body(part, unread)]


def decode_body(part, unread):
    body = part.get_payload(decode=True)
    charset = part.get_content_charset()
    # Mail with these labels is often really UTF-8 or Windows-1252.
    if charset in (None, "us-ascii", "iso-8859-1"):
        return guess_text(body)
    try:
        return body.decode(charset)
    except (LookupError, ValueError):
        unread.append(Unread.damage("its character set had to be guessed"))
        return guess_text(body)


def guess_text(data):
    try:
        return data.decode("utf-8")
    except UnicodeError:
        return data.decode("windows-1252", "replace")
