"""Walks a message's MIME parts, to read their text and name their attachments."""
import email.message
import email.policy
import re
import zlib

from alternatives import distinct_versions
from charsets import decode_text, guess_text, without_surrogates
from headers import MALFORMED, decode_header, decode_unflagged, raw_header
from html_text import read_html
from quote_marks import with_signs_settled
from stet import Unread

FORWARDED = ("message/rfc822", "message/global")
READABLE = ("text/plain", "text/html", *FORWARDED)

UNENCODED = ("", "7bit", "8bit", "binary")

# The sentences that mail programs put above a message's parts.
NOTICES = [
    "This is a (multi-?part|cryptographically signed) message in MIME format",
    "This (message is|is a message) in MIME format",
    "This is a MIME(-| )(formatted|encapsulated|encoded) message",
    r"This is an OpenPGP/MIME signed message \(RFC \d+ and \d+\)",
    "Since your mail reader does not understand this format, some or all of this message may not be"
    " legible",
    "The first part should be readable text, while the remaining parts are likely unreadable"
    " without MIME-aware tools",
    "If you see this text it means that your E-mail software does not support MIME-formatted"
    " messages",
]
ANY_NOTICE = "|".join(NOTICES).replace(" ", r"\s+")
MIME_NOTICE = re.compile(rf"\A(\s*({ANY_NOTICE})(\.|\s*$))+\s*", re.IGNORECASE | re.MULTILINE)


def texts_of(part, unread):
    """Returns the texts in a part, and adds its attachments and any damage to `unread`."""
    kind, name = part.get_content_type(), file_name(part, unread)
    is_readable = kind in READABLE or kind.startswith("multipart/")
    if name or not is_readable:
        contents = file_contents(part) if is_readable else part.get_payload(decode=True) or b""
        unread.append(Unread.attachment(name or decode_unflagged(kind), zlib.crc32(contents)))

    texts = contents_of(part, kind, unread) if is_readable else []
    if part.defects:  # Decoding the contents can add to these.
        unread.append(MALFORMED)
    return texts


def contents_of(part, kind, unread):
    if kind in FORWARDED:
        [inner] = part.get_payload()
        check_encoding(part, UNENCODED, unread)
        subject = decode_header(raw_header(inner, "subject"), unread)
        return ([subject] if subject else []) + texts_of(inner, unread)

    if kind.startswith("multipart/") and part.is_multipart():
        children = [texts_of(child, unread) for child in part.get_payload()]
        if kind == "multipart/alternative":
            children = distinct_versions(children)
        inside = [text for texts in children for text in texts]
        above = MIME_NOTICE.sub("", part.preamble or "")
        return loose_texts(above) + inside + loose_texts(part.epilogue or "")

    # A multipart only gets here if its boundary is missing, and then it's read as it stands.
    text = decode_body(part, unread)
    if kind == "text/html":
        text, pictures = read_html(text)
        for picture in pictures:
            unread.append(Unread.attachment("a picture in the text", zlib.crc32(picture.encode())))
        return [text]
    if str(part.get_param("delsp")).lower() == "yes":
        # RFC 3676 lets such a break fall inside a word. The next line may begin with quote marks,
        # and then with a space that isn't the writer's.
        return [re.sub(r" \r?\n>* ?", "", with_signs_settled(text))]
    return [text]


def loose_texts(text):
    """Returns what's above a message's first part or below its last, unless that's blank."""
    return [guess_text(text.encode("utf-8", "surrogateescape"))] if text.strip() else []


def decode_body(part, unread):
    # The email module leaves a body encoded if the encoding's name has a space after it.
    if "content-transfer-encoding" in part:
        part.replace_header("content-transfer-encoding", encoding_of(part))
    check_encoding(part, (*UNENCODED, "base64", "quoted-printable"), unread)
    body = part.get_payload(decode=True)
    return without_surrogates(decode_text(body, part.get_content_charset("us-ascii"), unread))


def encoding_of(part):
    return raw_header(part, "content-transfer-encoding").lower()


def check_encoding(part, expected, unread):
    if encoding_of(part) not in expected:
        unread.append(Unread.damage("its encoding is unusual"))


class Unfolding(email.policy.Compat32):
    """Gives a header on one line, and keeps the bytes that the usual policy would replace."""

    def header_fetch_parse(self, name, value):
        return " ".join(value.split())


def file_name(part, unread):
    """Returns the part's name, which is empty if it has none."""
    headers = email.message.Message(Unfolding())
    for header, value in part.raw_items():
        if "name" in value.lower():
            headers.set_raw(header, value)
    if not headers:  # This is the usual case, and far quicker to test.
        return ""

    try:
        name = headers.get_param("filename", header="content-disposition")
        name = name or headers.get_param("name", "")
        charset, _, text = name if isinstance(name, tuple) else ("", "", name)
        # The email module gives a %XX escape as the Latin-1 character with that number, and a raw
        # byte as a surrogate. This turns both back into bytes, to decode by the name's own charset.
        data = text.encode("latin-1", "surrogateescape")
        decoded = decode_text(data, (charset or "us-ascii").lower(), unread=[])
        return decode_unflagged(decoded.strip())
    except Exception:  # The part's text may still be readable.
        unread.append(MALFORMED)
        return ""


def file_contents(part):
    """Returns bytes that tell one file from another. An attached email has only parts."""
    if not part.is_multipart():
        return part.get_payload(decode=True)
    return b"".join(
        ascii(list(inner.raw_items())).encode() + file_contents(inner)
        for inner in part.get_payload()
    )
