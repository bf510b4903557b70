"""Reads a header's text, and decodes its encoded words."""
import base64
import quopri
import re
from itertools import groupby

from charsets import decode_text, guess_text, without_surrogates
from stet import Unread

# RFC 2047's form for a header's text, such as "=?utf-8?q?caf=C3=A9?=", and several in a row.
ENCODED_WORD = re.compile(r"=\?([^?\s*]+)(?:\*[^?\s]*)?\?([bBqQ])\?([^?]*)\?=")
ENCODED_RUN = re.compile(rf"{ENCODED_WORD.pattern}(?: ?{ENCODED_WORD.pattern})*")

MALFORMED = Unread.damage("a part of it is malformed")


def raw_header(message, wanted):
    value = next((value for name, value in message.raw_items() if name.lower() == wanted), "")
    return " ".join(guess_text(value.encode("utf-8", "surrogateescape")).split())


def decode_header(value, unread):
    """Decodes a header as a body would be. The email module hides what it couldn't decode."""
    def decode_run(run):
        # A character may be split between two words.
        by_charset = groupby(ENCODED_WORD.findall(run[0]), lambda word: word[0].lower())
        try:
            return "".join(
                decode_text(b"".join(word_bytes(*word[1:]) for word in words), charset, unread)
                for charset, words in by_charset
            )
        except ValueError:
            unread.append(MALFORMED)
            return run[0]

    return without_surrogates(ENCODED_RUN.sub(decode_run, value))


def decode_unflagged(value):
    """Decodes a sender, a date or an attachment's name, and flags no damage.

    A malformed word stays as it was written, and a wrong character set is guessed. So an urgent
    term can miss such an attachment's name, though the attachment still queues its message.
    """
    return decode_header(value, unread=[])


def word_bytes(encoding, text):
    if encoding in "qQ":
        return quopri.decodestring(text.encode(), header=True)
    digits = text.replace(" ", "").rstrip("=")
    return base64.b64decode(digits + "=" * (-len(digits) % 4), validate=True)
