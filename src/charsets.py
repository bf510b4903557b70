"""Turns bytes into text, even if their character set is missing or wrongly declared."""
import codecs

from stet import Unread

# The character sets that mail programs mean when they declare these.
MEANT = {
    "gb2312": "gb18030",
    "iso-8859-8-i": "iso-8859-8",
    "ks_c_5601-1987": "cp949",
    "windows-874": "cp874",
}


def decode_text(data, declared, unread):
    try:
        charset = codecs.lookup(MEANT.get(declared, declared)).name
        # Mail that declares these is often really UTF-8 or Windows-1252.
        if charset in ("ascii", "iso8859-1"):
            return guess_text(data)
        return data.decode(charset)
    except (LookupError, ValueError):
        unread.append(Unread.damage("its character set had to be guessed"))

    # Text that was cut inside its last character, or has a stray byte, is still mostly UTF-8.
    text = data.decode("utf-8", "replace")
    is_mostly_utf8 = 2 * text.count("\ufffd") < sum(not char.isascii() for char in text)
    return text if is_mostly_utf8 else guess_text(data)


def guess_text(data):
    try:
        return data.decode("utf-8")
    except UnicodeError:
        return data.decode("windows-1252", "replace")


def without_surrogates(text):
    """Some codecs, such as UTF-7, can give half of a surrogate pair, which Stet's Text refuses."""
    return text.encode("utf-8", "replace").decode("utf-8")
