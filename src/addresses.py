"""Finds the writer's name and address in From and in Reply-To.

Sites paste in whatever name the writer typed, which email.utils can take for the address.
"""
import re

from headers import ENCODED_WORD, decode_unflagged, raw_header

# Text that's in quotes, in parentheses or encoded, and so is a part of the writer's name.
QUOTED = re.compile(r'(?<!\\)"(?:[^"\\]|\\.)*"|\([^()]*\)|' + ENCODED_WORD.pattern)
ADDRESS = r'((?:"[^"<>]*"|[^ <>(),;:"@]+)@[^ <>(),;:"@]+)'
BRACKETED_ADDRESS = re.compile(rf"< ?{ADDRESS} ?>")
BARE_ADDRESS = re.compile(rf'(?<![^ <>(),;:"]){ADDRESS}')
HEADER_MARKS = " \"'<>,;:."  # These alone beside an address aren't a name.

# A list of addresses may begin with a group's name, as in "Writers: a@b.org, c@d.org;".
GROUP_NAME = re.compile(r"(?:[^:@<,;]*:(?=.*;))?")
LIST_ITEM = re.compile(r"[^,;]+")


def sender_of(message):
    """Returns From's name and address."""
    return name_and_address(raw_header(message, "from"))


def reply_to_of(message):
    """Returns the first name and address in Reply-To.

    Only a relay's Reply-To matters, so one that breaks a decoder mustn't spoil its message.
    """
    try:
        value = raw_header(message, "reply-to")
        if not value:
            return "", ""
        text, _ = expose_address(value)
        return name_and_address(first_in_list(without_quotes(text)))
    except Exception:
        return "", ""


def expose_address(value):
    """Returns the header in a form that shows an address, and that address's match if it has one.

    What's quoted or encoded is usually a name, even if it looks like an address. But some programs
    quote or encode all of a header, so this looks inside if there's no address outside.
    """
    if found := find_address(with_quoted_blanked(value)):
        return value, found
    decoded = decode_unflagged(value)
    return decoded, find_address(decoded)


def first_in_list(text):
    """Returns the first address with its name, which may have a comma in it, as "Lee, Ann" does."""
    bare = with_quoted_blanked(text)
    start = GROUP_NAME.match(bare).end()
    for item in LIST_ITEM.finditer(bare, start):
        if find_address(decode_unflagged(text[item.start() : item.end()])):
            return text[start : item.end()].lstrip(" ,;")
    return text


def name_and_address(value):
    """If there's no address, all of the text is the name."""
    text, found = expose_address(value)
    if not found:
        return text, ""
    return name_beside(text[: found.start()], text[found.end() :]), found[1]


def name_beside(before, after):
    """Returns the name, given the text on each side of an address."""
    before, after = before.strip(), after.rstrip(" ,;").strip()
    if before.startswith('"') and after.startswith('"') and not QUOTED.match(before):
        before, after = before[1:], after[1:].strip()  # These quotes are around the address too.
    name = next((side for side in (before, after) if side.strip(HEADER_MARKS)), "")
    return decode_unflagged(without_quotes(name))


def with_quoted_blanked(value):
    return QUOTED.sub(lambda quoted: " " * len(quoted[0]), value)


def without_quotes(text):
    """Removes quotes or parentheses that are around all of the text."""
    if QUOTED.fullmatch(text) and text[0] in '"(':
        return re.sub(r"\\(.)", r"\1", text[1:-1])
    return text


def find_address(text):
    return BRACKETED_ADDRESS.search(text) or BARE_ADDRESS.search(text)
