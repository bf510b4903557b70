"""Decides which of a message's versions, such as its plain text and its HTML, have to be read."""
import re

from quote_marks import with_signs_settled

MAX_ALTERNATIVES = 10  # Comparing each pair of many more would be slow, so they're all read.

# Plain text's ways to show a link, and emphasis, a quote or a list. HTML has tags for those.
LINK = re.compile(r"[<\[(] ?(?:https?|mailto|tel):[^\s<>\[\]()]* ?[>\])]")
DECORATION = re.compile(r"[*_]|^(?![ \t]+> [\d$])[ \t>•-]+(?![\d$.])", re.MULTILINE)
STRAIGHT_QUOTES = str.maketrans("‘’“”", "''\"\"")

# A full stop after one of these may not end a sentence. That covers all in sentences.stet.
ABBREVIATION = re.compile(r"[A-Z][a-z]{,3}|vs|(\w\.)*[^\W\d]")


def distinct_versions(versions):
    """Drops each alternative that's just a run of whole sentences from one that's kept.

    Alternatives should say the same, but a site may put the writer's note or edit in only one.
    """
    def covers(whole, part):
        text, part_text = "\n".join(whole), "\n".join(part)
        if text.split() == part_text.split():  # This is the usual case, and far quicker to test.
            return True
        wanted = outline(part_text)
        return wanted in outline(text) or wanted in outline(LINK.sub("", text))

    if len(versions) > MAX_ALTERNATIVES:
        return versions

    kept = []
    for version in versions:
        if not any(covers(other, version) for other in kept):
            kept = [other for other in kept if not covers(version, other)] + [version]
    return kept


def outline(text):
    """Returns the text's words and marks, with a line break on each side of every sentence."""
    bare = DECORATION.sub("", with_signs_settled(text)).translate(STRAIGHT_QUOTES)
    outlined, previous = ["\n"], ""
    for mark in re.findall(r"\w+(?:\.\w+)*|[.?!]+|\S", bare):
        is_end = mark[0] in ".?!" and not (mark == "." and ABBREVIATION.fullmatch(previous))
        outlined.append(mark + ("\n" if is_end else " "))
        previous = mark
    return "".join(outlined).rstrip() + "\n"
