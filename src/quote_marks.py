"""Tells a quote's ">" from a writer's greater-than sign, before lines are joined or compared."""
import re

SIGN_OR_QUOTE_MARK = re.compile(r"> [\d$]")


def with_signs_settled(text):
    """Indents each ">" before an amount that's the writer's, and doubles each that's a quote mark.

    As in sentences.stet, that depends on the lines above and below. Afterwards it doesn't.
    """
    lines = text.split("\n")
    is_marked = [False, *(line.startswith(">") for line in lines), False]
    for at, line in enumerate(lines):
        if SIGN_OR_QUOTE_MARK.match(line):
            lines[at] = (">" if is_marked[at] or is_marked[at + 2] else " ") + line
    return "\n".join(lines)
