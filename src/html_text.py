"""Turns an HTML message into the text that its reader sees."""
import re
from html import unescape
from html.parser import HTMLParser

BLOCKS = set("""
    address article aside blockquote caption center dd details div dl dt fieldset figcaption figure
    footer form h1 h2 h3 h4 h5 h6 header hr legend li main nav ol p pre section summary table td th
    title tr ul
""".split())
HIDDEN = {"script", "style"}
STRUCK = {"del", "s", "strike"}
COMMENT = re.compile(r"<!--(?:-?>|.*?--!?>)", re.DOTALL)

# What looks like a tag, up to the next "<" or ">" that isn't in a quoted attribute value.
OPEN_TAG = r"""<[a-z/!?][^\s/<>]*+(?:[^<>=]++|=\s*+(?:"[^"]*+"|'[^']*+'|[^\s<>]*+))*+"""

# Real markup is matched whole, even if it never ends, so that nothing inside it is looked at again.
MARKUP = re.compile(
    rf"{COMMENT.pattern}|<!--.*"
    rf"|(?=<(?P<hidden>{'|'.join(HIDDEN)})[\s/>]){OPEN_TAG}(?<!/)>.*?(?:</\s*(?P=hidden)\s*>|\Z)"
    rf"|{OPEN_TAG}(?P<unclosed>(?=<))?",
    re.ASCII | re.DOTALL | re.IGNORECASE,
)


class Region:
    """Tracks whether the parser is inside an element of some kind."""

    def __init__(self):
        self.tag, self.depth = None, 0

    def enter(self, tag, is_of_kind):
        if self.depth == 0 and is_of_kind:
            self.tag, self.depth = tag, 1
        elif self.depth > 0 and tag == self.tag:
            self.depth += 1

    def leave(self, tag):
        if self.depth > 0 and tag == self.tag:
            self.depth -= 1


class TextCollector(HTMLParser):
    def __init__(self):
        super().__init__()
        self.pieces, self.pictures = [], []
        self.is_hidden = False
        self.struck, self.preformatted = Region(), Region()

    def handle_starttag(self, tag, attributes):
        values = {name: (value or "").strip() for name, value in attributes}
        style = values.get("style", "").lower().replace(" ", "")
        self.is_hidden = tag in HIDDEN
        self.struck.enter(tag, tag in STRUCK or "line-through" in style)
        self.preformatted.enter(tag, tag == "pre" or "white-space:pre" in style)
        if tag == "br":
            self.pieces.append("\n")
        elif tag in BLOCKS:
            self.pieces.append("\n\n")
        elif tag == "img" and values.get("src", "")[:5].lower() == "data:":
            self.pictures.append(values["src"])

    def handle_endtag(self, tag):
        self.is_hidden = False
        self.struck.leave(tag)
        self.preformatted.leave(tag)
        if tag in BLOCKS:
            self.pieces.append("\n\n")

    def handle_data(self, data):
        if self.is_hidden:
            return
        text = data if self.preformatted.depth else re.sub(r"\s+", " ", data)
        if self.struck.depth and (words := text.strip()):
            text = text.replace(words, f"[struck out: {words}]")
        self.pieces.append(text)

    # These two end a comment where a browser does. Each returns its end, or -1 if it has none.
    def parse_comment(self, start, report=True):
        comment = COMMENT.match(self.rawdata, start)
        return comment.end() if comment else -1

    def parse_marked_section(self, start, report=True):
        return self.parse_bogus_comment(start)


def with_false_tags_escaped(html):
    """What looks like a tag is the writer's text if another "<" comes before its ">"."""
    def escaped(found):
        return found[0] if found["unclosed"] is None else found[0].replace("<", "&lt;")

    return MARKUP.sub(escaped, html)


def read_html(html):
    """Returns the text, and the pictures that are written out in the HTML itself."""
    collector = TextCollector()
    collector.feed(with_false_tags_escaped(html))
    # All that follows an unclosed tag is kept as text. close() can take minutes to do the same.
    collector.pieces.append(unescape(collector.rawdata))
    return "".join(collector.pieces), collector.pictures
