"""Turns an HTML message into the text that its reader sees."""
import re
from html import unescape
from html.parser import HTMLParser

BLOCKS = set("""
    address article aside blockquote caption center dd details div dl dt fieldset figcaption figure
    footer form h1 h2 h3 h4 h5 h6 header hr legend li main nav ol p pre section summary table td th
    title tr ul
""".split())
HIDDEN = {"script", "style"}


class TextCollector(HTMLParser):
    def __init__(self):
        super().__init__()
        self.pieces = []
        self.is_hidden = False

    def handle_starttag(self, tag, attributes):
        self.is_hidden = tag in HIDDEN
        if tag == "br":
            self.pieces.append("\n")
        elif tag in BLOCKS:
            self.pieces.append("\n\n")

    def handle_endtag(self, tag):
        self.is_hidden = False
        if tag in BLOCKS:
            self.pieces.append("\n\n")

    def handle_data(self, data):
        if not self.is_hidden:
            self.pieces.append(re.sub(r"\s+", " ", data))


def html_to_text(html):
    collector = TextCollector()
    collector.feed(html)
    # All that follows an unclosed tag is kept as text. close() can take minutes to do the same.
    collector.pieces.append(unescape(collector.rawdata))
    return "".join(collector.pieces)
