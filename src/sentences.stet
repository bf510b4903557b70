// Splits a text into sentences, in a form that doesn't depend on the program that sent it.
import unicode
import extra/ucd/breaks

// "Dear Senator Mary Van Dyke," is about as long as a greeting gets.
const max_greeting_words = 5

const titles: List<Text> = [
  "Mr.", "Mrs.", "Ms.", "Dr.", "Prof.", "Rev.", "Hon.", "Sen.", "Rep.", "Gov.", "Sgt.", "St.",
  "Mt.", "Ft.",
]

// Evens out what mail programs change by themselves: spacing, curly quotes and how accents are
// encoded.
pub fn normalize(text: Str) -> Text {
  spaced = unicode.words(text).join(" ")
  if spaced.is_ascii() { return spaced }
  unicode.nfc(spaced).replace("‘", "'").replace("’", "'").replace("“", `"`).replace("”", `"`)
}

pub fn split(text: Str) -> List<Text> {
  var found = List<Text>()
  for paragraph in paragraphs(text) {
    var sentence = ""
    for piece in breaks.sentences(paragraph) {
      sentence.add(piece)
      if not ends_with_abbreviation(piece) {
        found.push(sentence.trim())
        sentence.clear()
      }
    }

    if not sentence.is_empty() { found.push(sentence) }
  }

  found
}

// Joins wrapped lines. A greeting or a closing on a line of its own is a paragraph too.
fn paragraphs(text: Str) -> List<Text> {
  var found = List<Text>(), lines = List<Text>()
  for raw_line in text.lines() {
    line = normalize(without_quote_marks(raw_line))
    if not line.is_empty() { lines.push(line) }
    if not lines.is_empty() and (line.is_empty() or is_greeting_or_closing(line)) {
      found.push(lines.join(" "))
      lines.clear()
    }
  }

  if not lines.is_empty() { found.push(lines.join(" ")) }
  found
}

// Removes the marks before a forwarded line, and an mbox's before "From", but not the one in
// ">50%".
fn without_quote_marks(line: Str) -> Str {
  var rest = line
  while rest.strip_prefix(">") is some(after) {
    is_mark = after.is_empty() or [" ", ">", "From "].any(next => after.starts_with(next))
    if not is_mark { break }
    rest = after.trim_start()
  }

  rest
}

fn is_greeting_or_closing(line: Str) -> Bool {
  (line.ends_with(",") or line.ends_with(":")) and line.words().count() <= max_greeting_words
}

// Recognizes titles, and initials such as those in "H.R. 12" or "John Q. Public".
fn ends_with_abbreviation(piece: Str) -> Bool {
  last_word = piece.words().last() else return false
  word = last_word.trim_prefix("(")
  letters = word.strip_suffix(".") else return false
  titles.has(word) or letters.split('.').all(part => part.size == 1 and part[0] is 'A'..='Z')
}
