// Splits a text into sentences, in a form that doesn't depend on the program that sent it.
import unicode
import ./east_asian { is_unspaced }

// "Dear Senator Mary Van Dyke," is about as long as a greeting gets.
const max_greeting_words = 5

const brackets = ascii_set(`"'()[]`)

// What ends a sentence, apart from ".", which may end an abbreviation.
const stops: List<Text> = ["?", "!", "。", "！", "？", "؟", "۔", "।", "።", "։", "။", "។"]

const abbreviations: List<Text> = [
  "Mr.", "Mrs.", "Ms.", "Dr.", "Prof.", "Rev.", "Hon.", "Sen.", "Rep.", "Gov.", "Sgt.", "St.",
  "Mt.", "Ft.", "Jr.", "Sr.", "Inc.", "vs.", "Jan.", "Feb.", "Aug.", "Sept.", "Oct.", "Nov.",
  "Dec.",
]

// Evens out what mail programs change by themselves: spacing, curly quotes and how accents are
// encoded.
pub fn normalize(text: Str) -> Text {
  spaced = unicode.words(text).join(" ")
  if spaced.is_ascii() { return spaced }
  unicode.nfc(spaced).replace("‘", "'").replace("’", "'").replace("“", `"`).replace("”", `"`)
}

pub fn split(text: Str) -> List<Text> {
  var found = List<Text>()
  for paragraph in paragraphs(text) {
    var start = 0, is_after_wide_stop = false, is_in_quotes = false
    for (at, next) in unicode.char_indices(paragraph) {
      // No space shows where such a sentence ends, so it takes any further stops and closing marks.
      is_trailing = is_after_wide_stop
        and (is_wide_stop(next) or next is '」' | '』' | '）' | ')' or next == '"' and is_in_quotes)
      if not is_trailing and (is_after_wide_stop or is_whole(paragraph[start..at], next)) {
        found.push(paragraph[start..at].trim())
        start = at
      }

      is_after_wide_stop = is_trailing or is_wide_stop(next)
      if next == '"' { is_in_quotes = not is_in_quotes }
    }

    found.push(paragraph[start..].trim())
  }

  found
}

fn is_wide_stop(c: Char) -> Bool { c is '。' | '！' | '？' }

// Says whether the text is a whole sentence, given the character that follows it.
fn is_whole(text: Str, next: Char) -> Bool {
  if next != ' ' and not is_unspaced(next) { return false }
  bare = text.trim_end_chars(brackets)
  if not bare.ends_with(".") { return stops.any(stop => bare.ends_with(stop)) }
  not is_abbreviation((bare.cut_last(' ').1 else bare).trim_chars(brackets))
}

// Joins wrapped lines. A greeting or a closing on a line of its own is a paragraph too.
fn paragraphs(text: Str) -> List<Text> {
  var found = List<Text>(), lines = List<Text>()
  raw_lines = text.lines()
  for at, raw_line in raw_lines {
    line = normalize(
      if begins_with_sign(raw_lines, at) { raw_line } else { without_quote_marks(raw_line) }
    )
    if not lines.is_empty() and ends_paragraph(lines, line) {
      found.push(unwrap(lines))
      lines.clear()
    }

    if not line.is_empty() { lines.push(line) }
  }

  if not lines.is_empty() { found.push(unwrap(lines)) }
  found
}

fn unwrap(lines: [Text]) -> Text {
  joined = lines.join(" ")
  if joined.is_ascii() { return joined }

  var text = "", previous: Char = ' '
  for c in joined.chars {
    if c == ' ' and is_unspaced(previous) { continue }
    if previous == ' ' and is_unspaced(c) { _ = text.pop() }
    text.push_char(c)
    previous = c
  }

  text
}

// A wrap can put the ">" of "at > 30%" first on a line, while a quote seldom has only one line.
// quote_marks.py has the same rule, for the lines that Python joins or compares.
fn begins_with_sign(lines: [Str], at: Size) -> Bool {
  after = lines[at].strip_prefix("> ") else return false
  (next, _) = after.bytes.decode_char(0) else return false
  (next == '$' or unicode.is_digit(next))
    and not [at - 1, at + 1].any(near => lines.get(near) is some(line) and line.starts_with(">"))
}

// Removes the marks before a forwarded line, but not the one in ">50%".
fn without_quote_marks(line: Str) -> Str {
  var rest = line
  while rest.strip_prefix(">") is some(after) {
    (next, _) = after.bytes.decode_char(0) else return ""
    if next is not ' ' | '>' and not unicode.is_letter(next) { break }
    rest = after.trim_start()
  }

  rest
}

// Wrapping leaves short lines too, so a greeting has to be all there is of its sentence so far, and
// what follows it can't go on in lower case.
fn ends_paragraph(lines: [Text], next_line: Str) -> Bool {
  (next, _) = next_line.bytes.decode_char(0) else return true
  last = lines[lines.size - 1]
  if unicode.is_lower(next) or not (last.ends_with(",") or last.ends_with(":")) { return false }

  var word_count = 0
  for line in reverse lines {
    if is_whole(line, ' ') { break }
    word_count += line.words().count() + line.char_list().count(is_unspaced)
    if word_count > max_greeting_words { return false }
  }

  true
}

// This includes initials, such as those in "H.R. 12", "9 a.m." or "John Q. Public".
fn is_abbreviation(word: Str) -> Bool {
  abbreviations.has(word)
    or word.trim_suffix(".").split('.').all(part => part.size == 1 and part[0].is_letter())
}
