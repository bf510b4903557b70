// Reads a list of the words and phrases that mean casework.
import unicode
import ./east_asian { is_chinese_or_japanese }
import ./words { Word, is_letter_or_digit, split_by }

// A starred one stands for any word that begins with it.
pub data TermWord { folded: Text, is_starred: Bool }

pub data Term { written: Text, words: List<TermWord> } where not words.is_empty()

pub table Problem | message: LogLine {
  no_word         | "a term needs a letter or a digit"
  misplaced_star  | "a * can only come at the end of a word"
}

pub data InvalidLine { number: Int, problem: Problem }

pub fn parse(list: Str) -> List<Term> {
  var found = List<Term>()
  for at, line in list.lines() {
    written = unicode.trim(line)
    if written.is_empty() or written.starts_with("#") { continue }
    term = parse_term(written) catch problem { fail InvalidLine { number: at + 1, problem } }
    found.push(term)
  }

  found
}

fn parse_term(written: Str) -> Term {
  folded = fold(written)
  parts = split(folded).map(word => {
    TermWord { folded: word.text, is_starred: folded.get(word.offset + word.text.size) == '*' }
  })

  if parts.is_empty() { fail Problem.no_word }
  has_stray_star = folded.count("*") > parts.count(part => part.is_starred)
  has_inner_star = split(folded.replace("*", "")).size < parts.size
  if has_stray_star or has_inner_star { fail Problem.misplaced_star }
  Term { written, words: parts }
}

// Evens out case, and how accents are encoded.
pub fn fold(text: Str) -> Text { unicode.name_key(text) }

// Unlike words.split, this ends a word at an apostrophe, but not at an accent or a Hindi vowel
// sign. And Korean and full-width Latin letters come in runs, while half-width katakana stand
// alone.
pub fn split(text: Str) -> List<Word> {
  split_by(
    text,
    stands_alone: is_chinese_or_japanese,
    continues_run: c => is_letter_or_digit(c) and not is_chinese_or_japanese(c) or is_accent(c),
  )
}

// This includes vowel signs, but not the invisible marks that choose how a character is drawn.
fn is_accent(c: Char) -> Bool {
  unicode.category(c) is :nonspacing_mark | :spacing_mark and not unicode.is_default_ignorable(c)
}
