// Reads a list of the words and phrases that mean casework.
import unicode
import ./words { Word }

// A starred one stands for any word that begins with it.
pub data TermWord { folded: Text, is_starred: Bool }

pub data Term { written: Text, words: List<TermWord> } where not words.is_empty()

pub table Problem | message: LogLine {
  no_word         | "a term needs a letter or a digit"
  misplaced_star  | "a * can only come at the end of a word"
}

pub data InvalidLine { number: Int, problem: Problem }

pub fn parse(list: Str) -> List<Term> {
  var found = List<Term>()
  for at, line in list.lines() {
    written = unicode.trim(line)
    if written.is_empty() or written.starts_with("#") { continue }
    term = parse_term(written) catch problem { fail InvalidLine { number: at + 1, problem } }
    found.push(term)
  }

  found
}

fn parse_term(written: Str) -> Term {
  folded = fold(written)
  parts = split(folded).map(word => {
    TermWord { folded: word.text, is_starred: folded.get(word.offset + word.text.size) == '*' }
  })

  if parts.is_empty() { fail Problem.no_word }
  has_stray_star = folded.count("*") > parts.count(part => part.is_starred)
  has_inner_star = split(folded.replace("*", "")).size < parts.size
  if has_stray_star or has_inner_star { fail Problem.misplaced_star }
  Term { written, words: parts }
}

// Evens out case, and how accents are encoded.
pub fn fold(text: Str) -> Text { unicode.name_key(text) }

// Unlike words.split, this ends a word at an apostrophe, and keeps a Korean or a Hindi word whole.
pub fn split(text: Str) -> List<Word> {
  var found = List<Word>(), rest = text
  loop {
    (_, from_word) = unicode.split_prefix_where(rest, c => not is_in_run(c) and not stands_alone(c))
    (first, first_size) = from_word.bytes.decode_char(0) else return found
    size = if stands_alone(first) {
      first_size
    } else {
      unicode.split_prefix_where(from_word, c => is_in_run(c) or is_accent(c)).0.size
    }

    found.push(Word { offset: text.size - from_word.size, text: from_word[..size] })
    rest = from_word[size..]
  }
}

fn is_in_run(c: Char) -> Bool {
  (unicode.is_letter(c) or unicode.is_digit(c)) and not stands_alone(c)
}

// A Chinese or Japanese character. Unicode gives a few of Japanese's to no one script.
fn stands_alone(c: Char) -> Bool {
  unicode.script(c) is :han | :hiragana | :katakana | :bopomofo
    or c is 'ー' | '〆' | '〱'..='〵' | '〼' | 'ｰ' | 'ﾞ' | 'ﾟ'
}

// This includes vowel signs, but not the invisible marks that choose how a character is drawn.
fn is_accent(c: Char) -> Bool {
  unicode.category(c) is :nonspacing_mark | :spacing_mark and not unicode.is_default_ignorable(c)
}
