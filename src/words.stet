// Splits a sentence into words, leaving out its spaces and punctuation.
import unicode
import ./east_asian { is_double_width }

pub data Word { offset: Size, text: Str }

// These are the words by which mail is compared and ranked. terms.split has other rules.
pub fn split(text: Str) -> List<Word> {
  split_by(
    text,
    stands_alone: c => is_letter_or_digit(c) and is_double_width(c),
    continues_run: c => c == '\'' or is_letter_or_digit(c) and not is_double_width(c),
  )
}

// A word is a character that stands alone, or else a run that begins with a letter or a digit.
pub fn split_by(
  text: Str,
  stands_alone: fn(Char) -> Bool,
  continues_run: fn(Char) -> Bool,
) -> List<Word> {
  var found = List<Word>(), rest = text
  loop {
    (_, from_word) =
      unicode.split_prefix_where(rest, c => not is_letter_or_digit(c) and not stands_alone(c))
    (first, first_size) = from_word.bytes.decode_char(0) else return found
    var size = first_size
    if not stands_alone(first) {
      size += unicode.split_prefix_where(from_word[first_size..], continues_run).0.size
    }

    found.push(Word { offset: text.size - from_word.size, text: from_word[..size] })
    rest = from_word[size..]
  }
}

// Returns the different words, in lower case.
pub fn distinct_in(text: Str) -> Set<Text> {
  var found = Set<Text>()
  for word in split(unicode.lower(text)) { found.add(word.text) }
  found
}

pub fn is_letter_or_digit(c: Char) -> Bool { unicode.is_letter(c) or unicode.is_digit(c) }
