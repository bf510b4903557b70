// Splits a sentence into words, leaving out its spaces and punctuation.
import unicode

pub data Word { offset: Size, text: Str }

pub fn split(text: Str) -> List<Word> {
  var found = List<Word>(), rest = text
  loop {
    (_, from_word) = unicode.split_prefix_where(rest, c => not is_word_char(c))
    (first, first_size) = from_word.bytes.decode_char(0) else return found

    // Chinese and Japanese have no spaces, so each of their characters counts as a word.
    size = if is_wide(first) {
      first_size
    } else {
      unicode.split_prefix_where(
        from_word,
        c => c == '\'' or is_word_char(c) and not is_wide(c),
      ).0.size
    }

    found.push(Word { offset: text.size - from_word.size, text: from_word[..size] })
    rest = from_word[size..]
  }
}

// Returns the different words, in lower case.
pub fn distinct_in(text: Str) -> Set<Text> {
  var found = Set<Text>()
  for word in split(unicode.lower(text)) { found.add(word.text) }
  found
}

fn is_word_char(c: Char) -> Bool { unicode.is_letter(c) or unicode.is_digit(c) }

fn is_wide(c: Char) -> Bool { unicode.char_width(c) == 2 }
