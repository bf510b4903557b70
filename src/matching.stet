// Finds which of many terms match a text, without trying each of them at every word.
import ./terms { Term, TermWord, fold, split }
import ./words { Word }

pub type Matcher {
  pub readonly terms: List<Term>,
  by_first_word: Map<List<u8>, List<Size>>,  // positions in `terms`
  first_word_sizes: Set<Size>,
}

// Of terms with the same words and stars, this keeps the first.
pub fn Matcher.of(listed: [Term]) -> Matcher {
  var matcher = Matcher { terms: [], by_first_word: Map(), first_word_sizes: Set() }
  var seen = Set<List<TermWord>>()
  for term in listed {
    if seen.add(term.words) { matcher.add(term) }
  }

  matcher
}

fn Matcher.add(edit self, term: Term) {
  first = term.words[0].folded.bytes
  @by_first_word.get_or_insert(first, []).push(@terms.size)
  @first_word_sizes.add(first.size)
  @terms.push(term)
}

// Returns the positions of the terms that match.
pub fn Matcher.find(self, text: Str) -> Set<Size> {
  folded = fold(text)
  words = split(folded)
  var found = Set<Size>()
  for start, word in words {
    for size in @first_word_sizes {
      if size > word.text.size { continue }
      for at in @by_first_word.get(word.text.bytes[..size]) else continue {
        if begins_with(words[start..], @terms[at]) { found.add(at) }
      }
    }
  }

  found
}

fn begins_with(words: [Word], term: Term) -> Bool {
  if words.size < term.words.size { return false }
  for at, wanted in term.words {
    word = words[at].text
    fits = if wanted.is_starred { word.starts_with(wanted.folded) } else { word == wanted.folded }
    if not fits { return false }
  }

  true
}

// Returns the terms at these positions as they were written, in the list's order.
pub fn Matcher.written(self, found: Set<Size>) -> List<Text> {
  found.keys().sorted().map(at => @terms[at].written)
}
