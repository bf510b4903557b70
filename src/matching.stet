// Finds which of many terms match a text, without trying each of them at every word.
import ./terms { Term, TermWord, fold, split }
import ./words { Word }

pub spec fn matches(term: Term, text: Str) -> Bool {
  opaque

  folded = fold(text)
  occurs(term, split(folded))
}

pub spec fn occurs(term: Term, words: [Word]) -> Bool {
  any start in 0..words.size { is_at(term, words, start) }
}

// The term's words come whole, and one after another.
pub spec fn is_at(term: Term, words: [Word], start: Int) -> Bool {
  0 <= start <= words.size - term.words.size and every at, wanted in term.words {
    words[start + at].text == wanted.folded
      or wanted.is_starred and words[start + at].text.starts_with(wanted.folded)
  }
}

// Each term is filed under one of its words, which is its key.
pub type Matcher {
  pub readonly terms: List<Term>,
  key_places: List<Size>,            // for each term, which of its words that is
  filed: Map<List<u8>, List<Size>>,  // for each key, the positions of its terms
  key_sizes: List<Size>,
}
  claim @key_places.size == @terms.size and every at, term in @terms {
    term.words.get(@key_places[at]) is some(key)
      and @key_sizes.has(key.folded.size)
      and @filed.get(key.folded.bytes) is some(positions)
      and positions.has(at)
  }

// Of terms with the same words and stars, this keeps the first.
pub fn Matcher.of(listed: [Term]) -> Matcher {
  claim every term in listed { result.terms.any(kept => kept.words == term.words) }

  var matcher = Matcher { terms: [], key_places: [], filed: Map(), key_sizes: [] }
  var seen = Set<List<TermWord>>()
  for term in listed {
    if seen.add(term.words) { matcher.add(term) }
  }

  matcher
}

fn Matcher.add(edit self, term: Term) {
  claim @terms == old @terms + [term]

  place = @rarest_word(term)
  key = term.words[place].folded.bytes
  @filed.get_or_insert(key, []).push(@terms.size)
  @key_sizes.push_unique(key.size)
  @key_places.push(place)
  @terms.push(term)
}

// Hundreds of terms may begin with "my", so this prefers a word that few are filed under, and then
// a long one.
fn Matcher.rarest_word(self, term: Term) -> Size {
  term.words.find_min_by(word => (@filed.get(word.folded.bytes)?.size else 0, -word.folded.size))
    else panic("a term has a word")
}

// Returns the positions of the terms that match.
pub fn Matcher.find(self, text: Str) -> Set<Size> {
  claim every at, term in @terms { result.has(at) == matches(term, text) }

  folded = fold(text)
  @find_among(split(folded))
}

fn Matcher.find_among(self, words: [Word]) -> Set<Size> {
  claim every at, term in @terms { result.has(at) == occurs(term, words) }

  var found = Set<Size>()
  for place in 0..words.size {
    invariant every at, term in @terms {
      found.has(at) == any start in 0..place - @key_places[at] { is_at(term, words, start) }
    }

    found.extend(@keyed_at(words, place))
  }

  found
}

// Returns the terms that match with their keys at this place.
fn Matcher.keyed_at(self, words: [Word], place: Size) -> List<Size> {
  claim every at, term in @terms {
    result.has(at) == is_at(term, words, place - @key_places[at])
  }

  @filed_under(words[place].text).filter(at => fits(@terms[at], words, place - @key_places[at]))
}

// Returns the terms whose key is the word, or any start of it.
fn Matcher.filed_under(self, word: [u8]) -> List<Size> {
  claim every at, term in @terms {
    if word.starts_with(term.words[@key_places[at]].folded) { result.has(at) }
  }

  var found = List<Size>()
  for done, size in @key_sizes {
    invariant every at, term in @terms {
      key = term.words[@key_places[at]].folded
      if word.starts_with(key) and @key_sizes[..done].has(key.size) { found.has(at) }
    }

    if size <= word.size and @filed.get(word[..size]) is some(positions) { found.extend(positions) }
  }

  found
}

fn fits(term: Term, words: [Word], start: Int) -> Bool {
  claim result == is_at(term, words, start)

  if start < 0 or start > words.size - term.words.size { return false }
  for at, wanted in term.words {
    word = words[start + at].text
    is_same = if wanted.is_starred {
      word.starts_with(wanted.folded)
    } else {
      word == wanted.folded
    }

    if not is_same { return false }
  }

  true
}

// Returns the terms at these positions as they were written, in the list's order.
pub fn Matcher.written(self, found: Set<Size>) -> List<Text> {
  claim every written: Text {
    result.has(written) == any at, term in @terms { found.has(at) and term.written == written }
  }

  found.keys().sorted().map(at => @terms[at].written)
}
