// Finds which of many terms match a text, without trying each of them at every word.
import ./terms { Term, TermWord, fold, split }
import ./words { Word }

// A term's position in the list, and which of its words it's filed under.
data Filing { term: Size, word: Size }

pub type Matcher {
  pub readonly terms: List<Term>,
  filed: Map<List<u8>, List<Filing>>,
  key_sizes: Set<Size>,
}

// Of terms with the same words and stars, this keeps the first.
pub fn Matcher.of(listed: [Term]) -> Matcher {
  var matcher = Matcher { terms: [], filed: Map(), key_sizes: Set() }
  var seen = Set<List<TermWord>>()
  for term in listed {
    if seen.add(term.words) { matcher.add(term) }
  }

  matcher
}

fn Matcher.add(edit self, term: Term) {
  word = @rarest_word(term)
  key = term.words[word].folded.bytes
  @filed.get_or_insert(key, []).push(Filing { term: @terms.size, word })
  @key_sizes.add(key.size)
  @terms.push(term)
}

// Hundreds of terms may begin with "my", so this prefers a word that few are filed under, and then
// a long one.
fn Matcher.rarest_word(self, term: Term) -> Size {
  term.words.find_min_by(word => (@filed.get(word.folded.bytes)?.size else 0, -word.folded.size))
    else panic("a term has a word")
}

// Returns the positions of the terms that match.
pub fn Matcher.find(self, text: Str) -> Set<Size> {
  folded = fold(text)
  words = split(folded)
  var found = Set<Size>()
  for at, word in words {
    for size in @key_sizes {
      if size > word.text.size { continue }
      for filing in @filed.get(word.text.bytes[..size]) else continue {
        if filing.word <= at and begins_with(words[at - filing.word..], @terms[filing.term]) {
          found.add(filing.term)
        }
      }
    }
  }

  found
}

fn begins_with(words: [Word], term: Term) -> Bool {
  if words.size < term.words.size { return false }
  for at, wanted in term.words {
    word = words[at].text
    fits = if wanted.is_starred { word.starts_with(wanted.folded) } else { word == wanted.folded }
    if not fits { return false }
  }

  true
}

// Returns the terms at these positions as they were written, in the list's order.
pub fn Matcher.written(self, found: Set<Size>) -> List<Text> {
  found.keys().sorted().map(at => @terms[at].written)
}
