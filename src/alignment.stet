// Aligns a message with its campaign's letter, to isolate what the writer added and changed.
//
// Sentences are first paired with equal lines, a copy at a time. A line that's left over is
// missing. A sentence that's left over is a spare copy if the letter has it, and is otherwise new.
import ./letters { Letter, Line }
import ./words

// A sentence can be a change of a line if they have at least half of their words in common.
const min_likeness = 0.5

// A new sentence, or a spare copy of one line that replaces another. If it's a change, `original`
// is the line that it replaces.
pub data Passage { text: Text, original: Text? = none }

pub data Alignment {
  passages: List<Passage>,
  omitted: List<Text>,  // each copy of a line that was neither kept nor reworded
}

data Unpaired { sentences: List<Text>, missing: List<Text> }

data MissingLine { text: Text, words: Set<Text> }

// The unpaired sentence at this position is close enough to be a change of this missing line.
data Candidate { at: Size, line: Str, likeness: F64, is_spare: Bool }

// Sentences are matched by their words and not their places, so that moving one doesn't change it.
pub fn align(sentences: [Text], letter: Letter) -> Alignment {
  claim every sentence in sentences {
    letter.has(sentence) or result.passages.any(passage => passage.text == sentence)
  }

  claim every passage in result.passages {
    sentences.has(passage.text)
      and if letter.has(passage.text) {
        passage.original is not none and has_unpaired(sentences, letter, passage.text)
      }
  }

  claim every line: Text {
    if lacks(sentences, letter, line) {
      result.omitted.has(line) or result.passages.any(passage => passage.original == line)
    }
  }

  unpaired = pair_off(sentences, letter)
  prove every sentence in sentences {
    letter.has(sentence) or has_unpaired(sentences, letter, sentence)
  }

  replace_missing(unpaired, letter)
}

fn pair_off(sentences: [Text], letter: Letter) -> Unpaired {
  claim every sentence: Text {
    result.sentences.has(sentence) == has_unpaired(sentences, letter, sentence)
  }

  claim every line: Text {
    if lacks(sentences, letter, line) { result.missing.has(line) }
  }

  var unpaired = List<Text>(), missing = copy letter.lines
  for done, text in sentences {
    invariant every other: Text {
      exact_copies(missing, other)
        == max(exact_copies(letter.lines, other) - copies(sentences[..done], other), 0)
    }

    invariant every other: Text {
      missing.count(line => line.text == other) + copies(sentences[..done], other)
        >= letter.lines.count(line => line.text == other)
    }

    if missing.find(Line { text }) is some(at) { missing.remove(at) } else { unpaired.push(text) }
  }

  Unpaired { sentences: unpaired, missing: missing.map(line => line.text) }
}

// Each sentence replaces at most one missing copy. The closest go first, so that a spare copy
// doesn't take a line that was reworded.
fn replace_missing(unpaired: Unpaired, letter: Letter) -> Alignment {
  claim every sentence in unpaired.sentences {
    letter.has(sentence) or result.passages.any(passage => passage.text == sentence)
  }

  claim every passage in result.passages {
    unpaired.sentences.has(passage.text)
      and (passage.original is not none or not letter.has(passage.text))
  }

  claim every line in unpaired.missing {
    result.omitted.has(line) or result.passages.any(passage => passage.original == line)
  }

  lines = Set.of(unpaired.missing).map(text => MissingLine { text, words: words.distinct_in(text) })
  var passages = unpaired.sentences.map(text => Passage { text }), omitted = copy unpaired.missing
  for candidate in closest_first(unpaired.sentences, lines, letter) {
    if passages[candidate.at].original is not none { continue }

    if omitted.find(candidate.line) is some(place) {
      passages[candidate.at].original = omitted.remove(place)
    } else if not candidate.is_spare {
      // A new sentence is a change of its line even if others have replaced every copy.
      passages[candidate.at].original = candidate.line
    }
  }

  passages.retain(passage => passage.original is not none or not letter.has(passage.text))
  Alignment { passages, omitted }
}

// A new sentence can replace only the line that it's closest to, and a spare copy any line but its
// own. Candidates that are equally close stay in the message's order.
fn closest_first(sentences: [Text], lines: [MissingLine], letter: Letter) -> List<Candidate> {
  claim every candidate in result { candidate.at < sentences.size }

  if lines.is_empty() { return [] }

  var found = List<Candidate>()
  for at, text in sentences {
    (own, is_spare) = (words.distinct_in(text), letter.has(text))
    var close = lines.map(line => Candidate {
      at,
      line: line.text,
      likeness: likeness(own, line.words),
      is_spare,
    })

    close.retain(candidate => candidate.likeness >= min_likeness)
    if is_spare {
      close.retain(candidate => candidate.line != text)
      found.append(close)
    } else if close.max_by(candidate => candidate.likeness) is some(closest) {
      found.push(closest)
    }
  }

  found.sort_by(candidate => -candidate.likeness)
  found
}

// The Dice coefficient, which runs from 0 to 1.
fn likeness(first: Set<Text>, second: Set<Text>) -> F64 {
  shared = first.count(word => second.has(word))
  if shared == 0 { 0.0 } else { F64(2 * shared) / F64(first.size + second.size) }
}

// The message has fewer copies of the line than the letter does.
pub spec fn lacks(sentences: [Text], letter: Letter, line: Text) -> Bool {
  copies(sentences, line) < letter.lines.count(each => each.text == line)
}

pub spec fn copies(texts: [Text], text: Text) -> Int { texts.count(each => each == text) }

// The message has more copies of the sentence than the letter has word for word.
spec fn has_unpaired(sentences: [Text], letter: Letter, sentence: Text) -> Bool {
  copies(sentences, sentence) > exact_copies(letter.lines, sentence)
}

spec fn exact_copies(lines: [Line], text: Text) -> Int {
  lines.count(line => line == Line { text })
}

// Each text, with how many copies of it come before.
pub spec fn numbered(texts: [Text]) -> [(Text, Int)] {
  last = texts.last() else return []
  earlier = texts[..texts.size - 1]
  numbered(earlier) + [(last, copies(earlier, last))]
}

// Two of the letter's lines are in one order there, and in the other in the message. A line's first
// copies are paired, then its second copies, and so on.
pub spec fn reorders(sentences: [Text], letter: Letter) -> Bool {
  has_inversion(numbered(letter.lines.map(line => line.text)), numbered(sentences))
}

pub spec fn has_inversion(lines: [(Text, Int)], own: [(Text, Int)]) -> Bool {
  any second in 0..lines.size {
    any first in 0..second {
      own.find(lines[second]) is some(earlier)
        and own.find(lines[first]) is some(later)
        and earlier < later
    }
  }
}

pub fn is_reordered(sentences: [Text], letter: Letter) -> Bool {
  claim result == reorders(sentences, letter)

  lines = number_copies(letter.lines.map(line => line.text))
  own = number_copies(sentences)
  var latest = 0
  for at, line in lines {
    invariant latest == 0 or any done in 0..at { own.find(lines[done]) == latest }
    invariant every done in 0..at { (own.find(lines[done]) else 0) <= latest }
    invariant not has_inversion(lines[..at], own)

    place = own.find(line) else continue
    if place < latest { return true }
    latest = place
  }

  false
}

fn number_copies(texts: [Text]) -> List<(Text, Int)> {
  claim result == numbered(texts)

  var found = List<(Text, Int)>(), counts = Map<Text, Int>()
  for at, text in texts {
    invariant every other: Text { (counts.get(other) else 0) == copies(texts[..at], other) }

    found.push((text, counts.get(text) else 0))
    counts.increment(text)
  }

  found
}
