// Aligns a message with its campaign's letter, to isolate what the writer added and changed.
import ./letters { Letter, Line }
import ./words

// A sentence can be a change of a line if they have at least half of their words in common.
const min_likeness = 0.5

// A sentence that isn't in the letter, or a spare copy of one line that stands in for another. If
// it's a change, `original` is the line that it replaces.
pub data Passage { text: Text, original: Text? = none }

pub data Alignment {
  passages: List<Passage>,
  omitted: List<Text>,  // each copy of a line that was neither kept nor reworded
}

// A line of the letter that a message is short of.
data Gap { line: Text, words: Set<Text> }

// A line that a sentence is close enough to be a change of.
data Resemblance { line: Str, likeness: F64 }

// Sentences are matched by their words and not their places, so that moving one doesn't change it.
pub fn align(sentences: [Text], letter: Letter) -> Alignment {
  claim every sentence in sentences {
    letter.has(sentence) or result.passages.any(passage => passage.text == sentence)
  }

  claim every passage in result.passages {
    sentences.has(passage.text)
      and if letter.has(passage.text) {
        passage.original is not none and has_extra(sentences, letter, passage.text)
      }
  }

  claim every line: Text {
    if lacks(sentences, letter, line) {
      result.omitted.has(line) or result.passages.any(passage => passage.original == line)
    }
  }

  (extra, missing) = unpaired(sentences, letter)
  prove every sentence in sentences {
    letter.has(sentence) or has_extra(sentences, letter, sentence)
  }

  passages = passages_of(extra, missing, letter)
  Alignment { omitted: unreplaced(missing, passages), passages }
}

// Pairs sentences with equal lines, a copy at a time. Returns what's left of each.
fn unpaired(sentences: [Text], letter: Letter) -> (List<Text>, List<Text>) {
  claim every sentence: Text {
    result.0.has(sentence) == has_extra(sentences, letter, sentence)
  }

  claim every line: Text {
    if lacks(sentences, letter, line) { result.1.has(line) }
  }

  var extra = List<Text>(), missing = copy letter.lines
  for done, text in sentences {
    invariant every other: Text {
      exact_copies(missing, other)
        == max(exact_copies(letter.lines, other) - copies(sentences[..done], other), 0)
    }

    invariant every other: Text {
      missing.count(line => line.text == other) + copies(sentences[..done], other)
        >= letter.lines.count(line => line.text == other)
    }

    if missing.find(Line { text }) is some(at) { missing.remove(at) } else { extra.push(text) }
  }

  (extra, missing.map(line => line.text))
}

fn passages_of(extra: [Text], missing: [Text], letter: Letter) -> List<Passage> {
  claim every sentence in extra {
    letter.has(sentence) or result.any(passage => passage.text == sentence)
  }

  claim every passage in result {
    extra.has(passage.text) and (passage.original is not none or not letter.has(passage.text))
  }

  gaps = Set.of(missing).map(line => Gap { line, words: words.distinct_in(line) })
  replaced = stand_ins(extra, missing, gaps, letter)
  var passages = List<Passage>()
  for at, text in extra {
    if not letter.has(text) {
      passages.push(Passage { text, original: closest(text, gaps)?.line })
    } else if replaced.get(at) is some(line) {
      passages.push(Passage { text, original: line })
    }
  }

  passages
}

// Maps positions in `extra` to the lines that they replace, with one sentence for each missing
// copy. The closest pairs go first, so that a spare copy doesn't take a line that was reworded.
fn stand_ins(extra: [Text], missing: [Text], gaps: [Gap], letter: Letter) -> Map<Size, Text> {
  if missing.is_empty() or not extra.any(text => letter.has(text)) { return Map() }

  var pairs = List<(Size, Resemblance)>()
  for at, text in extra {
    if letter.has(text) {
      for near in resemblances(text, gaps) {
        if near.line != text { pairs.push((at, near)) }
      }
    } else if closest(text, gaps) is some(near) {
      pairs.push((at, near))
    }
  }

  var found = Map<Size, Text>(), left = copy missing
  pairs.sort_by(((_, near)) => -near.likeness)
  for (at, near) in pairs {
    if not found.has(at) and left.find(near.line) is some(place) { found[at] = left.remove(place) }
  }

  found
}

// Each passage accounts for one copy of the line that it replaces.
fn unreplaced(missing: [Text], passages: [Passage]) -> List<Text> {
  claim every line in missing {
    result.has(line) or passages.any(passage => passage.original == line)
  }

  var left = copy missing
  for passage in passages {
    if passage.original is some(line) and left.find(line) is some(at) { left.remove(at) }
  }

  left
}

// The message has fewer copies of the line than the letter does.
pub spec fn lacks(sentences: [Text], letter: Letter, line: Text) -> Bool {
  copies(sentences, line) < letter.lines.count(each => each.text == line)
}

pub spec fn copies(texts: [Text], text: Text) -> Int { texts.count(each => each == text) }

// The message has more copies of the sentence than the letter has word for word.
spec fn has_extra(sentences: [Text], letter: Letter, sentence: Text) -> Bool {
  copies(sentences, sentence) > exact_copies(letter.lines, sentence)
}

spec fn exact_copies(lines: [Line], text: Text) -> Int {
  lines.count(line => line == Line { text })
}

// Each text, with how many copies of it come before.
pub spec fn numbered(texts: [Text]) -> [(Text, Int)] {
  last = texts.last() else return []
  earlier = texts[..texts.size - 1]
  numbered(earlier) + [(last, copies(earlier, last))]
}

// Two of the letter's lines are in one order there, and in the other in the message. A line's first
// copies are paired, then its second copies, and so on.
pub spec fn reorders(sentences: [Text], letter: Letter) -> Bool {
  has_inversion(numbered(letter.lines.map(line => line.text)), numbered(sentences))
}

pub spec fn has_inversion(lines: [(Text, Int)], own: [(Text, Int)]) -> Bool {
  any second in 0..lines.size {
    any first in 0..second {
      own.find(lines[second]) is some(earlier)
        and own.find(lines[first]) is some(later)
        and earlier < later
    }
  }
}

pub fn is_reordered(sentences: [Text], letter: Letter) -> Bool {
  claim result == reorders(sentences, letter)

  lines = number_copies(letter.lines.map(line => line.text))
  own = number_copies(sentences)
  var latest = 0
  for at, line in lines {
    invariant latest == 0 or any done in 0..at { own.find(lines[done]) == latest }
    invariant every done in 0..at { (own.find(lines[done]) else 0) <= latest }
    invariant not has_inversion(lines[..at], own)

    place = own.find(line) else continue
    if place < latest { return true }
    latest = place
  }

  false
}

fn number_copies(texts: [Text]) -> List<(Text, Int)> {
  claim result == numbered(texts)

  var found = List<(Text, Int)>(), counts = Map<Text, Int>()
  for at, text in texts {
    invariant every other: Text { (counts.get(other) else 0) == copies(texts[..at], other) }

    found.push((text, counts.get(text) else 0))
    counts.increment(text)
  }

  found
}

fn closest(sentence: Str, gaps: [Gap]) -> Resemblance? {
  resemblances(sentence, gaps).max_by(near => near.likeness)
}

fn resemblances(sentence: Str, gaps: [Gap]) -> List<Resemblance> {
  if gaps.is_empty() { return [] }
  own = words.distinct_in(sentence)
  gaps
    .map(gap => Resemblance { line: gap.line, likeness: likeness(own, gap.words) })
    .filter(near => near.likeness >= min_likeness)
}

// The Dice coefficient, which runs from 0 to 1.
fn likeness(first: Set<Text>, second: Set<Text>) -> F64 {
  shared = first.count(word => second.has(word))
  if shared == 0 { 0.0 } else { F64(2 * shared) / F64(first.size + second.size) }
}
