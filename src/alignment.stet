// Aligns a message with its campaign's letter, to isolate what the writer added and changed.
import ./letters { Letter }
import ./words

// A sentence that isn't in the letter. If it's a rewording, `original` is the line that it
// replaces.
pub data Passage { text: Text, original: Text? = none }

pub data Alignment {
  passages: List<Passage>,
  omitted: List<Text>,  // the letter's lines that were neither kept nor reworded
}

// Sentences are matched by their words and not their places, so that moving one doesn't change it.
pub fn align(sentences: [Text], letter: Letter) -> Alignment {
  claim every sentence: Text {
    result.passages.any(passage => passage.text == sentence)
      == (sentences.has(sentence) and not letter.has(sentence))
  }

  missing = letter.lines
    .filter(line => line.has_blanks or not sentences.has(line.text))
    .map(line => line.text)
  missing_words = missing.map(line => words.distinct_in(line))
  passages = sentences.filter(sentence => not letter.has(sentence)).map(sentence => {
    Passage { text: sentence, original: closest(sentence, missing_words).map(at => missing[at]) }
  })

  omitted = missing.filter(line => not passages.any(passage => passage.original == line))
  Alignment { passages, omitted }
}

// The message has fewer copies of the line than the letter does.
pub spec fn lacks(sentences: [Text], letter: Letter, line: Text) -> Bool {
  copies(sentences, line) < copies(letter.lines.map(each => each.text), line)
}

pub spec fn copies(texts: [Text], text: Text) -> Int { texts.count(each => each == text) }

// Each text, with how many copies of it come before.
pub spec fn numbered(texts: [Text]) -> [(Text, Int)] {
  last = texts.last() else return []
  earlier = texts[..texts.size - 1]
  numbered(earlier) + [(last, copies(earlier, last))]
}

// Two of the letter's lines are in one order there, and in the other in the message. A line's first
// copies are paired, then its second copies, and so on.
pub spec fn reorders(sentences: [Text], letter: Letter) -> Bool {
  lines = numbered(letter.lines.map(line => line.text))
  any first in lines {
    any second in lines {
      precedes(lines, first, second) and precedes(numbered(sentences), second, first)
    }
  }
}

pub spec fn precedes<T: Exact + Equal>(items: [T], first: T, second: T) -> Bool {
  items.find(first) is some(earlier) and items.find(second) is some(later) and earlier < later
}

pub fn is_reordered(sentences: [Text], letter: Letter) -> Bool {
  claim result == reorders(sentences, letter)

  lines = letter.lines.map(line => line.text)
  var latest = 0
  for at, line in lines {
    invariant latest == 0 or any done in lines[..at] { sentences.find(done) == latest }
    invariant every done in lines[..at] { (sentences.find(done) else 0) <= latest }
    invariant every first in lines[..at] {
      every second in lines[..at] {
        not (precedes(lines, first, second) and precedes(sentences, second, first))
      }
    }

    if lines[..at].has(line) { continue }
    place = sentences.find(line) else continue
    if place < latest { return true }
    latest = place
  }

  false
}

// Finds the line that's most like the sentence, if they have at least half of their words in
// common.
fn closest(sentence: Str, lines: [Set<Text>]) -> Size? {
  if lines.is_empty() { return none }
  own = words.distinct_in(sentence)
  best = try lines.find_max_by(line => likeness(own, line))
  if likeness(own, lines[best]) >= 0.5 { best } else { none }
}

// The Dice coefficient, which runs from 0 to 1.
fn likeness(first: Set<Text>, second: Set<Text>) -> F64 {
  shared = first.count(word => second.has(word))
  if shared == 0 { 0.0 } else { F64(2 * shared) / F64(first.size + second.size) }
}
