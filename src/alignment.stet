// Aligns a message with its campaign's letter, to isolate what the writer added and changed.
import ./letters { Letter }
import ./words

// A sentence that isn't in the letter. If it's a rewording, `original` is the line that it
// replaces.
pub data Passage { text: Text, original: Text? = none }

pub data Alignment {
  passages: List<Passage>,
  omitted: List<Text>,  // the letter's lines that were neither kept nor reworded
}

// Sentences are matched by their words and not their places, so that moving one doesn't change it.
pub fn align(sentences: [Text], letter: Letter) -> Alignment {
  claim every sentence: Text {
    result.passages.any(passage => passage.text == sentence)
      == (sentences.has(sentence) and not letter.has(sentence))
  }

  missing = letter.lines
    .filter(line => line.has_blanks or not sentences.has(line.text))
    .map(line => line.text)
  missing_words = missing.map(line => words.distinct_in(line))
  passages = sentences.filter(sentence => not letter.has(sentence)).map(sentence => {
    Passage { text: sentence, original: closest(sentence, missing_words).map(at => missing[at]) }
  })

  omitted = missing.filter(line => not passages.any(passage => passage.original == line))
  Alignment { passages, omitted }
}

// Compares the letter's lines that the message has word for word, each where it first appears.
pub fn is_reordered(sentences: [Text], letter: Letter) -> Bool {
  lines = letter.lines.map(line => line.text)
  var latest = 0
  for at, line in lines {
    if lines[..at].has(line) { continue }
    place = sentences.find(line) else continue
    if place < latest { return true }
    latest = place
  }

  false
}

// Finds the line that's most like the sentence, if they have at least half of their words in
// common.
fn closest(sentence: Str, lines: [Set<Text>]) -> Size? {
  if lines.is_empty() { return none }
  own = words.distinct_in(sentence)
  best = try lines.find_max_by(line => likeness(own, line))
  if likeness(own, lines[best]) >= 0.5 { best } else { none }
}

// The Dice coefficient, which runs from 0 to 1.
fn likeness(first: Set<Text>, second: Set<Text>) -> F64 {
  shared = first.count(word => second.has(word))
  if shared == 0 { 0.0 } else { F64(2 * shared) / F64(first.size + second.size) }
}
