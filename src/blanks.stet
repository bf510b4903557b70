// Recovers the lines of a letter that each writer fills in, such as "I live in ___ and I vote."
import ./messages { Sender }
import ./phrases { Phrase, phrases_of }
import ./senders { Tally }
import ./words

pub const blank = "___"

// Maps each sentence that fills in such a line to that line. `tally` has one campaign's sentences.
pub fn find(tally: Tally, sender_count: Size) -> Map<Text, Text> {
  claim every _, line in result { line.contains(blank) or tally.count(line) >= 2 }

  var by_phrase = Map<Phrase, List<Str>>()
  for sentence, writers in tally.writers {
    if 2 * writers.size > sender_count { continue }
    for phrase in phrases_of([sentence]) { by_phrase.get_or_insert(phrase, []).push(sentence) }
  }

  var families = by_phrase.values().filter(family => 2 * writers_of(family, tally) > sender_count)
  families.sort_by(family => -family.size)

  var lines = Map<Text, Text>()
  for family in families {
    versions = family.filter(sentence => not lines.has(sentence))
    line = shared_line(versions, tally, sender_count) else continue
    for version in versions { lines[version] = line }
  }

  lines
}

// Blanks out the words that most senders don't use. If most are then left with less than half of
// their sentence, they only shared a turn of phrase, and there's no line.
fn shared_line(versions: [Str], tally: Tally, sender_count: Size) -> Text? {
  claim if result is some(line) { line.contains(blank) or tally.count(line) >= 2 }

  var usage = Tally.new()
  for version in versions {
    for word in words.split(version) {
      for writer in tally.writers[version] { usage.add(writer, word.text) }
    }
  }

  common = Set.of(usage.writers.keys().filter(word => 2 * usage.count(word) > sender_count))
  close = versions.filter(version => is_mostly(version, common))
  if 2 * writers_of(close, tally) <= sender_count { return none }

  var votes = Map<Text, Int>()
  for version in close {
    votes.get_or_insert(with_blanks(version, common), 0) += tally.count(version)
  }

  // A version that needs no blank reads as the campaign's own words, so it can't be one person's.
  votes.keys()
    .filter(line => line.contains(blank) or tally.count(line) >= 2)
    .max_by(line => votes[line])
}

fn is_mostly(sentence: Str, common: Set<Text>) -> Bool {
  own = words.split(sentence)
  2 * own.count(word => common.has(word.text)) >= own.size
}

// Replaces each run of words that aren't common with one blank.
fn with_blanks(sentence: Str, common: Set<Text>) -> Text {
  var line = "", done = 0, is_in_blank = false
  for word in words.split(sentence) {
    gap = sentence[done..word.offset]
    if common.has(word.text) {
      line.add("{gap}{word.text}")
    } else if not is_in_blank {
      line.add("{gap}{blank}")
    }

    is_in_blank = not common.has(word.text)
    done = word.offset + word.text.size
  }

  line + sentence[done..]
}

fn writers_of(sentences: [Str], tally: Tally) -> Size {
  var writers = Set<Sender>()
  for sentence in sentences { writers.add_all(tally.writers[sentence]) }
  writers.size
}
