// Recovers the lines of a letter that each writer fills in, such as "I live in ___ and I vote."
import ./messages { Sender }
import ./phrases { Phrase, phrases_of }
import ./senders { Tally }
import ./words

pub const blank = "___"

// Each try reads every version of a line, so trying all of its forms could take quadratic time.
const max_forms_tried = 10

// The sentence is the line, with anything or nothing in place of each blank and its spaces.
pub spec fn fits(line: [u8], sentence: [u8]) -> Bool {
  decreases line.size

  if line == sentence { return true }
  at = line.find_bytes(blank) else return false
  start = line[..at].trim_end()
  sentence.starts_with(start) and any next in start.size..sentence.size + 1 {
    fits(line[at + blank.size..].trim_start(), sentence[next..])
  }
}

// Two different people wrote sentences that fit the line.
pub spec fn fits_two_writers(tally: Tally, line: Text) -> Bool {
  any first: Sender {
    any second: Sender {
      first != second and fits_writer(tally, line, first) and fits_writer(tally, line, second)
    }
  }
}

pub spec fn fits_writer(tally: Tally, line: Text, writer: Sender) -> Bool {
  any sentence: Text { tally.has(writer, sentence) and fits(line, sentence) }
}

// Maps each sentence that fills in such a line to that line. `tally` has one campaign's sentences.
pub fn find(tally: Tally, sender_count: Size) -> Map<Text, Text> {
  claim every _, line in result { line.contains(blank) or tally.count(line) >= 2 }
  claim every _, line in result { fits_two_writers(tally, line) }

  var by_phrase = Map<Phrase, List<Str>>()
  for sentence, writers in tally.writers {
    if 2 * writers.size > sender_count { continue }
    for phrase in phrases_of([sentence]) { by_phrase.get_or_insert(phrase, []).push(sentence) }
  }

  // A long sentence has many phrases, which mostly give the same family.
  var families =
    Set.of(by_phrase.values()).keys().filter(family => 2 * writers_of(family, tally) > sender_count)
  families.sort_by(family => -family.size)

  var lines = Map<Text, Text>()
  for family in families {
    versions = family.filter(sentence => not lines.has(sentence))
    line = shared_line(versions, tally, sender_count) else continue
    for version in versions { lines[version] = line }
  }

  lines
}

// Blanks out the words that most senders don't use. If most are then left with less than half of
// their sentence, they only shared a turn of phrase, and there's no line.
fn shared_line(versions: [Str], tally: Tally, sender_count: Size) -> Text? {
  claim if result is some(line) { line.contains(blank) or tally.count(line) >= 2 }
  claim if result is some(line) { fits_two_writers(tally, line) }

  var usage = Tally.new()
  for version in versions {
    for word in words.split(version) {
      for writer in tally.writers[version] { usage.add(writer, word.text) }
    }
  }

  common = Set.of(usage.writers.keys().filter(word => 2 * usage.count(word) > sender_count))
  close = versions.filter(version => is_mostly(version, common))
  if 2 * writers_of(close, tally) <= sender_count { return none }

  var votes = Map<Text, Int>()
  for version in close {
    votes.get_or_insert(with_blanks(version, common), 0) += tally.count(version)
  }

  // All but the blanks reads as the campaign's own text, so it can't be one person's.
  forms = votes.keys()
    .filter(line => line.contains(blank) or tally.count(line) >= 2)
    .sorted_by(line => -votes[line])
  forms.first_items(max_forms_tried).first_where(line => is_shared(line, versions, tally))
}

fn is_shared(line: Text, versions: [Str], tally: Tally) -> Bool {
  claim if result { fits_two_writers(tally, line) }

  var first: Sender? = none
  for version in versions {
    invariant if first is some(known) { fits_writer(tally, line, known) }

    if not fills_in(line, version) { continue }
    for writer in tally.writers[version] {
      if first is some(other) and other != writer { return true }
      first = writer
    }
  }

  false
}

fn fills_in(line: [u8], sentence: [u8]) -> Bool {
  claim if result { fits(line, sentence) }

  var pattern = line, rest = sentence
  loop {
    invariant if fits(pattern, rest) { fits(line, sentence) }

    at = pattern.find_bytes(blank) else return pattern == rest
    start = pattern[..at].trim_end()
    if not rest.starts_with(start) { return false }
    pattern = pattern[at + blank.size..].trim_start()
    filling = filling_size(pattern, rest[start.size..]) else return false
    rest = rest[start.size + filling..]
  }
}

// Returns how much of the text a blank stands for, given what follows that blank in its line.
fn filling_size(after: [u8], text: [u8]) -> Size? {
  next_blank = after.find_bytes(blank) else return Size.of(text.size - after.size)
  text.find_bytes(after[..next_blank].trim_end())
}

fn is_mostly(sentence: Str, common: Set<Text>) -> Bool {
  own = words.split(sentence)
  2 * own.count(word => common.has(word.text)) >= own.size
}

// Replaces each run of words that aren't common with one blank.
fn with_blanks(sentence: Str, common: Set<Text>) -> Text {
  var line = "", done = 0, is_in_blank = false
  for word in words.split(sentence) {
    gap = sentence[done..word.offset]
    if common.has(word.text) {
      line.add("{gap}{word.text}")
    } else if not is_in_blank {
      line.add("{gap}{blank}")
    }

    is_in_blank = not common.has(word.text)
    done = word.offset + word.text.size
  }

  line + sentence[done..]
}

fn writers_of(sentences: [Str], tally: Tally) -> Size {
  var writers = Set<Sender>()
  for sentence in sentences { writers.add_all(tally.writers[sentence]) }
  writers.size
}
