// Orders the reading queue, so that the most personal writing comes first.
import unicode
import ./alignment { Passage }
import ./east_asian
import ./reading_queue { Queue, Reading, Source }
import ./senders { Tally }
import ./words

// Something that wasn't read may be a whole letter, so it counts as a short paragraph.
const unread_words = 25

// What every reordering is tallied as. No sentence or subject has a line break, so none can match
// it.
const reordering = "\nreordered"

const plea_words: Set<Text> =
  Set.of(["i", "me", "my", "we", "our", "you", "your", "please", "help", "need"])

pub data Entry {
  reading: Reading,
  sources: List<Source>,
  weight: F64,
  terms: List<Text> = [],  // those that make it urgent, which the urgency module finds
}

pub fn Entry.is_urgent(self) -> Bool { not @terms.is_empty() }

pub fn rank(queue: Queue) -> List<Entry> {
  claim result.size == queue.size and not result.any(entry => entry.is_urgent())
  claim every reading, sources in queue {
    result.any(entry => entry.reading == reading and entry.sources == sources)
  }

  var tally = Tally.new()
  for reading, _ in queue {
    for (text, _) in contributions(reading) { tally.add(reading.sender, text) }
  }

  var entries =
    queue.map((reading, sources) => Entry { reading, sources, weight: weigh(reading, tally) })
  entries.sort_by(entry => (-entry.weight, entry.sources[0].number))
  entries
}

// Words are divided among all who wrote them, so that a campaign's optional paragraph or "Sent from
// my iPhone" weighs almost nothing.
fn weigh(reading: Reading, tally: Tally) -> F64 {
  var weight = 0.0
  for (text, worth) in contributions(reading) { weight += F64(worth) / F64(tally.count(text)) }
  weight
}

// Lists each thing that the writer did, apart from signing, and how many words it's worth.
fn contributions(reading: Reading) -> List<(Text, Int)> {
  var found = List<(Text, Int)>(), is_signature = false
  for passage in reading.passages {
    is_signature = is_signature_line(passage.text, reading, follows_signature: is_signature)
    if not is_signature { found.push((passage.text, new_words(passage))) }
  }

  if reading.subject is some(subject) {
    found.push((subject, new_words(Passage { text: subject })))
  }

  for line in reading.omitted { found.push((line, 1)) }
  if reading.is_reordered { found.push((reordering, 1)) }
  for unread in reading.unread { found.push(("{unread}", unread_words)) }
  found
}

// A change that adds no word, such as dropping a "not", counts as one.
fn new_words(passage: Passage) -> Int {
  original = words.distinct_in(passage.original else "")
  max(words.distinct_in(passage.text).count(word => not original.has(word)), 1)
}

// Some people put a capital on every word, so capitals alone don't make a signature.
fn is_signature_line(text: Str, reading: Reading, follows_signature: Bool) -> Bool {
  if not is_name_or_address(text) or words.distinct_in(text).has_any(plea_words) { return false }
  is_sentence = text.bytes.last() is some('.' | '?' | '!') and not text.bytes.any(c => c.is_digit())
  names_writer(text, reading) or follows_signature and not is_sentence
}

// Accepts "Ann Lee 12 Elm Road, Troy, NY", but neither "Help me" nor "HELP ME".
fn is_name_or_address(text: Str) -> Bool {
  text.words().all(word => {
    letters = word.char_list().filter(c => unicode.is_letter(c))
    first = letters.first() else return true
    if letters.any(east_asian.is_unspaced) { return false }
    is_shouted = letters.size > 3 and letters.all(c => unicode.is_upper(c))
    word.has('@') or word[0].is_digit() or unicode.is_upper(first) and not is_shouted
  })
}

fn names_writer(text: Str, reading: Reading) -> Bool {
  name = words.distinct_in(reading.name)
  (user, _) = reading.sender.cut('@')
  words.distinct_in(text).any(word => name.has(word) or word.size >= 3 and user.contains(word))
}
