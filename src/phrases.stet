// Reduces each message to the phrases that it has in common with other people's.
import fnv
import unicode
import ./messages { Message, Sender }
import ./words

// Shorter phrases often recur by chance, and one changed word spoils too many longer ones.
const phrase_words = 4

// The hash of a run of words, whatever their case and punctuation. A collision could only affect
// how messages are grouped, since the queue compares the sentences themselves.
pub type Phrase = u64

// All of a message's phrases, in ascending order.
pub data Phrasing {
  sender: Sender,
  phrases: List<Phrase>,
  prose_size: Size,  // how many of them come before the signature
}

// Just those of a message's phrases that enough senders use, in ascending order.
pub data Profile {
  sender: Sender,
  shared: List<Phrase>,
  prose_size: Size,  // as in its Phrasing, so this counts phrases that aren't shared too
}

pub fn phrasings(messages: [Message], ignored: Set<Text> = Set()) -> List<Phrasing> {
  messages.map(message => {
    Phrasing.of(message.sender, message.sentences.filter(sentence => not ignored.has(sentence)))
  })
}

fn Phrasing.of(sender: Sender, sentences: [Text]) -> Phrasing {
  end = prose_end(sentences)
  prose = phrases_of(sentences[..end])
  phrases = sorted_set(prose + phrases_of(sentences[end..]))
  Phrasing { sender, phrases, prose_size: prose.size }
}

pub fn keep_shared(take found: List<Phrasing>, min_senders: Int) -> List<Profile> {
  var counts = Map<Phrase, Int>()
  for _, own in List.filled_by(found.size, at => at).group_by(at => found[at].sender) {
    count_once(edit counts, own.flat_map(at => found[at].phrases))
  }

  var profiles = List<Profile>()
  for phrasing in take found {
    var shared = take phrasing.phrases
    shared.retain(phrase => counts[phrase] >= min_senders)
    profiles.push(Profile { sender: phrasing.sender, shared, prose_size: phrasing.prose_size })
  }

  profiles
}

// What follows the last punctuated sentence is taken to be a signature.
fn prose_end(sentences: [Text]) -> Size {
  last =
    sentences.find_last_where(sentence => [".", "?", "!"].any(stop => sentence.ends_with(stop)))
  if last is some(at) { at + 1 } else { sentences.size }
}

pub fn sender_count(profiles: [Profile], members: [Size]) -> Size {
  Set.of(members.map(at => profiles[at].sender)).size
}

// Returns how many senders use each phrase, among the profiles at these positions.
pub fn senders_by_phrase(profiles: [Profile], members: [Size]) -> Map<Phrase, Int> {
  var counts = Map<Phrase, Int>()
  for _, own in members.group_by(at => profiles[at].sender) {
    count_once(edit counts, own.flat_map(at => profiles[at].shared))
  }

  counts
}

// Counts each of one sender's phrases, however often they used it.
fn count_once(edit counts: Map<Phrase, Int>, take own: List<Phrase>) {
  for phrase in sorted_set(own) { counts.increment(phrase) }
}

// Counts the phrases that are in both of two ascending lists.
pub fn overlap(first: [Phrase], second: [Phrase]) -> Int {
  var count = 0, at = 0
  for phrase in first {
    while at < second.size and second[at] < phrase { at += 1 }
    if at < second.size and second[at] == phrase { count += 1 }
  }

  count
}

// A sentence that's too short for a phrase is one by itself.
pub fn phrases_of(sentences: [Text]) -> List<Phrase> {
  var phrases = List<Phrase>()
  for sentence in sentences {
    hashes = words.split(unicode.lower(sentence)).map(word => fnv.hash_64(word.text))
    if 0 < hashes.size < phrase_words { phrases.push(hash_of(hashes)) }
    for end in phrase_words..=hashes.size { phrases.push(hash_of(hashes[end - phrase_words..end])) }
  }

  sorted_set(phrases)
}

fn hash_of(hashes: [u64]) -> Phrase {
  var hash = fnv.hash_64("")
  for word in hashes { hash = fnv.hash_64(word.le_bytes(), earlier: hash) }
  hash
}

fn sorted_set(take phrases: List<Phrase>) -> List<Phrase> {
  phrases.sort()
  phrases.dedup()
  phrases
}
