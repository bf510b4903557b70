// Reconstructs the letter that a campaign's writers started from.
import ./messages { Message }
import ./senders { Tally, address_count, writer_count }

pub data Letter { subject: Text?, lines: List<Text> }

// What a message in no campaign is compared with.
pub fn Letter.empty() -> Letter { Letter { subject: none, lines: [] } }

pub fn Letter.has(self, sentence: Text) -> Bool { @lines.has(sentence) }

// More than half of the senders wrote it, word for word.
pub spec fn is_common(messages: [Message], sentence: Text) -> Bool {
  2 * writer_count(messages, sentence) > address_count(messages)
}

pub fn Letter.of(messages: [Message]) -> Letter {
  claim every sentence: Text { result.has(sentence) == is_common(messages, sentence) }

  sender_count = senders.count(messages)
  tally = Tally.of_sentences(messages)
  drafts = messages.map(message => {
    message.sentences.filter(sentence => 2 * tally.count(sentence) > sender_count)
  })

  Letter { subject: common_subject(messages, sender_count), lines: merge(drafts) }
}

fn common_subject(messages: [Message], sender_count: Size) -> Text? {
  var tally = Tally.new()
  for message in messages { tally.add(message.sender, message.subject) }
  messages.first_where(message => 2 * tally.count(message.subject) > sender_count)?.subject
}

// Starts from the commonest draft. A line that it lacks goes after the one that it follows
// elsewhere.
fn merge(drafts: [List<Text>]) -> List<Text> {
  claim every line: Text { result.has(line) == drafts.any(draft => draft.has(line)) }

  var merged = commonest(drafts) else []
  for at, draft in drafts {
    invariant every line in merged { drafts.any(each => each.has(line)) }
    invariant every done in drafts[..at] {
      every line in done { merged.has(line) }
    }

    insert_missing(edit merged, draft)
  }

  merged
}

fn commonest(drafts: [List<Text>]) -> List<Text>? {
  claim if result is some(draft) { drafts.has(draft) }

  var counts = Map<List<Text>, Int>()
  for draft in drafts { counts.increment(draft) }
  drafts.min_by(draft => (-counts[draft], draft.size))
}

fn insert_missing(edit merged: List<Text>, draft: [Text]) {
  claim every line: Text {
    merged.has(line) == ((old merged).has(line) or draft.has(line))
  }

  var next = 0
  for done, line in draft {
    invariant every other: Text {
      merged.has(other) == ((old merged).has(other) or draft[..done].has(other))
    }

    if merged.find(line) is some(at) {
      next = max(next, at + 1)
    } else {
      merged.insert(next, line)
      next += 1
    }
  }
}
