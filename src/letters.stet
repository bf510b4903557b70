// Reconstructs the letter that a campaign's writers started from.
import ./blanks { blank, fits }
import ./messages { Message, Sender }
import ./senders { Tally, address_count, writer_count }

// A line that has blanks stands for many sentences, and each of those still differs from the
// letter.
pub data Line { text: Text, has_blanks: Bool = false }

pub data Letter { subject: Text?, lines: List<Line> }

// The letter's lines as one of this sender's messages has them.
data Draft { sender: Sender, lines: List<Line> }

// What a message in no campaign is compared with.
pub fn Letter.empty() -> Letter { Letter { subject: none, lines: [] } }

pub fn Letter.has(self, sentence: Text) -> Bool { @lines.has(Line { text: sentence }) }

// More than half of the senders wrote it, word for word.
pub spec fn is_common(messages: [Message], sentence: Text) -> Bool {
  2 * writer_count(messages, sentence) > address_count(messages)
}

// Two different addresses wrote all that the line says around its blanks.
pub spec fn has_two_writers(messages: [Message], line: Text) -> Bool {
  any first in messages {
    any second in messages {
      first.sender != second.sender and has_version(first, line) and has_version(second, line)
    }
  }
}

pub spec fn has_version(message: Message, line: Text) -> Bool {
  any sentence in message.sentences { fits(line, sentence) }
}

pub spec fn is_shared_subject(messages: [Message], subject: Text) -> Bool {
  any first in messages {
    any second in messages {
      first.sender != second.sender and first.subject == subject and second.subject == subject
    }
  }
}

pub fn Letter.of(messages: [Message]) -> Letter {
  claim every sentence: Text { result.has(sentence) == is_common(messages, sentence) }
  claim every line in result.lines {
    if line.has_blanks {
      line.text.contains(blank) or writer_count(messages, line.text) >= 2
    }
  }

  claim every line in result.lines {
    if line.has_blanks { has_two_writers(messages, line.text) }
  }

  claim if result.subject is some(subject) and address_count(messages) >= 2 {
    is_shared_subject(messages, subject)
  }

  sender_count = senders.count(messages)
  tally = Tally.of_sentences(messages)
  filled_in = blanks.find(tally, sender_count)
  prove every _, line in filled_in { has_two_writers(messages, line) }
  drafts = messages.map(message => Draft {
    sender: message.sender,
    lines: draft_of(message.sentences, tally, sender_count, filled_in),
  })

  Letter { subject: common_subject(messages, sender_count), lines: merge(drafts) }
}

// Returns the letter's lines as one message has them.
fn draft_of(
  sentences: [Text],
  tally: Tally,
  sender_count: Size,
  filled_in: Map<Text, Text>,
) -> List<Line> {
  claim every text: Text {
    result.has(Line { text }) == (sentences.has(text) and 2 * tally.count(text) > sender_count)
  }

  claim every line in result {
    if line.has_blanks { filled_in.values().has(line.text) }
  }

  sentences.filter_map(text => {
    if 2 * tally.count(text) > sender_count { return some(Line { text }) }
    filled_in.get(text).map(line => Line { text: line, has_blanks: true })
  })
}

fn common_subject(messages: [Message], sender_count: Size) -> Text? {
  claim if result is some(subject) and sender_count >= 2 { is_shared_subject(messages, subject) }

  var tally = Tally.new()
  for message in messages {
    invariant every subject: Text {
      tally.count(subject) == 0 or any other in messages {
        other.subject == subject and tally.has(other.sender, subject)
      }
    }

    invariant every subject: Text {
      tally.count(subject) < 2 or is_shared_subject(messages, subject)
    }

    tally.add(message.sender, message.subject)
  }

  messages.first_where(message => 2 * tally.count(message.subject) > sender_count)?.subject
}

// Starts from the draft that the most senders used. A line that it lacks goes after the one that it
// follows elsewhere.
fn merge(drafts: [Draft]) -> List<Line> {
  claim every line: Line {
    result.has(line) == drafts.any(draft => draft.lines.has(line))
  }

  var merged = commonest(drafts) else []
  for draft in drafts { insert_missing(edit merged, draft.lines) }

  merged
}

fn commonest(drafts: [Draft]) -> List<Line>? {
  claim if result is some(lines) { drafts.any(draft => draft.lines == lines) }

  var users = Map<List<Line>, Set<Sender>>()
  for draft in drafts { users.get_or_insert(draft.lines, Set()).add(draft.sender) }
  drafts.min_by(draft => (-users[draft.lines].size, draft.lines.size))?.lines
}

fn insert_missing(edit merged: List<Line>, draft: [Line]) {
  claim every line: Line {
    merged.has(line) == ((old merged).has(line) or draft.has(line))
  }

  var next = 0
  for line in draft {
    if merged.find(line) is some(at) {
      next = max(next, at + 1)
    } else {
      merged.insert(next, line)
      next += 1
    }
  }
}
