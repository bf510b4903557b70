// Counts people and not messages, so that sending something again changes no count.
import ./messages { Message, Sender }
import ./relays { Route }

// The number of messages that are the first from their address.
pub spec fn address_count(messages: [Message]) -> Int {
  claim result >= 0

  last = messages.last() else return 0
  earlier = messages[..messages.size - 1]
  address_count(earlier) + Int(not earlier.any(message => message.sender == last.sender))
}

// The number of messages that are the first from their address to have this sentence.
pub spec fn writer_count(messages: [Message], sentence: Text) -> Int {
  claim result == 0 or messages.any(message => message.sentences.has(sentence))

  last = messages.last() else return 0
  earlier = messages[..messages.size - 1]
  writer_count(earlier, sentence)
    + Int(last.sentences.has(sentence) and not wrote(earlier, last.sender, sentence))
}

// The number of messages that are the first from their address, and came this way.
pub spec fn route_count(messages: [Message], route: Route) -> Int {
  last = messages.last() else return 0
  earlier = messages[..messages.size - 1]
  route_count(earlier, route)
    + Int(last.route == route and not earlier.any(message => message.sender == last.sender))
}

pub spec fn wrote(messages: [Message], sender: Sender, sentence: Text) -> Bool {
  any message in messages { message.sender == sender and message.sentences.has(sentence) }
}

pub spec fn is_only_writer(messages: [Message], sender: Sender, sentence: Text) -> Bool {
  every message in messages {
    message.sender == sender or not message.sentences.has(sentence)
  }
}

pub proof fn lone_writer_counts_once(messages: [Message], sender: Sender, sentence: Text) {
  require is_only_writer(messages, sender, sentence)
  claim writer_count(messages, sentence) == Int(wrote(messages, sender, sentence))

  if not messages.is_empty() {
    lone_writer_counts_once(messages[..messages.size - 1], sender, sentence)
  }
}

pub fn count(messages: [Message]) -> Size {
  claim result == address_count(messages)

  var seen = Set<Sender>()
  for at, message in messages {
    invariant every sender: Sender {
      seen.has(sender) == messages[..at].any(earlier => earlier.sender == sender)
    }

    seen.add(message.sender)
  }

  seen.size
}

// Each sender counts once, by the way that their first message came.
pub fn count_by_route(messages: [Message]) -> Map<Route, Int> {
  claim result.values().sum() == address_count(messages)
  claim every route: Route { (result.get(route) else 0) == route_count(messages, route) }

  var counts = Map<Route, Int>(), seen = Set<Sender>()
  for at, message in messages {
    invariant every sender: Sender {
      seen.has(sender) == messages[..at].any(earlier => earlier.sender == sender)
    }

    if not seen.has(message.sender) { counts.increment(message.route) }
    seen.add(message.sender)
  }

  counts
}

// The numbers of each sender's messages, in the mailbox's order.
pub type Sent = Map<Sender, List<Size>>

pub fn sent(messages: [Message]) -> Sent {
  var numbers: Sent = Map()
  for message in messages {
    numbers.get_or_insert(message.sender, []).push(message.number)
  }

  numbers
}

// Who has written each text.
pub type Tally { pub readonly writers: Map<Text, Set<Sender>> }

pub fn Tally.new() -> Tally { Tally { writers: Map() } }

pub fn Tally.count(self, text: Text) -> Size { @writers.get(text)?.size else 0 }

pub spec fn Tally.has(self, sender: Sender, text: Text) -> Bool {
  @writers.get(text) is some(writers) and writers.has(sender)
}

pub fn Tally.add(edit self, sender: Sender, text: Text) {
  claim every other: Text {
    @count(other)
      == (old self).count(other) + Int(other == text and not (old self).has(sender, text))
  }

  claim every writer: Sender {
    every other: Text {
      @has(writer, other) == ((old self).has(writer, other) or writer == sender and other == text)
    }
  }

  @writers.get_or_insert(text, Set()).add(sender)
}

fn Tally.add_all(edit self, sender: Sender, texts: [Text]) {
  claim every other: Text {
    @count(other)
      == (old self).count(other) + Int(texts.has(other) and not (old self).has(sender, other))
  }

  claim every writer: Sender {
    every other: Text {
      @has(writer, other)
        == ((old self).has(writer, other) or writer == sender and texts.has(other))
    }
  }

  for text in texts { @add(sender, text) }
}

pub fn Tally.of_sentences(messages: [Message]) -> Tally {
  claim every sentence: Text { result.count(sentence) == writer_count(messages, sentence) }
  claim every sender: Sender {
    every sentence: Text {
      result.has(sender, sentence) == wrote(messages, sender, sentence)
    }
  }

  var tally = Tally.new()
  for at, message in messages {
    invariant every sender: Sender {
      every sentence: Text {
        tally.has(sender, sentence) == wrote(messages[..at], sender, sentence)
      }
    }

    tally.add_all(message.sender, message.sentences)
  }

  tally
}
