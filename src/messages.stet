import unicode
import ./mail_reader { Mail, Unread }
import ./relays { Relays, Route }
import ./sentences

// An address in lower case. Messages that have none share the empty one, so they're one sender's.
pub type Sender = Text

pub data Message {
  number: Size,  // its place in the mailbox, from 1
  sender: Sender,
  name: Text = "",
  route: Route = :direct,
  date: Text = "",
  subject: Text = "",
  sentences: List<Text>,
  unread: List<Unread> = [],
}

// The sender is From's address, unless that's a relay's and Reply-To has one.
pub spec fn has_sender_of(message: Message, mail: Mail, relays: Relays) -> Bool {
  from = unicode.lower(mail.address)
  if not relays.has(from) { return message.route == :direct and message.sender == from }
  message.route == :via(from)
    and message.sender
      == if mail.reply_address == "" { from } else { unicode.lower(mail.reply_address) }
}

// The message has what the mail says: the sentences of all of its parts, and no others.
pub spec fn is_made_from(message: Message, mail: Mail, relays: Relays) -> Bool {
  has_sender_of(message, mail, relays)
    and message.subject == sentences.normalize(mail.subject)
    and message.unread == mail.unread
    and every sentence: Text {
      message.sentences.has(sentence)
        == any text in mail.texts { sentences.split(text).has(sentence) }
    }
}

// There's one message for each piece of mail, numbered by its place.
pub spec fn are_made_from(messages: [Message], mailbox: [Mail], relays: Relays) -> Bool {
  messages.size == mailbox.size and every at, message in messages {
    message.number == at + 1 and is_made_from(message, mailbox[at], relays)
  }
}

pub fn from_mailbox(take mailbox: List<Mail>, relays: Relays) -> List<Message> {
  claim are_made_from(result, old mailbox, relays)
  claim every at, mail in old mailbox {
    Message.of(at + 1, mail, relays) returns _ and result[at] == Message.of(at + 1, mail, relays)
  }

  var messages = List<Message>()
  for at, mail in take mailbox { messages.push(Message.of(at + 1, mail, relays)) }

  messages
}

// The report is written from the messages, so the Reply-To of direct mail plays no part in it.
pub proof fn only_a_relays_reply_to_counts(mailbox: List<Mail>, other: List<Mail>, relays: Relays) {
  require mailbox.size == other.size and every at, mail in mailbox {
    if relays.has(unicode.lower(mail.address)) {
      other[at] == mail
    } else {
      other[at]
        == Mail { ..mail, reply_address: other[at].reply_address, reply_name: other[at].reply_name }
    }
  }

  claim from_mailbox(mailbox, relays) == from_mailbox(other, relays)
}

fn Message.of(number: Size, mail: Mail, relays: Relays = Set()) -> Message {
  claim result.number == number and is_made_from(result, mail, relays)

  route = Route.of(mail.address, relays)
  (address, name) = writer_of(mail, route)
  Message {
    number,
    sender: unicode.lower(address),
    name,
    route,
    date: mail.date,
    subject: sentences.normalize(mail.subject),
    sentences: sentences_of(mail.texts),
    unread: mail.unread,
  }
}

// Returns the writer's address and name.
fn writer_of(mail: Mail, route: Route) -> (Str, Text) {
  name = sentences.normalize(mail.name)
  if route is :direct or mail.reply_address.is_empty() { return (mail.address, name) }

  reply_name = sentences.normalize(mail.reply_name)
  (mail.reply_address, if reply_name.is_empty() { name } else { reply_name })
}

// A plain part and an HTML one mostly say the same, so each part adds only its new sentences.
fn sentences_of(texts: [Text]) -> List<Text> {
  claim every sentence: Text {
    result.has(sentence) == any text in texts { sentences.split(text).has(sentence) }
  }

  var found = List<Text>(), seen = Set<Text>()
  for text in texts {
    invariant every sentence: Text { seen.has(sentence) == found.has(sentence) }

    fresh = sentences.split(text).filter(sentence => not seen.has(sentence))
    seen.extend(fresh)
    found.append(fresh)
  }

  found
}
