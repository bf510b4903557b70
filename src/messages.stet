import unicode
import ./mail_reader { Mail, Unread }
import ./sentences

// An address in lower case. Messages that have none share the empty one, so they're one sender's.
pub type Sender = Text

pub data Message {
  number: Size,  // its place in the mailbox, from 1
  sender: Sender,
  name: Text = "",
  date: Text = "",
  subject: Text = "",
  sentences: List<Text>,
  unread: List<Unread> = [],
}

// The message has what the mail says: the sentences of all of its parts, and no others.
pub spec fn is_made_from(message: Message, mail: Mail) -> Bool {
  message.sender == unicode.lower(mail.address)
    and message.subject == sentences.normalize(mail.subject)
    and message.unread == mail.unread
    and every sentence: Text {
      message.sentences.has(sentence)
        == any text in mail.texts { sentences.split(text).has(sentence) }
    }
}

// There's one message for each piece of mail, numbered by its place.
pub spec fn are_made_from(messages: [Message], mailbox: [Mail]) -> Bool {
  messages.size == mailbox.size and every at, message in messages {
    message.number == at + 1 and is_made_from(message, mailbox[at])
  }
}

pub fn from_mailbox(take mailbox: List<Mail>) -> List<Message> {
  claim are_made_from(result, old mailbox)

  var messages = List<Message>()
  for at, mail in take mailbox { messages.push(Message.of(at + 1, mail)) }

  messages
}

fn Message.of(number: Size, mail: Mail) -> Message {
  claim result.number == number and is_made_from(result, mail)

  Message {
    number,
    sender: unicode.lower(mail.address),
    name: sentences.normalize(mail.name),
    date: mail.date,
    subject: sentences.normalize(mail.subject),
    sentences: sentences_of(mail.texts),
    unread: mail.unread,
  }
}

// A plain part and an HTML one mostly say the same, so each part adds only its new sentences.
fn sentences_of(texts: [Text]) -> List<Text> {
  claim every sentence: Text {
    result.has(sentence) == any text in texts { sentences.split(text).has(sentence) }
  }

  var found = List<Text>(), seen = Set<Text>()
  for text in texts {
    invariant every sentence: Text { seen.has(sentence) == found.has(sentence) }

    fresh = sentences.split(text).filter(sentence => not seen.has(sentence))
    seen.extend(fresh)
    found.append(fresh)
  }

  found
}
