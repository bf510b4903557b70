import unicode
import ./mail_reader { Mail, Unread }
import ./sentences

// An address in lower case. Messages that have none share the empty one, so they're one sender's.
pub type Sender = Text

pub data Message {
  number: Size,  // its place in the mailbox, from 1
  sender: Sender,
  name: Text = "",
  date: Text = "",
  subject: Text = "",
  sentences: List<Text>,
  unread: List<Unread> = [],
}

pub fn Message.of(number: Size, mail: Mail) -> Message {
  Message {
    number,
    sender: unicode.lower(mail.address),
    name: sentences.normalize(mail.name),
    date: mail.date,
    subject: sentences.normalize(mail.subject),
    sentences: sentences_of(mail.texts),
    unread: mail.unread,
  }
}

// A plain part and an HTML one mostly say the same, so each part adds only its new sentences.
fn sentences_of(texts: [Text]) -> List<Text> {
  var found = List<Text>(), seen = Set<Text>()
  for text in texts {
    fresh = sentences.split(text).filter(sentence => not seen.has(sentence))
    seen.extend(fresh)
    found.append(fresh)
  }

  found
}
