// Mail that several modules' tests use.
import ./messages { Message }
import ./sentences

// Makes a message of each sender and text.
pub fn mailbox(mail: [(Text, Text)]) -> List<Message> {
  List.filled_by(mail.size, at => {
    Message { number: at + 1, sender: mail[at].0, sentences: sentences.split(mail[at].1) }
  })
}

pub type Writer = ann | bob | cy | dee | eve
