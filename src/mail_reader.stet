// Reads a mailbox with Python's mailbox and email modules. mail_reader.py answers the port.
import grants

// One message, decoded but otherwise as it was written. A missing header is empty.
pub data Mail {
  address: Text,
  name: Text,
  date: Text,
  subject: Text,
  texts: List<Text>,  // one for each part that has text
  unread: List<Unread>,
  reply_address: Text = "",  // These two are Reply-To's, as `address` and `name` are From's.
  reply_name: Text = "",
}

// Something in a message that a person has to open the original to see.
pub type Unread =
  | attachment(name: Text, checksum: u32)  // Many different files have the same name.
  | damage(reason: Text)

pub data Unreadable { reason: Text }

pub port MailReader {
  // Reads an mbox file or a Maildir folder.
  read(mailbox: grants.Readable) readonly within forever -> ok(List<Mail>) | failed(Unreadable)
}
