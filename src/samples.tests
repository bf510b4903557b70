// Mail that several modules' tests use.
import ./messages { Message }
import ./sentences

// Makes a message of each sender and text.
pub fn mailbox(mail: [(Text, Text)]) -> List<Message> {
  List.filled_by(mail.size, at => {
    Message { number: at + 1, sender: mail[at].0, sentences: sentences.split(mail[at].1) }
  })
}

pub type Writer = ann | bob | cy | dee | eve

pub const wetlands = """
  I urge you to support the Wetlands Protection Act. Marshes shield our towns from floods and storms.
  They also filter the water that our children drink. Please vote for the bill when it comes up.
  """

pub const transit = """
  Our county needs more buses on nights and weekends. Workers without cars are losing their jobs.
  Restore the transit money in this year's budget.
  """
