// The mail and the helpers that several modules' tests use.
import ./messages { Message }
import ./sentences

// Makes a message of each sender and text.
pub fn mailbox(mail: [(Text, Text)]) -> List<Message> {
  List.filled_by(mail.size, at => {
    Message { number: at + 1, sender: mail[at].0, sentences: sentences.split(mail[at].1) }
  })
}

// Gives each text a sender of its own.
pub fn with_senders(texts: [Text]) -> List<(Text, Text)> {
  List.filled_by(texts.size, at => ("writer {at}", texts[at]))
}

// Each copy of the wetlands letter is from another sender, and has one of these endings.
pub fn ending_in(endings: [Text]) -> List<Message> {
  mailbox(with_senders(endings.map(ending => "{wetlands} {ending}")))
}

// Finds the message's entry in a report's queue, and expects that there's no second one.
pub fn entry_for(message: Message, report: Str) -> Str? {
  entries = report.split_text("\n\n").filter(block => block.contains("  Message {message.number},"))
  expect entries.size <= 1
  entries.first()
}

pub type Writer = ann | bob | cy | dee | eve

pub const wetlands = """
  I urge you to support the Wetlands Protection Act. Marshes shield our towns from floods and storms.
  They also filter the water that our children drink. Please vote for the bill when it comes up.
  """

pub const transit = """
  Our county needs more buses on nights and weekends. Workers without cars are losing their jobs.
  Restore the transit money in this year's budget.
  """

pub const guns = "Please vote yes on the gun safety bill this week."
pub const postal = "Please protect the postal service from cuts in the budget."

// The two sentences of a gateway's banner, and a campaign site's footer.
pub const caution = "CAUTION: This email originated from outside of the organization."
pub const no_links = "Do not click links or open attachments unless you recognize the sender and know the content is safe."

pub const footer =
  "This message was sent through Civic Voice on behalf of a voter who lives in your state."
