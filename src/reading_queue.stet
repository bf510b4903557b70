// Decides what staff have to read.
import ./alignment { Passage, align, is_reordered, lacks, reorders }
import ./campaigns { Campaign, SortedMail }
import ./letters { Letter }
import ./mail_reader { Unread }
import ./messages { Message, Sender }
import ./senders { wrote }

// What there is to read in a message. Sending the message again gives an equal one.
pub data Reading {
  sender: Sender,
  name: Text,
  campaign: Size?,  // its number in the report, from 1
  subject: Text?,   // none if it's empty or the campaign's
  passages: List<Passage>,
  omitted: List<Text>,
  is_reordered: Bool,
  unread: List<Unread>,
}

// Where to find a message in the mailbox.
pub data Source { number: Size, date: Text }

pub type Queue = Map<Reading, List<Source>>

// The queue has an entry for the message, with all that it says beyond the letter.
pub spec fn covers(queue: Queue, message: Message, letter: Letter, campaign: Size?) -> Bool {
  any reading, sources in queue {
    sources.any(source => source.number == message.number)
      and reading.campaign == campaign
      and is_complete(reading, message, letter)
  }
}

pub spec fn is_complete(reading: Reading, message: Message, letter: Letter) -> Bool {
  reading.sender == message.sender
    and reading.unread == message.unread
    and (reading.is_reordered or not reorders(message.sentences, letter))
    and (message.subject == ""
      or letter.subject == message.subject
      or reading.subject == message.subject)
    and (every line: Text {
      if lacks(message.sentences, letter, line) { shows_loss(reading, line) }
    })
    and every sentence in message.sentences {
      letter.has(sentence) or reading.passages.any(passage => passage.text == sentence)
    }
}

pub spec fn shows_loss(reading: Reading, line: Text) -> Bool {
  reading.omitted.has(line) or reading.passages.any(passage => passage.original == line)
}

pub spec fn adds_nothing(message: Message, letter: Letter) -> Bool {
  message.unread.is_empty()
    and not reorders(message.sentences, letter)
    and (every line: Text { not lacks(message.sentences, letter, line) })
    and (message.subject == "" or letter.subject == message.subject)
    and every sentence in message.sentences { letter.has(sentence) }
}

// The entry quotes only what its sender wrote in these messages.
pub spec fn is_drawn_from(reading: Reading, messages: [Message]) -> Bool {
  every passage in reading.passages { wrote(messages, reading.sender, passage.text) }
}

pub fn build(mail: SortedMail) -> Queue {
  claim every at, campaign in mail.campaigns {
    every message in campaign.messages {
      adds_nothing(message, campaign.letter) or covers(result, message, campaign.letter, at + 1)
    }
  }

  claim every message in mail.individual { covers(result, message, Letter.empty(), none) }
  claim every reading, _ in result {
    every at, campaign in mail.campaigns {
      if reading.campaign == at + 1 { is_drawn_from(reading, campaign.messages) }
    }
  }

  var queue: Queue = Map()
  for at, campaign in mail.campaigns {
    add_all(edit queue, campaign.messages, campaign.letter, campaign: at + 1)
  }

  add_all(edit queue, mail.individual, Letter.empty(), campaign: none)
  queue
}

fn add_all(edit queue: Queue, messages: [Message], letter: Letter, campaign: Size?) {
  claim every message in messages {
    covers(queue, message, letter, campaign)
      or campaign is not none and adds_nothing(message, letter)
  }

  claim keeps(old queue, queue)
  claim every reading, _ in queue {
    (old queue).has(reading) or reading.campaign == campaign and is_drawn_from(reading, messages)
  }

  for message in messages {
    reading = Reading.of(message, letter, campaign)
    if campaign is none or not reading.is_empty() { add(edit queue, message, reading) }
  }
}

fn add(edit queue: Queue, message: Message, reading: Reading) {
  claim every letter: Letter {
    if is_complete(reading, message, letter) { covers(queue, message, letter, reading.campaign) }
  }

  claim keeps(old queue, queue)
  claim every other, _ in queue { other == reading or (old queue).has(other) }

  queue.get_or_insert(reading, []).push(Source { number: message.number, date: message.date })
}

spec fn keeps(before: Queue, after: Queue) -> Bool {
  every message: Message {
    every letter: Letter {
      every campaign: Size? {
        if covers(before, message, letter, campaign) { covers(after, message, letter, campaign) }
      }
    }
  }
}

fn Reading.of(message: Message, letter: Letter, campaign: Size?) -> Reading {
  claim is_complete(result, message, letter) and result.campaign == campaign
  claim every passage in result.passages { message.sentences.has(passage.text) }

  aligned = align(message.sentences, letter)
  has_own_subject = message.subject != "" and letter.subject != message.subject
  Reading {
    sender: message.sender,
    name: message.name,
    campaign,
    subject: if has_own_subject { message.subject } else { none },
    passages: aligned.passages,
    omitted: aligned.omitted,
    is_reordered: is_reordered(message.sentences, letter),
    unread: message.unread,
  }
}

fn Reading.is_empty(self) -> Bool {
  @subject is none
    and @passages.is_empty()
    and @omitted.is_empty()
    and not @is_reordered
    and @unread.is_empty()
}
