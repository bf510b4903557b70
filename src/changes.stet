// Counts the changes that many of a campaign's senders made, since those may reverse its letter.
import ./alignment { Passage }
import ./campaigns { SortedMail }
import ./grouping { MinSenders }
import ./letters { Letter }
import ./messages { Sender }
import ./reading_queue { Queue, Reading }
import ./senders { is_only_writer }

const max_per_line = 3

// A sentence that was written in place of a line of a campaign's letter.
pub data Change { campaign: Size, original: Text, text: Text }

pub data SharedChange { change: Change, senders: Set<Sender> }

pub spec fn shows(reading: Reading, change: Change) -> Bool {
  reading.campaign == change.campaign
    and change.text != change.original
    and reading.passages.has(Passage { text: change.text, original: change.original })
}

pub spec fn is_made_by(queue: Queue, change: Change, sender: Sender) -> Bool {
  any reading, _ in queue { reading.sender == sender and shows(reading, change) }
}

// However often someone sends a change, it's never shown under the campaign if nobody else wrote
// it.
pub proof fn a_lone_change_stays_personal(
  mail: SortedMail,
  min_senders: MinSenders,
  at: Size,
  sender: Sender,
  plea: Text,
) {
  require at < mail.campaigns.size and is_only_writer(mail.campaigns[at].messages, sender, plea)

  spec queue = reading_queue.build(mail)
  spec found = find(queue, min_senders)
  claim every shown in commonest(found, at + 1, mail.campaigns[at].letter) {
    shown.change.text != plea
  }

  prove every each in found {
    if each.change.campaign == at + 1 and each.change.text == plea {
      every writer in each.senders { writer == sender }
    }
  }

  prove every each in found { each.senders.keys()[0] != each.senders.keys()[1] }
}

// Returns each change that enough senders made, in the order of their earliest messages.
pub fn find(queue: Queue, min_senders: MinSenders) -> List<SharedChange> {
  claim every found in result {
    found.senders.size >= min_senders and every sender: Sender {
      found.senders.has(sender) == is_made_by(queue, found.change, sender)
    }
  }

  var made = Map<Change, Set<Sender>>()
  for reading, _ in queue {
    invariant every change: Change {
      every sender: Sender {
        records(made, change, sender) == any done, _ in queue {
          not _rest.has(done) and done.sender == sender and shows(done, change)
        }
      }
    }

    record(edit made, reading.sender, changes_in(reading))
  }

  made
    .filter((_, senders) => senders.size >= min_senders)
    .map((change, senders) => SharedChange { change, senders })
}

spec fn records(made: Map<Change, Set<Sender>>, change: Change, sender: Sender) -> Bool {
  made.get(change) is some(writers) and writers.has(sender)
}

fn record(edit made: Map<Change, Set<Sender>>, sender: Sender, changes: [Change]) {
  claim every change: Change {
    every writer: Sender {
      records(made, change, writer)
        == (records(old made, change, writer) or writer == sender and changes.has(change))
    }
  }

  for change in changes { made.get_or_insert(change, Set()).add(sender) }
}

// A line that has no majority is queued even as the letter words it, but that isn't a change.
fn changes_in(reading: Reading) -> List<Change> {
  claim every change: Change { result.has(change) == shows(reading, change) }

  campaign = reading.campaign else return []
  reading.passages.filter_map(passage => {
    original = try passage.original
    if passage.text == original { return none }
    some(Change { campaign, original, text: passage.text })
  })
}

// Chooses each line's commonest changes, in the letter's order. A refrain gets them only once.
pub fn commonest(found: [SharedChange], campaign: Size, letter: Letter) -> List<SharedChange> {
  claim every chosen in result { found.has(chosen) and chosen.change.campaign == campaign }

  own = found.filter(each => each.change.campaign == campaign).sorted_by(each => -each.senders.size)
  var chosen = List<SharedChange>()
  for line in Set.of(letter.lines.map(line => line.text)) {
    chosen.extend(own.filter(each => each.change.original == line).first_items(max_per_line))
  }

  chosen
}
