// Counts the changes that many of a campaign's senders made, since those may reverse its letter.
import ./grouping { MinSenders }
import ./letters { Letter }
import ./messages { Sender }
import ./reading_queue { Queue, Reading }

const max_per_line = 3

// A sentence that was written in place of a line of a campaign's letter.
pub data Change { campaign: Size, original: Text, text: Text }

pub data SharedChange { change: Change, senders: Set<Sender> }

// Returns each change that enough senders made, in the order of their earliest messages.
pub fn find(queue: Queue, min_senders: MinSenders) -> List<SharedChange> {
  var made = Map<Change, Set<Sender>>()
  for reading, _ in queue {
    for change in changes_in(reading) { made.get_or_insert(change, Set()).add(reading.sender) }
  }

  made
    .filter((_, senders) => senders.size >= min_senders)
    .map((change, senders) => SharedChange { change, senders })
}

// A line that has no majority is queued even as the letter words it, but that isn't a change.
fn changes_in(reading: Reading) -> List<Change> {
  campaign = reading.campaign else return []
  reading.passages.filter_map(passage => {
    original = try passage.original
    if passage.text == original { return none }
    some(Change { campaign, original, text: passage.text })
  })
}

// Chooses each line's commonest changes, in the letter's order. A refrain gets them only once.
pub fn commonest(found: [SharedChange], campaign: Size, letter: Letter) -> List<SharedChange> {
  own = found.filter(each => each.change.campaign == campaign).sorted_by(each => -each.senders.size)
  var chosen = List<SharedChange>()
  for line in Set.of(letter.lines.map(line => line.text)) {
    chosen.extend(own.filter(each => each.change.original == line).first_items(max_per_line))
  }

  chosen
}
