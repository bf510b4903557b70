import ./samples { Writer, ending_in, entry_for, mailbox, transit, wetlands, with_senders }
import ./sentences

expect write([], 3) == """
  Mailbox: 0 messages from 0 senders
  Campaigns: 0
  In no campaign: 0 messages from 0 senders
  Reading queue: 0 entries

  """

test "an entry shows its repeats and what wasn't read, without control characters" {
  message = Message {
    number: 1,
    sender: "",
    sentences: ["Help\u{1b}[2J."],
    unread: [:attachment("a\nb.pdf", 0), :damage("it's malformed")],
  }

  expect write([message, Message { ..message, number: 2 }], 3).ends_with("""
    1. (no address), no campaign
      Message 1, undated
      Message 2, undated
      Wrote:    Help\u{fffd}[2J.
      Attached: a\u{fffd}b.pdf (open the original)
      Damaged:  it's malformed (open the original)

    """)
}

test "an entry shows a line that was left out" {
  cut = "Marshes shield our towns from floods and storms."
  mail = mailbox([("ann", wetlands), ("bob", wetlands), ("cy", wetlands.replace(cut, ""))])
  expect write(mail, 3).ends_with("""
    1. <cy>, campaign 1
      Message 3, undated
      Left out: {cut}

    """)
}

test "another order is shown between what was left out and what wasn't read" {
  var mail = mailbox([("ann", wetlands), ("bob", wetlands), ("cy", wetlands)])
  cut = mail[2].sentences.remove(3)
  mail[2].sentences.swap(0, 1)
  mail[2].unread = [:attachment("plea.pdf", 0)]
  expect write(mail, 3).ends_with("""
      Left out: {cut}
      Order:    differs from the letter (open the original)
      Attached: plea.pdf (open the original)

    """)
}

table Form | text: Str {
  wetlands | wetlands
  transit  | transit
  blank    | ""
}

table Edit | before: Str  | after: Str {
  oppose   | "support"    | "oppose"
  shout    | "buses"      | "BUSES"
  cut      | "Marshes shield our towns from floods and storms." | ""
  troy     | "Our county" | "Troy"
  rome     | "Our county" | "Rome"
}

table Note      | text: Str {
  plea          | "My son is ill and nobody will help."
  thanks        | "Thanks."
  second_letter | transit
}

data Draft { writer: Writer, form: Form, change: Edit?, note: Note? }

fn Draft.text(self) -> Text {
  var text: Text = @form.text
  if @change is some(change) { text = text.replace(change.before, change.after) }
  "{text} {@note?.text else ""}"
}

// Returns the rest of each line that starts with one of these labels.
fn labeled(block: Str, labels: [Str]) -> List<Text> {
  block.lines().filter_map(line => {
    (label, rest) = line.trim().cut(' ')
    if labels.has(label) { some("{(try rest).trim()}") } else { none }
  })
}

fn has_majority(messages: [Message], sentence: Text) -> Bool {
  writers = messages.filter(message => message.sentences.has(sentence)).map(each => each.sender)
  2 * Set.of(writers).size > Set.of(messages.map(each => each.sender)).size
}

test "the printed report accounts for every sentence, named or not" (
  drafts: List<Draft>,
  named: Draft?,
) {
  mail = mailbox(drafts.map(draft => ("{draft.writer}", draft.text())))
  min_senders = each(2, 3)
  ignored = Set.of(sentences.split(named?.text() else ""))
  sorted = campaigns.sort(mail, min_senders, ignored)
  report = write(mail, min_senders, ignored)
  blocks = report.split_text("\n\n").list()
  letters =
    blocks.filter(block => block.starts_with("CAMPAIGN")).map(block => labeled(block, ["|"]))
  for message in mail {
    entry = entry_for(message, report) else {
      expect letters.any(letter => Set.of(letter) == Set.of(message.sentences))
      continue
    }

    campaign = entry.lines()[0].words().last()?.to_int()

    // A line that has no majority is queued in every wording, even the one that the letter shows.
    letter: List<Text> = if campaign is some(number) {
      letters[number - 1].filter(line => has_majority(sorted.campaigns[number - 1].messages, line))
    } else {
      []
    }

    quoted = labeled(entry, ["Added:", "Changed:", "Wrote:"])
    expect quoted.filter(sentence => not letter.has(sentence))
      == message.sentences.filter(sentence => not letter.has(sentence))

    // Of the letter's own lines, only spare copies are quoted, and only as changes.
    for line in letter {
      spare = message.sentences.count(each => each == line) - letter.count(each => each == line)
      expect quoted.count(each => each == line) <= max(spare, 0)
      expect not labeled(entry, ["Added:", "Wrote:"]).has(line)
    }
  }
}

test "any text at all can be sorted" (texts: List<(Writer, Text)>) {
  mail = mailbox(texts.map(((writer, text)) => ("{writer}", "{wetlands} {text}")))
  expect write(mail, 2).starts_with("Mailbox: {mail.size} ")
}

// Returns the letter's lines after the wetlands text, when each sender ends it in one of these
// ways.
fn common_ending(endings: [Text]) -> List<Text> {
  labeled(write(ending_in(endings), 3), ["|"])[sentences.split(wetlands).size..]
}

test "one sender's wording isn't printed as the campaign's, even if most use each of its words" {
  expect common_ending([
    "I want you to vote for the bill.",
    "I want you to vote for the bill today.",
    "I do not want you to vote for the bill.",
  ]) == ["I want you to vote for the bill ___."]

  mail = mailbox([
    ("ann", transit.replace("Our county", "Troy")),
    ("eve", "{transit.replace("Our county", "Troy")} {transit}"),
    ("ann", transit.replace("Our county", "Rome")),
    ("ann", transit.replace("buses", "BUSES")),
  ])
  expect not labeled(write(mail, 2), ["|"]).has(sentences.split(transit)[0])
}

test "a blank doesn't let one sender's wording or marks into the letter" {
  expect common_ending([
    "I want you to vote for the bill {each("___ !!!", "now 😡")}",
    "I want you to vote for the bill today.",
    "I do not want you to vote for the bill.",
  ]).is_empty()
}

test "a line keeps its blank though one sender didn't fill it in" {
  expect common_ending(["___", "Rome", "Utica"].map(town => "I live and vote in {town}."))
    == ["I live and vote in ___."]
}

test "a wording that several senders share may stand for a line that has no majority" {
  expect common_ending([
    "Please vote for the bill.",
    "Please vote for the bill.",
    "Please vote for the bill!",
    "Please do vote for the bill.",
  ]) == ["Please vote for the bill."]
}

test "a wording that only half of the senders share is queued, though the letter shows it" {
  report = write(
    mailbox([
      ("eve", transit),
      ("ann", transit.replace("Our county", "Rome")),
      ("dee", transit),
      ("bob", transit.replace("buses", "BUSES")),
    ]),
    2,
  )
  wording = sentences.split(transit)[0]
  expect labeled(report, ["|"]).has(wording)
  expect labeled(report, ["Changed:"]).count(text => text == wording) == 2
  expect not report.contains("Changed by")
}

table Stance | text: Str {
  support    | "support"
  oppose     | "oppose"
  amend      | "amend"
  delay      | "delay"
  shout      | "SUPPORT"
}

// A copy of one of two letters that have a line in common. Its writer may reword that and another.
data Variation { writer: Writer, is_transit: Bool, first: Stance, second: Stance, town: Stance? }

fn Variation.text(self) -> Text {
  form = if @is_transit { transit } else { wetlands }
  ending = if @town is some(town) { "Towns like ours {town.text} it." } else { "" }
  "We all {@first.text} this bill. {form} We all {@second.text} this bill. {ending}"
}

// Returns the line of the letter that a marked change started from.
fn unmarked(marked: Str) -> Text {
  kept = marked.split_text("[+").map(piece => "{piece.cut_text("+]").1 else piece}")
  kept.join("").replace("[-", "").replace("-]", "")
}

// Counts by hand, as staff would: returns who made each change that a campaign's entries show, with
// the change of the earliest message first.
fn changers(report: Str, campaign: Int, mail: [Message]) -> Map<Text, Set<Text>> {
  var found = Map<Text, Set<Text>>()
  for message in mail {
    entry = entry_for(message, report) else continue
    if not entry.lines()[0].ends_with(", campaign {campaign}") { continue }
    for line in entry.lines() {
      marked = line.strip_prefix(" ".repeat(12)) else continue
      if unmarked(marked) != marked { found.get_or_insert(marked, Set()).add(message.sender) }
    }
  }

  found
}

test "below each letter are the commonest changes in its entries, and nothing else" (
  variations: List<Variation>,
) {
  // Unchanged copies keep the letters as they are. With few, the reworded lines get blanks.
  copies = List.filled_by(each(0, 4, 12), at => {
    plain = Variation {
      writer: :ann,
      is_transit: at % 2 == 0,
      first: :support,
      second: :support,
      town: none,
    }

    plain.text()
  })

  mail = mailbox(
    variations.map(variation => ("{variation.writer}", variation.text())) + with_senders(copies)
  )
  min_senders = each(2, 3)
  report = write(mail, min_senders)
  blocks = report.split_text("\n\n").list()
  for at, block in blocks.filter(block => block.starts_with("CAMPAIGN")) {
    letter = labeled(block, ["|"])
    common = changers(report, at + 1, mail)
      .map((marked, writers) => (marked, writers.size))
      .filter(((_, count)) => count >= min_senders)
      .sorted_by(((_, count)) => -count)
    expected = Set.of(letter).keys().flat_map(line => {
      common
        .filter(((marked, _)) => unmarked(marked) == line)
        .first_items(3)
        .map(((marked, count)) => "  Changed by {count} senders: {marked}")
    })

    expect block.lines()[1 + letter.size..].join("\n") == expected.join("\n")
  }
}

// Where to take a sentence from, and where to put it, among the first four.
type Place = Int where 0 <= it < 4
type Rearrangement = move(Place, Place) | repeat(Place, Place) | reword(Place)

fn rearranged(steps: [Rearrangement]) -> Text {
  var lines = sentences.split("{wetlands} {transit}")
  for step in steps {
    match step {
      :move(from, to) => {
        line = lines.remove(from)
        lines.insert(to, line)
      }
      :repeat(from, to) => lines.insert(to, lines[from])
      :reword(at) => lines[at] = lines[at].replace(".", "!")
    }
  }

  lines.join(" ")
}

// Returns the first copies of each line, as many as `other` has too.
fn in_both(lines: [Text], other: [Text]) -> List<Text> {
  var kept = List<Text>(), left = copy other
  for line in lines { kept.push(left.remove(left.find(line) else continue)) }
  kept
}

test "exactly the messages that have the printed letter's lines in another order say so" (
  written: List<(Writer, List<Rearrangement>)>,
) {
  mail = mailbox(written.map(((writer, steps)) => ("{writer}", rearranged(steps))))
  report = write(mail, 2)
  blocks = report.split_text("\n\n").list()
  letters = blocks.filter(block => block.starts_with("CAMPAIGN"))
  for at, campaign in campaigns.sort(mail, 2).campaigns {
    letter = labeled(letters[at], ["|"])
    for message in campaign.messages {
      entry = entry_for(message, report) else ""
      expect entry.trim_end().ends_with("\n  Order:    differs from the letter (open the original)")
        == (in_both(message.sentences, letter) != in_both(letter, message.sentences))
    }
  }
}

// Any of these is close enough to be a change of any other.
table Vote | text: Str {
  yes      | "Please vote yes."
  no       | "Please vote no."
  present  | "Please vote present."
}

// What the letter asks for after one of its bills, and what one writer has there.
data Ballot { asked: Vote?, cast: Vote? }

fn voting(votes: [Vote?]) -> Text {
  bills =
    List.filled_by(votes.size, at => "Bill{at} comes up on day{at}. {votes[at]?.text else ""}")
  "{wetlands} {bills.join(" ")}"
}

test "each copy of a line that's missing is shown, as changed or else as left out" (
  ballots: List<Ballot>,
) {
  letter = voting(ballots.map(ballot => ballot.asked))
  own = voting(ballots.map(ballot => ballot.cast))
  report = write(mailbox([("ann", letter), ("bob", letter), ("cy", letter), ("dee", own)]), 3)
  originals = report.lines().filter_map(line => line.strip_prefix(" ".repeat(12))).map(unmarked)
  lost = originals + labeled(report, ["Left"]).map(rest => rest.replace("out: ", ""))
  gained = labeled(report, ["Added:", "Changed:"])

  var spare_count = 0
  for vote in Vote.all {
    surplus =
      ballots.count(ballot => ballot.cast == vote) - ballots.count(ballot => ballot.asked == vote)
    spare_count += max(surplus, 0)
    expect lost.count(text => text == vote.text) >= -surplus
    expect gained.count(text => text == vote.text) <= max(surplus, 0)
  }

  expect gained.size == spare_count or not report.contains("Left out:")
}
