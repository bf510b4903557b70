import ./messages { Message }
import ./report
import ./samples { Writer, ending_in, entry_for, mailbox, transit, wetlands }
import ./sentences
import ./terms

fn report_with(list: Str, mail: [Message], named: [Text] = []) -> Text {
  report.write(mail, 3, Set.of(named), Matcher.of(terms.parse(list)))
}

const desk = "If you need help, call the service desk."

test "a named line matches nothing in a letter, so its rewording is urgent" {
  text = report_with("help", ending_in([desk, desk, desk.replace("If you", "I")]), [desk])
  expect text.contains("\n\nURGENT: 1 entry from 1 sender\n  help: 1 sender\n\n")
  expect text.contains("  Urgent:   help\n  Changed:  I need help")
}

test "only a sentence can be named, and not a subject or an attachment" {
  var mail = mailbox([("ann", desk), ("bob", desk)])
  mail[0].subject = desk
  mail[1].unread = [:attachment(desk, 0)]
  expect report_with("help", mail, [desk]).contains("  help: 2 senders\n")
}

test "an attachment's accents may be encoded either way, and nothing else that's flagged matches" {
  var mail = mailbox([("ann", "")])
  mail[0].date = "Friday"
  mail[0].unread = [:attachment("deportacio\u{301}n.pdf", 0), :damage("it's malformed")]
  expect report_with("deportaci\u{f3}n\nmalformed\noriginal\nfriday\nann", mail)
    .contains("  Urgent:   deportaci\u{f3}n\n")
}

fn living_in(towns: [Text]) -> List<Message> {
  ending_in(towns.map(town => "I live in {town} and I vote in every election."))
}

test "a phrase matches on each side of a blank, but not across it" {
  expect report_with("live in\nin and\nand I", living_in(["Troy", "Rome", "Utica"]))
    .contains("URGENT: 0 entries from 0 senders\n  Letter of campaign 1: live in, and I\n")
}

test "underscores that most writers typed aren't a blank, or their match would go unreported" {
  expect report_with("in and", living_in(["___", "___", "--"]))
    .contains("URGENT: 0 entries from 0 senders\n  Letter of campaign 1: in and\n")
}

table Listed | line: Str {
  support    | "support"
  oppose     | "oppos*"
  wetland    | "Wetland*"
  help       | "need help"
  troy       | "in troy"
  across     | "in and"
  vote       | "vote"
}

table Town | text: Str {
  troy     | "Troy"
  rome     | "Rome"
  unfilled | "___"
}

table Note | text: Str {
  nothing  | ""
  stamp    | desk
  reworded | "I need help, call the service desk."
  plea     | "We need help in Troy."
  stance   | "I oppose draining wetlands."
}

data Draft {
  writer: Writer,
  is_transit: Bool,
  is_opposed: Bool,
  town: Town,
  note: Note,
  subject: Note?,
  attached: Note?,
}

fn Draft.message(self, number: Size) -> Message {
  var letter: Text = if @is_transit { transit } else { wetlands }
  if @is_opposed { letter = letter.replace("support", "oppose") }
  Message {
    number,
    sender: "{@writer}",
    subject: @subject?.text else "Your vote",
    sentences: sentences.split(
      "{letter} I live in {@town.text} and I pay taxes here. {@note.text}"
    ),
    unread: if @attached is some(name) { [:attachment(name.text, 0)] } else { [] },
  }
}

fn mail_of(drafts: [Draft]) -> List<Message> {
  List.filled_by(drafts.size, at => drafts[at].message(at + 1))
}

// Returns the terms on the line that has this label.
fn terms_after(label: Str, block: Str) -> List<Text> {
  rest = block.cut_text(label).1 else return []
  rest.cut('\n').0.split_text(", ").map(term => "{term}")
}

test "a term that matches in a message is reported, and an entry has no others" (
  drafts: List<Draft>,
) {
  mail = mail_of(drafts)
  list = Listed.all.map(term => term.line).join("\n")
  matcher = Matcher.of(terms.parse(list))
  named: List<Text> = if each(true, false) { [desk] } else { [] }
  text = report_with(list, mail, named)
  overview = text.split_text("\n\n")[1]
  sorted = campaigns.sort(mail, 3, Set.of(named))
  for message in mail {
    var searched = message.sentences.filter(sentence => not named.has(sentence))
    searched.push(message.subject)
    if message.unread is [:attachment(name, _)] { searched.push(name) }
    matched = searched.flat_map(piece => matcher.written(matcher.find(piece)))

    entry = entry_for(message, text) else ""
    own = terms_after("  Urgent:   ", entry)
    place = sorted.campaigns.find_where(campaign => campaign.messages.has(message))
    shared = place.map(at => terms_after("  Letter of campaign {at + 1}: ", overview)) else []
    expect matched.all(term => own.has(term) or shared.has(term))
    expect own.all(term => matched.has(term))
  }
}

fn is_entry(block: Str) -> Bool { block[0].is_digit() }

// Leaves out an entry's place in the queue, and the lines that only an urgent one has.
fn bare(entry: Str) -> Text {
  entry[entry.find_or_end(' ')..].lines()
    .filter(line => not line.starts_with("  Urgent:") and not line.starts_with("  See also:"))
    .join("\n")
}

test "a list only adds its own lines, and moves the urgent entries to the front" (
  drafts: List<Draft>,
  listed: List<Listed>,
) {
  mail = mail_of(drafts)
  plain = report.write(mail, 3)
  text = report_with(listed.map(term => term.line).join("\n"), mail)
  before = plain.trim_end().split_text("\n\n")
  var after = text.trim_end().split_text("\n\n")
  expect after.remove(1).starts_with("URGENT: ")

  urgent = after.filter(block => block.contains("  Urgent:")).map(bare)
  entries = before.filter(is_entry).map(bare)
  expect after.filter(is_entry).map(bare) == entries.sorted_by(entry => not urgent.has(entry))

  order = if urgent.is_empty() { "most personal first" } else { "urgent first, then most personal" }
  expect after.filter(block => not is_entry(block)).join("\n")
    == before.filter(block => not is_entry(block)).join("\n").replace("most personal first", order)
}
