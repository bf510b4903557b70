// Writes the report that staff read.
part proofs/idle_relays, proofs/reporting_terms

import diff
import printf
import ./alignment { Passage, reorders }
import ./campaigns { Campaign, SortedMail }
import ./changes { SharedChange }
import ./grouping { MinSenders }
import ./letters { Letter }
import ./mail_reader { Unread }
import ./matching { Matcher }
import ./messages { Message, Sender }
import ./ranking { Entry }
import ./reading_queue { Queue, Reading, Source, adds_nothing, covers, is_complete }
import ./relays { Relays }
import ./senders { Sent, Tally }
import ./terms { Term }
import ./urgency { Search, is_urgent_first }

const max_see_also = 5

// The lines of the summary, the overview of what's urgent, a campaign or a queue entry.
pub type Block = List<Text>

// One entry has the message's sender and number, and all that it says beyond the letter.
pub spec fn is_entry_for(block: [Text], message: Message, letter: Letter) -> Bool {
  names(block, message)
    and (message.subject == ""
      or letter.subject == message.subject
      or block.has("  Subject:  {message.subject}"))
    and (every sentence in message.sentences { letter.has(sentence) or quotes(block, sentence) })
    and (not reorders(message.sentences, letter)
      or block.has("  Order:    differs from the letter (open the original)"))
    and every unread in message.unread { flags(block, unread) }
}

pub spec fn names(block: [Text], message: Message) -> Bool {
  block.first() is some(heading)
    and (message.sender == "" or heading.contains("<{message.sender}>"))
    and any line in block { line.starts_with("  Message {message.number}, ") }
}

pub spec fn quotes(block: [Text], sentence: Text) -> Bool {
  block.has("  Added:    {sentence}")
    or block.has("  Changed:  {sentence}")
    or block.has("  Wrote:    {sentence}")
}

pub spec fn flags(block: [Text], unread: Unread) -> Bool {
  match unread {
    :attachment(name, _) => block.has("  Attached: {name} (open the original)")
    :damage(reason) => block.has("  Damaged:  {reason} (open the original)")
  }
}

pub spec fn shows_letter(block: [Text], letter: Letter) -> Bool {
  (every line in letter.lines { block.has("  | {line.text}") })
    and if letter.subject is some(subject) { subject == "" or block.has("  Subject: {subject}") }
}

pub spec fn has_entry(blocks: [Block], message: Message, letter: Letter) -> Bool {
  any block in blocks { is_entry_for(block, message, letter) }
}

// All that the message says is in its own entry, or in the letter of the campaign that it's in.
pub spec fn accounts_for(blocks: [Block], sorted: SortedMail, message: Message) -> Bool {
  has_entry(blocks, message, Letter.empty()) or any campaign in sorted.campaigns {
    campaign.messages.has(message)
      and (any block in blocks { shows_letter(block, campaign.letter) })
      and (adds_nothing(message, campaign.letter) or has_entry(blocks, message, campaign.letter))
  }
}

// Every line of every block, with an empty line between blocks.
pub spec fn printout(blocks: [Block]) -> [u8] {
  blocks
    .map(block => block.flat_map(line => "{printf.replace_control_chars(line)}\n".bytes))
    .join("\n")
}

pub fn write(
  messages: [Message],
  min_senders: MinSenders,
  ignored: Set<Text> = Set(),
  urgent: Matcher? = none,
  relays: Relays = Set(),
) -> Text {
  spec grouped = campaigns.sort(messages, min_senders, ignored)
  spec blocks =
    compose(messages, grouped, min_senders, Search.of(urgent, ignored), in_use(relays, messages))
  claim result == printout(blocks)
  claim every message in messages { accounts_for(blocks, grouped, message) }
  claim if Search.of(urgent, ignored) is some(search) {
    every message in messages { reports_terms(blocks, grouped, message, search) }
  }

  spec entries = blocks.last_items(reading_queue.build(grouped).size)
  claim result == printout(blocks) and has_urgent_first(entries)

  sorted = campaigns.sort(messages, min_senders, ignored)
  prove every message in messages {
    sorted.individual.has(message)
      or any campaign in sorted.campaigns { campaign.messages.has(message) }
  }

  text_of(
    compose(messages, sorted, min_senders, Search.of(urgent, ignored), in_use(relays, messages))
  )
}

// The rest of the report isn't told of a relay that sent nothing, so that one can't change it.
fn in_use(relays: Relays, messages: [Message]) -> List<Text> {
  claim result == relays.keys().filter(relay => is_used(relay, messages))

  routes = Set.of(messages.map(message => message.route))
  relays.keys().filter(relay => routes.has(:via(relay)))
}

// Anyone can send mail, so its control characters mustn't reach the terminal.
fn text_of(blocks: [Block]) -> Text {
  claim result == printout(blocks)

  var text = ""
  for at, block in blocks {
    invariant text == printout(blocks[..at])

    if at > 0 { text.add("\n") }
    for line in block { text.add("{printf.replace_control_chars(line)}\n") }
  }

  text
}

fn compose(
  messages: [Message],
  sorted: SortedMail,
  min_senders: MinSenders,
  search: Search?,
  relays: [Text],
) -> List<Block> {
  claim every campaign in sorted.campaigns {
    any block in result { shows_letter(block, campaign.letter) }
  }

  claim every campaign in sorted.campaigns {
    every message in campaign.messages {
      adds_nothing(message, campaign.letter) or has_entry(result, message, campaign.letter)
    }
  }

  claim every message in sorted.individual { has_entry(result, message, Letter.empty()) }
  claim if search is some(given) { shows_own_terms(result, sorted, given) }
  claim if search is some(given) {
    any block in result { shows_letters_terms(block, sorted.campaigns, given) }
  }

  claim has_urgent_first(result.last_items(reading_queue.build(sorted).size))

  queue = reading_queue.build(sorted)
  entries = in_order(queue, sorted, search)
  shared_changes = changes.find(queue, min_senders)
  var blocks: List<Block> = [summary(messages, sorted, queue.size)]
  if search is some(given) { blocks.push(overview(given, entries, sorted.campaigns)) }
  for at, campaign in sorted.campaigns {
    invariant every done in sorted.campaigns[..at] {
      any block in blocks { shows_letter(block, done.letter) }
    }

    blocks.push(campaign_block(at + 1, campaign, shared_changes, relays))
  }

  if not queue.is_empty() { blocks.push([queue_heading(entries)]) }
  queued = entry_blocks(entries, senders.sent(messages))
  prove if search is some(given) { shows_own_terms(blocks + queued, sorted, given) } by {
    if search is some(given) { own_terms_are_shown(blocks + queued, entries, sorted, given) }
  }

  blocks + queued
}

fn in_order(queue: Queue, sorted: SortedMail, search: Search?) -> List<Entry> {
  claim result.size == queue.size
  claim every reading, sources in queue {
    result.any(entry => entry.reading == reading and entry.sources == sources)
  }

  claim if search is some(given) { given.are_marked(result, sorted.campaigns) }
  claim is_urgent_first(result)

  ranked = ranking.rank(queue)
  if search is some(given) { given.promote(ranked, sorted.campaigns) } else { ranked }
}

fn queue_heading(entries: [Entry]) -> Text {
  if entries.any(entry => entry.is_urgent()) {
    "READING QUEUE, urgent first, then most personal"
  } else {
    "READING QUEUE, most personal first"
  }
}

spec fn holds(entry: Entry, message: Message, letter: Letter) -> Bool {
  entry.sources.any(source => source.number == message.number)
    and is_complete(entry.reading, message, letter)
}

fn entry_blocks(entries: [Entry], sent: Sent) -> List<Block> {
  claim result.size == entries.size
  claim every message: Message {
    every letter: Letter {
      if any entry in entries { holds(entry, message, letter) } {
        has_entry(result, message, letter)
      }
    }
  }

  claim shows_entries_terms(result, entries)
  claim every at, entry in entries { says_urgent(result[at]) == entry.is_urgent() }

  List.filled_by(entries.size, at => entry_block(at + 1, entries[at], sent))
}

fn summary(messages: [Message], sorted: SortedMail, entry_count: Size) -> Block {
  [
    "Mailbox: {counts(messages.size, senders.count(messages))}",
    "Campaigns: {sorted.campaigns.size.with_commas()}",
    "In no campaign: {counts(sorted.individual.size, senders.count(sorted.individual))}",
    "Reading queue: {entry_count.with_noun("entry", "entries")}",
  ]
}

fn overview(search: Search, entries: [Entry], found: [Campaign]) -> Block {
  claim shows_letters_terms(result, found, search)

  var block = urgent_counts(search.matcher, entries)
  for at, campaign in found {
    invariant shows_letters_terms(block, found[..at], search)

    listed = search.matcher.written(search.in_letter(campaign.letter))
    if not listed.is_empty() { block.push(letter_line(at + 1, listed)) }
  }

  block
}

fn letter_line(campaign: Size, listed: [Text]) -> Text {
  "  Letter of campaign {campaign}: {listed.join(", ")}"
}

fn urgent_counts(matcher: Matcher, entries: [Entry]) -> List<Text> {
  var tally = Tally.new(), writers = Set<Sender>()
  for entry in entries {
    if entry.is_urgent() { writers.add(entry.reading.sender) }
    for term in entry.terms { tally.add(entry.reading.sender, term) }
  }

  entry_count = entries.count(entry => entry.is_urgent()).with_noun("entry", "entries")
  var lines: List<Text> = ["URGENT: {entry_count} from {writers.size.with_noun("sender")}"]
  for term in matcher.terms {
    count = tally.count(term.written)
    if count > 0 { lines.push("  {term.written}: {count.with_noun("sender")}") }
  }

  lines
}

fn campaign_block(
  number: Int,
  campaign: Campaign,
  shared_changes: [SharedChange],
  relays: [Text],
) -> Block {
  claim shows_letter(result, campaign.letter)

  var block: Block = ["CAMPAIGN {number}: {counts(campaign.messages.size, campaign.sender_count)}"]
  if campaign.messages.any(message => message.route is not :direct) {
    block.push(senders_line(campaign.messages, relays))
  }

  if campaign.letter.subject is some(subject) and not subject.is_empty() {
    block.push("  Subject: {subject}")
  }

  block += campaign.letter.lines.map(line => "  | {line.text}")
  block + changes.commonest(shared_changes, number, campaign.letter).map(change_line)
}

fn senders_line(messages: [Message], relays: [Text]) -> Text {
  by_route = senders.count_by_route(messages)
  var parts = List<Text>()
  if by_route.get(:direct) is some(count) { parts.push("{count.with_commas()} direct") }
  for relay in relays {
    if by_route.get(:via(relay)) is some(count) { parts.push("{count.with_commas()} via {relay}") }
  }

  "  Senders: {parts.join(", ")}"
}

fn change_line(found: SharedChange) -> Text {
  marked = mark_changes(found.change.original, found.change.text)
  "  Changed by {found.senders.size.with_noun("sender")}: {marked}"
}

fn entry_block(place: Int, entry: Entry, sent: Sent) -> Block {
  claim every message: Message {
    every letter: Letter {
      if holds(entry, message, letter) { is_entry_for(result, message, letter) }
    }
  }

  claim if entry.is_urgent() { has_urgent_line(result, entry.terms) }
  claim says_urgent(result) == entry.is_urgent()

  reading = entry.reading
  var block: Block = [entry_heading(place, reading)]
  block += entry.sources.map(source_line)
  if entry.is_urgent() {
    block.push(urgent_line(entry.terms))
    if other_messages(entry, sent) is some(others) { block.push("  See also: {others}") }
  }

  if reading.subject is some(subject) { block.push("  Subject:  {subject}") }
  block += passage_lines(reading)
  block += reading.omitted.map(line => "  Left out: {line}")
  if reading.is_reordered {
    block.push("  Order:    differs from the letter (open the original)")
  }

  block + reading.unread.map(unread_line)
}

fn entry_heading(place: Int, reading: Reading) -> Text {
  claim reading.sender == "" or result.contains("<{reading.sender}>")
  claim not result.starts_with("  Urgent:")

  campaign = if reading.campaign is some(number) { "campaign {number}" } else { "no campaign" }
  start = if reading.name.is_empty() { "{place}. " } else { "{place}. {reading.name} " }
  address = if reading.sender.is_empty() { "(no address)" } else { "<{reading.sender}>" }
  "{start}{address}, {campaign}"
}

fn source_line(source: Source) -> Text {
  claim result.starts_with("  Message {source.number}, ")

  "  Message {source.number}, {if source.date.is_empty() { "undated" } else { source.date }}"
}

fn urgent_line(listed: [Text]) -> Text { "  Urgent:   {listed.join(", ")}" }

// Messages that have no address count as one sender's, but may be anyone's.
fn other_messages(entry: Entry, sent: Sent) -> Text? {
  numbers = sent[entry.reading.sender]
  count = numbers.size - entry.sources.size
  if count == 0 or entry.reading.sender.is_empty() { return none }

  // A site may send all of its mail from one address, so this looks no further than it has to.
  own = Set.of(entry.sources.map(source => source.number))
  lowest = numbers.first_items(own.size + max_see_also).filter(number => not own.has(number))
  listed = lowest.first_items(max_see_also).map(number => "{number}").join(", ")
  more = if count > max_see_also { " and {(count - max_see_also).with_commas()} more" } else { "" }
  "{if count == 1 { "message" } else { "messages" }} {listed}{more}"
}

fn passage_lines(reading: Reading) -> List<Text> {
  claim every passage in reading.passages { quotes(result, passage.text) }
  claim not says_urgent(result)

  var lines = List<Text>()
  for passage in reading.passages {
    if reading.campaign is none {
      lines.push("  Wrote:    {passage.text}")
    } else if passage.original is some(original) {
      lines.push("  Changed:  {passage.text}")
      lines.push("            {mark_changes(original, passage.text)}")
    } else {
      lines.push("  Added:    {passage.text}")
    }
  }

  lines
}

fn unread_line(unread: Unread) -> Text {
  match unread {
    :attachment(name, _) => "  Attached: {name} (open the original)"
    :damage(reason) => "  Damaged:  {reason} (open the original)"
  }
}

fn mark_changes(original: Str, changed: Str) -> Text {
  diff.words(original, changed)
    .map(segment => match segment.kind {
      :removed => "[-{segment.text}-]"
      :added => "[+{segment.text}+]"
      :same | :collapsed => "{segment.text}"
    })
    .join("")
}

fn counts(message_count: Int, sender_count: Int) -> Text {
  "{message_count.with_noun("message")} from {sender_count.with_noun("sender")}"
}
