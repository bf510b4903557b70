// Writes the report that staff read.
import diff
import printf
import ./alignment { Passage }
import ./campaigns { Campaign }
import ./grouping { MinSenders }
import ./messages { Message }
import ./ranking { Entry }
import ./reading_queue { Reading }
import ./senders

pub fn write(messages: [Message], min_senders: MinSenders, ignored: Set<Text> = Set()) -> Text {
  sorted = campaigns.sort(messages, min_senders, ignored)
  queue = ranking.rank(reading_queue.build(sorted))

  var report = Report {}
  report.line("Mailbox: {counts(messages.size, senders.count(messages))}")
  report.line("Campaigns: {sorted.campaigns.size.with_commas()}")
  report.line("In no campaign: {counts(sorted.individual.size, senders.count(sorted.individual))}")
  report.line("Reading queue: {queue.size.with_noun("entry", "entries")}")
  for at, campaign in sorted.campaigns { report.campaign(at + 1, campaign) }

  if not queue.is_empty() { report.heading("READING QUEUE, most personal first") }
  for at, entry in queue { report.entry(at + 1, entry) }
  report.text
}

type Report { text: Text = "" }

// Anyone can send mail, so its control characters mustn't reach the terminal.
fn Report.line(edit self, line: Str) { @text.add("{printf.replace_control_chars(line)}\n") }

fn Report.heading(edit self, heading: Str) {
  @line("")
  @line(heading)
}

fn Report.campaign(edit self, number: Int, campaign: Campaign) {
  @heading("CAMPAIGN {number}: {counts(campaign.messages.size, campaign.sender_count)}")
  if campaign.letter.subject is some(subject) and not subject.is_empty() {
    @line("  Subject: {subject}")
  }

  for line in campaign.letter.lines { @line("  | {line.text}") }
}

fn Report.entry(edit self, place: Int, entry: Entry) {
  reading = entry.reading
  campaign = if reading.campaign is some(number) { "campaign {number}" } else { "no campaign" }
  @heading("{place}. {writer(reading)}, {campaign}")
  for source in entry.sources {
    @line(
      "  Message {source.number}, {if source.date.is_empty() { "undated" } else { source.date }}"
    )
  }

  if reading.subject is some(subject) { @field("Subject:", subject) }
  for passage in reading.passages {
    if reading.campaign is none { @field("Wrote:", passage.text) } else { @passage(passage) }
  }

  for line in reading.omitted { @field("Left out:", line) }
  for unread in reading.unread {
    match unread {
      :attachment(name) => @field("Attached:", "{name} (open the original)")
      :damage(reason) => @field("Damaged:", "{reason} (open the original)")
    }
  }
}

fn Report.passage(edit self, passage: Passage) {
  original = passage.original else return @field("Added:", passage.text)
  @field("Changed:", passage.text)
  @field("", mark_changes(original, passage.text))
}

fn Report.field(edit self, label: Str, value: Str) { @line("  {label.pad_end(9)} {value}") }

fn writer(reading: Reading) -> Text {
  address = if reading.sender.is_empty() { "(no address)" } else { "<{reading.sender}>" }
  if reading.name.is_empty() { address } else { "{reading.name} {address}" }
}

fn mark_changes(original: Str, changed: Str) -> Text {
  diff.words(original, changed)
    .map(segment => match segment.kind {
      :removed => "[-{segment.text}-]"
      :added => "[+{segment.text}+]"
      :same | :collapsed => "{segment.text}"
    })
    .join("")
}

fn counts(message_count: Int, sender_count: Int) -> Text {
  "{message_count.with_noun("message")} from {sender_count.with_noun("sender")}"
}
