// Writes the report that staff read.
import printf
import ./campaigns { Campaign }
import ./grouping { MinSenders }
import ./messages { Message }
import ./senders

pub fn write(messages: [Message], min_senders: MinSenders) -> Text {
  sorted = campaigns.sort(messages, min_senders)
  var report = Report {}
  report.line("Mailbox: {counts(messages.size, senders.count(messages))}")
  report.line("Campaigns: {sorted.campaigns.size.with_commas()}")
  report.line("In no campaign: {counts(sorted.individual.size, senders.count(sorted.individual))}")
  for at, campaign in sorted.campaigns { report.campaign(at + 1, campaign) }
  report.text
}

type Report { text: Text = "" }

// Anyone can send mail, so its control characters mustn't reach the terminal.
fn Report.line(edit self, line: Str = "") { @text.add("{printf.replace_control_chars(line)}\n") }

fn Report.campaign(edit self, number: Int, campaign: Campaign) {
  @line()
  @line("CAMPAIGN {number}: {counts(campaign.messages.size, campaign.sender_count)}")
  if campaign.letter.subject is some(subject) and not subject.is_empty() {
    @line("  Subject: {subject}")
  }

  for line in campaign.letter.lines { @line("  | {line}") }
}

fn counts(message_count: Int, sender_count: Int) -> Text {
  "{message_count.with_noun("message")} from {sender_count.with_noun("sender")}"
}
