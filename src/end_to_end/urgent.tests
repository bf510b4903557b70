// The terms that --urgent lists.
import system { FakeDisk, FakeEnv, FakeStdout }
import ../mail_reader { Mail }
import ../main { ignoring, report_on, urgent }
import ./helpers { entry, heading, letter_from, names, supporting, wetlands_from, wetlands_letter }

with Env = FakeEnv.new(), Stdout, Console = FakeStdout.new(), Fs, Disk = FakeDisk.new()

// Returns each entry's writer, with its terms if it has any.
fn urgent_terms(report: Str) -> List<Text> {
  report.split_text("\n\n").filter(block => block[0].is_digit()).map(block => {
    name = block.words().list()[1]
    if block.cut_text("  Urgent:   ").1 is some(rest) {
      "{name}: {rest.cut('\n').0}"
    } else {
      "{name}"
    }
  })
}

fn overview_of(report: Str) -> Text { report.split_text("\n\n")[1] }

test "urgent entries come first, and each kind keeps its order" {
  fished = "I have fished these marshes with my father and my sons for forty years."
  mail = [
    wetlands_from("Ann"),
    wetlands_from("Bob", fished),
    wetlands_from("Cy", "I am being evicted on Friday."),
    wetlands_from("Dee", "My VA benefits stopped. Now we face eviction."),
    wetlands_from("Eve", "We moved here from Nevada."),
    wetlands_from("Fay"),
  ]
  expect report_on(mail, urgent("# Casework\nevict*\n\npassport\nVA\n")) == """
    Mailbox: 6 messages from 6 senders
    Campaigns: 1
    In no campaign: 0 messages from 0 senders
    Reading queue: 4 entries

    URGENT: 2 entries from 2 senders
      evict*: 2 senders
      VA: 1 sender

    CAMPAIGN 1: 6 messages from 6 senders
    {wetlands_letter}

    READING QUEUE, urgent first, then most personal
    {heading(1, "Dee", [4])}  Urgent:   evict*, VA
      Added:    My VA benefits stopped.
      Added:    Now we face eviction.
    {heading(2, "Cy", [3])}  Urgent:   evict*
      Added:    I am being evicted on Friday.
    {heading(3, "Bob", [2])}  Added:    {fished}
    {heading(4, "Eve", [5])}  Added:    We moved here from Nevada.

    """
}

test "several lists are one, and a term matches whole words within a sentence" {
  more = "social-security\nva\nbenefit* stop*\ndeportaci\u{f3}n\n护照"
  mail = [
    letter_from("Ann", "One", "My SOCIAL-\nSECURITY check never came."),
    letter_from("Bob", "Two", "This is social. Security is another matter."),
    letter_from("Cy", "Three", "Nobody answers at the va's clinic."),
    letter_from("Dee", "Four", "Their passports vanished in Nevada."),
    letter_from("Eve", "Five", "Both 'benefits' stopped in May."),
    letter_from("Fay", "Six", "Tengo una orden de DEPORTACIO\u{301}N."),
    letter_from("Gus", "Seven", "我的护照丢了。"),
  ]
  report =
    report_on(mail, urgent("\u{feff}VA\r\n  Social Security  \r\npassport\r\n") + urgent(more))
  expect urgent_terms(report) == [
    "Ann: Social Security",
    "Cy: VA",
    "Gus: 护照",
    "Eve: benefit* stop*",
    "Fay: deportaci\u{f3}n",
    "Bob",
    "Dee",
  ]
}

test "a Korean word is whole for a term, but each of its syllables counts in the queue's order" {
  bodies: List<Text> = [
    "Nobody's answering.",
    "Please call me.",
    "도와주세요.",
    "여권을 잃어버렸어요.",
  ]
  mail = List.filled_by(4, at => letter_from(names[at], "", bodies[at]))
  expect report_on(mail, urgent("여권\n여권*\n권\n")) == """
    Mailbox: 4 messages from 4 senders
    Campaigns: 0
    In no campaign: 4 messages from 4 senders
    Reading queue: 4 entries

    URGENT: 1 entry from 1 sender
      여권*: 1 sender

    READING QUEUE, urgent first, then most personal

    1. Dee <dee@example.org>, no campaign
      Message 4, undated
      Urgent:   여권*
      Wrote:    {bodies[3]}
    {entry(2, 3, [bodies[2]])}{entry(3, 2, [bodies[1]])}{entry(4, 1, [bodies[0]])}
    """
}

test "a change isn't urgent for a term of the line that it replaces, and nor is what's left out" {
  doubled = "Evictions have doubled in our state since the pandemic ended."
  rest = "Renters deserve a lawyer and a fair hearing in court. Every family needs a stable place "
    + "to raise its children. Please vote yes on the Stable Homes Act before the recess."
  written: List<(Text, Text, Text)> = [
    ("Ann", "Troy", "{doubled} {rest}"),
    ("Bob", "Albany", "{doubled.replace("doubled", "tripled")} {rest}"),
    ("Cy", "a shelter", "{doubled} {rest}"),
    ("Dee", "Rome", "{doubled} {rest} My landlord is evicting me."),
    ("Eve", "Utica", rest),
  ]
  mail = written.map(((name, home, text)) => {
    letter_from(
      name,
      "Housing now",
      "I live in {home} and I see eviction notices on every street. {text}",
    )
  })

  report = report_on(mail, urgent("shelter\nevict*\nhousing\nin and\n"))
  expect urgent_terms(report) == ["Dee: evict*", "Cy: shelter", "Bob", "Eve", "Ann"]
  expect overview_of(report) == """
    URGENT: 2 entries from 2 senders
      shelter: 1 sender
      evict*: 1 sender
      Letter of campaign 1: evict*, housing
    """
}

test "subjects and attachments' names are searched, but not senders or named sentences" {
  desk = "If you need help with this message, call the service desk."
  mail = [
    letter_from("Ann", "Save our wetlands", "{desk}\n\n{supporting}"),
    letter_from("Bob", "Save our wetlands", "{desk}\n\n{supporting} I need help."),
    letter_from("Cy", "Lost passport", supporting),
    Mail { ..wetlands_from("Dee"), unread: [:attachment("eviction_notice.pdf", 0)] },
    wetlands_from("Passport", "Herons nest behind our barn."),
    wetlands_from("Fay"),
  ]
  report = report_on(mail, urgent("need help\npassport\nevict*\noriginal\n") + ignoring(desk))
  expect urgent_terms(report)
    == ["Dee: evict*", "Bob: need help", "Cy: passport", "Ann", "Passport"]
}

test "a family's plea that became a campaign is in the overview, and queues no message" {
  plea = "Our brother Luis has been held at the county jail since March without his insulin. "
    + "He is getting weaker each week and nobody returns our calls."
  mail = names[..4].map(name => wetlands_from(name))
    + names[4..7].map(name => letter_from(name, "Luis", plea))
  report = report_on(mail, urgent("insulin\nevict*\njail\n"))
  expect overview_of(report)
    == "URGENT: 0 entries from 0 senders\n  Letter of campaign 2: insulin, jail"
  expect not report.contains("READING QUEUE")
}

test "a list that has no terms still gives an overview" {
  plea = "I am being evicted on Friday."
  expect report_on([letter_from("Ann", "", plea)], urgent(each("", "\u{feff}", "\n  # evict*\n")))
    == """
      Mailbox: 1 message from 1 sender
      Campaigns: 0
      In no campaign: 1 message from 1 sender
      Reading queue: 1 entry

      URGENT: 0 entries from 0 senders

      READING QUEUE, most personal first
      {entry(1, 1, [plea])}
      """
}

test "an urgent entry points to its sender's other messages, and a sender counts once" {
  plea = "I am being evicted on Friday."
  mail = [
    wetlands_from("Ann"),
    wetlands_from("Ann", plea),
    wetlands_from("Bob"),
    Mail { ..wetlands_from("Ann", plea), address: "ANN@EXAMPLE.ORG" },
    wetlands_from("Cy"),
    wetlands_from("Ann"),
    wetlands_from("Ann"),
    letter_from("Ann", "Again", "The VA says that it cannot stop the eviction."),
    letter_from("Ann", "Phone", "My number is 555-0100."),
    wetlands_from("Bob", "My VA claim is stuck."),
    letter_from("", "Rent", "They will evict us."),
    letter_from("", "Roads", "Fix the roads."),
  ]
  expect report_on(mail, urgent("evict*\nVA\n")) == """
    Mailbox: 12 messages from 4 senders
    Campaigns: 1
    In no campaign: 4 messages from 2 senders
    Reading queue: 6 entries

    URGENT: 4 entries from 3 senders
      evict*: 2 senders
      VA: 2 senders

    CAMPAIGN 1: 8 messages from 3 senders
    {wetlands_letter}

    READING QUEUE, urgent first, then most personal

    1. Ann <ann@example.org>, no campaign
      Message 8, undated
      Urgent:   evict*, VA
      See also: messages 1, 2, 4, 6, 7 and 1 more
      Subject:  Again
      Wrote:    The VA says that it cannot stop the eviction.
    {heading(2, "Ann", [2, 4])}  Urgent:   evict*
      See also: messages 1, 6, 7, 8, 9
      Added:    {plea}
    {heading(3, "Bob", [10])}  Urgent:   VA
      See also: message 3
      Added:    My VA claim is stuck.

    4. (no address), no campaign
      Message 11, undated
      Urgent:   evict*
      Subject:  Rent
      Wrote:    They will evict us.

    5. Ann <ann@example.org>, no campaign
      Message 9, undated
      Subject:  Phone
      Wrote:    My number is 555-0100.

    6. (no address), no campaign
      Message 12, undated
      Subject:  Roads
      Wrote:    Fix the roads.

    """
}

test "other messages are found past many repeats, and only their count has commas" {
  mail = List.filled(1000, letter_from("Ann", "", "Help."))
    + List.filled(1005, letter_from("Ann", "", "Thanks."))
  expect report_on(mail, urgent("help"))
    .contains("  See also: messages 1001, 1002, 1003, 1004, 1005 and 1,000 more\n")
}
