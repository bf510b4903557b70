// The campaign sites that --relay names.
import system { FakeDisk, FakeEnv, FakeStdout }
import ../mail_reader { Mail }
import ../main { relaying, report_on, urgent }
import ../samples { Writer, postal }
import ./helpers {
  changed, heading, letter_from, names, oppose, opposing, reversal, supporting, wetlands_from,
  wetlands_letter,
}

with Env = FakeEnv.new(), Stdout, Console = FakeStdout.new(), Fs, Disk = FakeDisk.new()

const civic = "noreply@civic.example"
const green = "act@green.example"

// The same mail as a site would send it.
fn Mail.via(self, site: Str) -> Mail { Mail { ..self, address: site, reply_address: @address } }

fn Mail.is_from(self, sites: [Text]) -> Bool {
  sites.any(site => site.equals_no_case_ascii(@address))
}

// The mail as it would be if its writer had sent it, with no Reply-To.
fn Mail.sent_directly(self, sites: [Text]) -> Mail {
  var direct = Mail { ..self, reply_address: "", reply_name: "" }
  if @is_from(sites) and @reply_address != "" {
    direct.address = @reply_address
    if @reply_name != "" { direct.name = @reply_name }
  }

  direct
}

// What a drawn message may have in From or in Reply-To.
table Party  | address: Str {
  nobody     | ""
  ann        | "ann@example.org"
  loud_ann   | "ANN@EXAMPLE.ORG"
  bob        | "bob@example.org"
  cy         | "cy@example.org"
  civic      | civic
  loud_civic | "NOREPLY@CIVIC.EXAMPLE"
  green      | green
}

fn addresses(parties: [Party]) -> List<Text> {
  parties.filter(party => party is not :nobody).map(party => "{party.address}")
}

data Drawn { from: Party, reply_to: Party, reply_name: Writer?, is_opposed: Bool }

fn Drawn.mail(self) -> Mail {
  Mail {
    ..letter_from(@from.name, "", if @is_opposed { opposing } else { supporting }),
    address: @from.address,
    reply_address: @reply_to.address,
    reply_name: @reply_name?.name else "",
  }
}

test "the writers behind a relay make a campaign" {
  mail = [
    wetlands_from("Ann").via(civic),
    wetlands_from("Bob", "My cellar flooded twice last spring.").via(civic),
    Mail {
      ..wetlands_from("Jose", "I fish there.").via(civic),
      name: "Civic Voice",
      reply_name: "José Park",
    },
    wetlands_from("Dee").via(civic),
  ]
  expect report_on(mail, relaying([civic])) == """
    Mailbox: 4 messages from 4 senders
    Campaigns: 1
    In no campaign: 0 messages from 0 senders
    Reading queue: 2 entries

    CAMPAIGN 1: 4 messages from 4 senders
      Senders: 4 via {civic}
    {wetlands_letter}

    READING QUEUE, most personal first
    {heading(1, "Bob", [2])}  Added:    My cellar flooded twice last spring.

    2. José Park <jose@example.org>, campaign 1
      Message 3, undated
      Added:    I fish there.

    """
}

test "mail from an address that only contains a relay's is one sender's" {
  mail = names[..3].map(name => wetlands_from(name).via("x{civic}"))
  report = report_on(mail, relaying([civic]))
  expect report.starts_with("Mailbox: 3 messages from 1 sender\nCampaigns: 0\n")
  expect report == report_on(mail)
}

test "relayed messages that have no address in Reply-To are the relay's own" {
  tour = letter_from("Dee", "Capitol tour", "May my class visit you in April?")
  mail = [
    wetlands_from("Ann").via(civic),
    wetlands_from("Bob").via(civic),
    Mail { ..wetlands_from("Cy", "My well went dry."), address: civic },
    Mail { ..tour, address: civic, reply_name: "not given" },
  ]
  expect report_on(mail, relaying([civic])) == """
    Mailbox: 4 messages from 3 senders
    Campaigns: 1
    In no campaign: 1 message from 1 sender
    Reading queue: 2 entries

    CAMPAIGN 1: 3 messages from 3 senders
      Senders: 3 via {civic}
    {wetlands_letter}

    READING QUEUE, most personal first

    1. Dee <{civic}>, no campaign
      Message 4, undated
      Subject:  Capitol tour
      Wrote:    May my class visit you in April?

    2. Cy <{civic}>, campaign 1
      Message 3, undated
      Added:    My well went dry.

    """
}

test "an urgent entry that came via a relay points only to its own writer's messages" {
  mail = [
    wetlands_from("Ann", "I am being evicted on Friday."),
    wetlands_from("Bob"),
    wetlands_from("Cy", "We face eviction."),
    letter_from("Ann", "My phone", "Call me after noon."),
  ]
  expect report_on(mail.map(each => each.via(civic)), urgent("evict*\n") + relaying([civic])) == """
    Mailbox: 4 messages from 3 senders
    Campaigns: 1
    In no campaign: 1 message from 1 sender
    Reading queue: 3 entries

    URGENT: 2 entries from 2 senders
      evict*: 2 senders

    CAMPAIGN 1: 3 messages from 3 senders
      Senders: 3 via {civic}
    {wetlands_letter}

    READING QUEUE, urgent first, then most personal
    {heading(1, "Ann", [1])}  Urgent:   evict*
      See also: message 4
      Added:    I am being evicted on Friday.
    {heading(2, "Cy", [3])}  Urgent:   evict*
      Added:    We face eviction.

    3. Ann <ann@example.org>, no campaign
      Message 4, undated
      Subject:  My phone
      Wrote:    Call me after noon.

    """
}

test "one writer's plea isn't a campaign, however many ways it came" {
  plea = wetlands_from("Ann")
  expect report_on([plea, plea.via(civic), plea.via(green)], relaying([civic, green]))
    .starts_with("Mailbox: 3 messages from 1 sender\nCampaigns: 0\n")
}

test "a campaign that has relayed mail splits its senders, in the order that relays were named" {
  post_office = "The post office in our town must stay open."
  mail = [
    wetlands_from("Ann").via(green),
    wetlands_from("Bob"),
    wetlands_from("Cy").via("NOREPLY@CIVIC.EXAMPLE"),
    wetlands_from("Dee").via(civic),
    Mail { ..wetlands_from("Eve", "I teach biology."), reply_address: "desk@work.example" },
    wetlands_from("Fay").via(civic),
  ]
  others =
    names[6..9].map(name => letter_from(name, "Keep our post office", "{post_office} {postal}"))
  sites: List<Text> = ["NoReply@Civic.example", "idle@quiet.example", green, civic]
  expect report_on(mail + others, relaying(sites)) == """
    Mailbox: 9 messages from 9 senders
    Campaigns: 2
    In no campaign: 0 messages from 0 senders
    Reading queue: 1 entry

    CAMPAIGN 1: 6 messages from 6 senders
      Senders: 2 direct, 3 via noreply@civic.example, 1 via act@green.example
    {wetlands_letter}

    CAMPAIGN 2: 3 messages from 3 senders
      Subject: Keep our post office
      | {post_office}
      | {postal}

    READING QUEUE, most personal first
    {heading(1, "Eve", [5])}  Added:    I teach biology.

    """
}

test "a change is counted for each writer behind a relay" {
  mail = names[..4].map(name => wetlands_from(name))
    + names[4..7].map(name => letter_from(name, "Save our wetlands", opposing).via(civic))
  entries = [1, 2, 3].map(n => heading(n, names[n + 3], [n + 4]) + changed(oppose, reversal))
  expect report_on(mail, relaying([civic])) == """
    Mailbox: 7 messages from 7 senders
    Campaigns: 1
    In no campaign: 0 messages from 0 senders
    Reading queue: 3 entries

    CAMPAIGN 1: 7 messages from 7 senders
      Senders: 4 direct, 3 via {civic}
    {wetlands_letter}
      Changed by 3 senders: {reversal}

    READING QUEUE, most personal first
    {entries.join("")}
    """
}

test "a sender whose mail came in two ways counts once, by their first message in the campaign" {
  [ann, bob, cy] = ["Ann", "Bob", "Cy"].map(name => wetlands_from(name)) else panic("not three")
  tour = letter_from("Cy", "Capitol tour", "May my class visit you in April?")
  expect report_on([tour.via(civic), ann.via(green), ann, bob, bob.via(civic), cy], relaying([
    civic,
    green,
  ])).contains("CAMPAIGN 1: 5 messages from 3 senders\n  Senders: 2 direct, 1 via {green}\n")
  expect report_on([ann, bob, cy, ann.via(civic)], relaying([civic]))
    .contains("CAMPAIGN 1: 4 messages from 3 senders\n  Senders: 3 direct\n")
}

test "the split's counts have commas, as the heading's do" {
  mail = List.filled_by(1000, at => wetlands_from("a{at}"))
    + List.filled_by(1001, at => wetlands_from("b{at}").via(civic))
  expect report_on(mail, relaying([civic])).contains("  Senders: 1,000 direct, 1,001 via {civic}\n")
}

test "apart from the split, the report is as if writers had sent their own mail" (
  drawn: List<Drawn>,
  named: List<Party>,
) {
  mail = drawn.map(each => each.mail())
  sites = addresses(named)
  report = report_on(mail, relaying(sites))
  direct = report_on(mail.map(each => each.sent_directly(sites)))
  expect report.lines().filter(line => not line.starts_with("  Senders: ")) == direct.lines()
}

test "naming relays that sent nothing changes nothing" (drawn: List<Drawn>, named: List<Party>) {
  mail = drawn.map(each => each.mail())
  sites = addresses(named)
  active = sites.filter(site => mail.any(each => each.is_from([site])))
  expect report_on(mail, relaying(sites)) == report_on(mail, relaying(active))
}

test "a campaign has a split if it has relayed mail, and the parts add up to its senders" (
  drawn: List<Drawn>,
  named: List<Party>,
) {
  mail = drawn.map(each => Drawn { ..each, is_opposed: false }.mail())
    + names[..3].map(name => wetlands_from(name))
  sites = addresses(named)
  report = report_on(mail, relaying(sites))
  [title, below, ..] = report.split_text("\n\n").list()[1].lines() else panic("no campaign")
  expect below.starts_with("  Senders: ") == mail.any(each => each.is_from(sites))
  if below.strip_prefix("  Senders: ") is some(split) {
    counts = split.words().filter_map(word => word.to_int())
    expect not counts.has(0) and title.ends_with(" from {counts.sum()} senders")
  }
}
