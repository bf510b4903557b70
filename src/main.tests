// Runs the whole command. The tests in end_to_end/ use these helpers, with the same fakes.
import system { FakeDisk, FakeEnv, FakeStdout }
import ./end_to_end/helpers { changed, drained, heading, marshes, one_each, support }
import ./mail_reader { Mail }

with Env = FakeEnv.new(), Stdout, Console = FakeStdout.new(), Fs, Disk = FakeDisk.new()

// Runs the command, expects it to succeed, and returns what it printed.
fn output_of(arguments: [Text]) -> Text {
  Env.arguments = arguments
  Stdout.out.clear()
  expect main() == 0
  Stdout.out.utf8() else panic("the report isn't UTF-8")
}

// Runs the command as if Python had read this mail.
pub fn report_on(mail: [Mail], options: [Text] = []) -> Text {
  MailReader.read.answer_next(:ok(mail))
  output_of(options + ["inbox"])
}

pub fn ignoring(stamps: Str) -> List<Text> { file_option("--ignore", stamps) }

pub fn urgent(list: Str) -> List<Text> { file_option("--urgent", list) }

pub fn relaying(sites: [Text]) -> List<Text> { sites.flat_map(site => ["--relay", site]) }

// Saves the text in a new file, and returns the option that names it.
fn file_option(option: Str, text: Str) -> List<Text> {
  name = "{Fs.files.size}.txt"
  Fs.write_file(name, text)
  [option, name]
}

const sample_report: [u8] = embed "../testdata/sample.txt"

test "the sample mailbox gives its report" {
  expect output_of(["testdata/sample.mbox"]) == sample_report
}

test "a writer's greater-than sign isn't lost to a wrap, and a quote mark isn't taken for one" {
  start = "Please keep the tax credit for small farms at"
  (end, farms) = ("30% for another year.", "Family farms feed every county in our state.")
  letter = "{start} {end} {farms}"
  wrapped = "{start}\n> {end} {farms}"
  expect report_on(one_each([letter, letter, letter, wrapped, "> {wrapped}"])) == """
    Mailbox: 5 messages from 5 senders
    Campaigns: 1
    In no campaign: 0 messages from 0 senders
    Reading queue: 1 entry

    CAMPAIGN 1: 5 messages from 5 senders
      | {start} {end}
      | {farms}

    READING QUEUE, most personal first
    {heading(1, "Dee", [4])}{changed("{start} > {end}", "{start} [+> +]{end}")}
    """
}

test "a plea that only looks like a tag is queued, and real markup stays hidden" {
  expect output_of(["testdata/false_tags.mbox"]) == """
    Mailbox: 5 messages from 5 senders
    Campaigns: 1
    In no campaign: 0 messages from 0 senders
    Reading queue: 1 entry

    CAMPAIGN 1: 5 messages from 5 senders
      | {support}
      | {marshes}
      | {drained}

    READING QUEUE, most personal first

    1. Dee <dee@example.org>, campaign 1
      Message 4, undated
      Added:    <a thousand dollars a month is all I have.
      Added:    Please help.

    """
}

const attachments_report: [u8] = embed "../testdata/attachments.txt"

test "an attachment's name is printed and searched, though it's folded, in UTF-8 or a text's" {
  expect output_of(urgent("evict*\ndeportación\n") + ["testdata/attachments.mbox"])
    == attachments_report
}

const reply_lists_report: [u8] = embed "../testdata/reply_lists.txt"

test "the first address in a Reply-To list counts, and a punctuation mark isn't a name" {
  expect output_of(["--relay", "noreply@civic.example", "testdata/reply_lists.mbox"])
    == reply_lists_report
}

const alternatives_report: [u8] = embed "../testdata/alternatives.txt"

test "a note in either version of a message is queued, and so is what's struck out" {
  expect output_of(["testdata/alternatives.mbox"]) == alternatives_report
}

const odd_parts_report: [u8] = embed "../testdata/odd_parts.txt"

test "a line that begins with From, a forwarded message and an unknown character set are queued" {
  expect output_of(["testdata/odd_parts.mbox"]) == odd_parts_report
}

const relayed_report: [u8] = embed "../testdata/relayed.txt"

test "a Reply-To list may be a group, or wholly encoded" {
  expect output_of(["--relay", "noreply@civic.example", "testdata/relayed.mbox"]) == relayed_report
}
