// Mail whose parts, markup, wrapping or headers could hide what its writer said.
import system { FakeDisk, FakeEnv, FakeStdout }
import ../main { output_of, report_on, urgent }
import ./helpers { changed, drained, heading, marshes, one_each, support }

with Env = FakeEnv.new(), Stdout, Console = FakeStdout.new(), Fs, Disk = FakeDisk.new()

const alternatives_report: [u8] = embed "../../testdata/alternatives.txt"
const attachments_report: [u8] = embed "../../testdata/attachments.txt"
const odd_parts_report: [u8] = embed "../../testdata/odd_parts.txt"
const relayed_report: [u8] = embed "../../testdata/relayed.txt"
const reply_lists_report: [u8] = embed "../../testdata/reply_lists.txt"

test "a writer's greater-than sign isn't lost to a wrap, and a quote mark isn't taken for one" {
  start = "Please keep the tax credit for small farms at"
  (end, farms) = ("30% for another year.", "Family farms feed every county in our state.")
  letter = "{start} {end} {farms}"
  wrapped = "{start}\n> {end} {farms}"
  expect report_on(one_each([letter, letter, letter, wrapped, "> {wrapped}"])) == """
    Mailbox: 5 messages from 5 senders
    Campaigns: 1
    In no campaign: 0 messages from 0 senders
    Reading queue: 1 entry

    CAMPAIGN 1: 5 messages from 5 senders
      | {start} {end}
      | {farms}

    READING QUEUE, most personal first
    {heading(1, "Dee", [4])}{changed("{start} > {end}", "{start} [+> +]{end}")}
    """
}

test "a plea that only looks like a tag is queued, and real markup stays hidden" {
  expect output_of(["testdata/false_tags.mbox"]) == """
    Mailbox: 5 messages from 5 senders
    Campaigns: 1
    In no campaign: 0 messages from 0 senders
    Reading queue: 1 entry

    CAMPAIGN 1: 5 messages from 5 senders
      | {support}
      | {marshes}
      | {drained}

    READING QUEUE, most personal first

    1. Dee <dee@example.org>, campaign 1
      Message 4, undated
      Added:    <a thousand dollars a month is all I have.
      Added:    Please help.

    """
}

test "a note in either version of a message is queued, and so is what's struck out" {
  expect output_of(["testdata/alternatives.mbox"]) == alternatives_report
}

test "a line that begins with From, a forwarded message and an unknown character set are queued" {
  expect output_of(["testdata/odd_parts.mbox"]) == odd_parts_report
}

test "an attachment's name is printed and searched, though it's folded, in UTF-8 or a text's" {
  expect output_of(urgent("evict*\ndeportación\n") + ["testdata/attachments.mbox"])
    == attachments_report
}

test "the first address in a Reply-To list counts, and a punctuation mark isn't a name" {
  expect output_of(["--relay", "noreply@civic.example", "testdata/reply_lists.mbox"])
    == reply_lists_report
}

test "a Reply-To list may be a group, or wholly encoded" {
  expect output_of(["--relay", "noreply@civic.example", "testdata/relayed.mbox"]) == relayed_report
}
