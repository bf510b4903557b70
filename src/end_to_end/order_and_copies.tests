// Lines that are in another order, and lines that a letter repeats.
import system { FakeDisk, FakeEnv, FakeStdout }
import ../main { report_on }
import ./helpers {
  changed, drained, heading, letter_from, marshes, one_each, recess, support, supporting,
}

with Env = FakeEnv.new(), Stdout, Console = FakeStdout.new(), Fs, Disk = FakeDisk.new()

const order = "  Order:    differs from the letter (open the original)\n"
const yes = "Please vote yes."
const no = "Please vote no."

const bills: List<Text> = [
  "The Wetlands Act comes up on Monday.",
  "The Drilling Act comes up on Tuesday.",
  "The Harbors Act comes up on Friday.",
  "The Mining Act comes up on Saturday.",
]

// Follows each bill in turn with one of the votes.
fn voting(votes: [Text], separator: Str = " ") -> Text {
  List.filled_by(votes.size, at => "{bills[at]}{separator}{votes[at]}").join(separator)
}

test "a message that swaps two of the letter's lines is queued" {
  opening = "I am writing about the two water bills before you this week."
  (rivers, drainage) = ("S. 12, the Clean Rivers Act.", "S. 34, the Drainage Permits Act.")
  letter = "{opening}\n\nVote yes on:\n\n{rivers}\n\nVote no on:\n\n{drainage}"
  swapped = "{opening}\n\nVote yes on:\n\n{drainage}\n\nVote no on:\n\n{rivers}"
  expect report_on(one_each([letter, letter, letter, swapped])) == """
    Mailbox: 4 messages from 4 senders
    Campaigns: 1
    In no campaign: 0 messages from 0 senders
    Reading queue: 1 entry

    CAMPAIGN 1: 4 messages from 4 senders
      | {opening}
      | Vote yes on:
      | {rivers}
      | Vote no on:
      | {drainage}

    READING QUEUE, most personal first
    {heading(1, "Dee", [4])}{order}
    """
}

test "another order counts as one shared word, and repeating a line isn't another order" {
  letter = "{supporting} {recess}"
  bodies = [
    letter,
    letter,
    "{letter}\n\nCy",
    "{marshes} {support} {drained} {recess}",
    "{letter} Thanks.",
    "{support} {drained} {marshes}",
    "{letter} {support}",
  ]
  entries = [
    "{heading(1, "Fay", [6])}  Left out: {recess}\n{order}",
    "{heading(2, "Eve", [5])}  Added:    Thanks.\n",
    "{heading(3, "Dee", [4])}{order}",
    "{heading(4, "Cy", [3])}  Added:    Cy\n",
  ]
  expect report_on(one_each(bodies)) == """
    Mailbox: 7 messages from 7 senders
    Campaigns: 1
    In no campaign: 0 messages from 0 senders
    Reading queue: 4 entries

    CAMPAIGN 1: 7 messages from 7 senders
      | {support}
      | {marshes}
      | {drained}
      | {recess}

    READING QUEUE, most personal first
    {entries.join("")}
    """
}

test "one sender's repeats don't reverse the letter" {
  (good, bad) = ("The Wetlands Protection Act.", "The Coastal Drilling Act.")
  letter = "Dear Senator,\n\nVote yes on:\n\n{good}\n\nVote no on:\n\n{bad}"
  swapped = "Dear Senator,\n\nVote yes on:\n\n{bad}\n\nVote no on:\n\n{good}"
  repeats = List.filled(4, letter_from("Eve", "", swapped))
  expect report_on(repeats + one_each([letter, letter, letter])) == """
    Mailbox: 7 messages from 4 senders
    Campaigns: 1
    In no campaign: 0 messages from 0 senders
    Reading queue: 1 entry

    CAMPAIGN 1: 7 messages from 4 senders
      | Dear Senator,
      | Vote yes on:
      | {good}
      | Vote no on:
      | {bad}

    READING QUEUE, most personal first
    {heading(1, "Eve", [1, 2, 3, 4])}{order}
    """
}

test "a vote that's reversed or dropped is queued, though the letter has both votes elsewhere" {
  bodies = List.filled(4, voting([yes, no, yes]))
    + List.filled(3, voting([yes, no, no]))
    + [voting([yes, no, ""])]
  marked = "Please vote [-yes-][+no+]."
  entries = [
    heading(1, "Hal", [8]) + "  Left out: {yes}\n",
    heading(2, "Eve", [5]) + changed(no, marked),
    heading(3, "Fay", [6]) + changed(no, marked),
    heading(4, "Gus", [7]) + changed(no, marked),
  ]
  expect report_on(one_each(bodies)) == """
    Mailbox: 8 messages from 8 senders
    Campaigns: 1
    In no campaign: 0 messages from 0 senders
    Reading queue: 4 entries

    CAMPAIGN 1: 8 messages from 8 senders
      | {voting([yes, no, yes], "\n  | ")}
      Changed by 3 senders: {marked}

    READING QUEUE, most personal first
    {entries.join("")}
    """
}

test "swapping two repeated votes is another order, and a spare copy of one isn't shown" {
  letter = voting([yes, no, yes, no])
  bodies = [letter, letter, letter, voting([yes, no, no, yes]), "{letter} {no}"]
  expect report_on(one_each(bodies)) == """
    Mailbox: 5 messages from 5 senders
    Campaigns: 1
    In no campaign: 0 messages from 0 senders
    Reading queue: 1 entry

    CAMPAIGN 1: 5 messages from 5 senders
      | {voting([yes, no, yes, no], "\n  | ")}

    READING QUEUE, most personal first
    {heading(1, "Dee", [4])}{order}
    """
}

test "of a spare copy and a new sentence that are as close to a line, the earlier replaces it" {
  (letter, present) = (voting([yes, no, yes]), "Please vote present.")
  bodies = List.filled(3, letter)
    + [voting([yes, no, "{present} {no}"]), voting([yes, no, "{no} {present}"])]
  to_no = changed(no, "Please vote [-yes-][+no+].")
  to_present = changed(present, "Please vote [-yes-][+present+].")
  expect report_on(one_each(bodies)) == """
    Mailbox: 5 messages from 5 senders
    Campaigns: 1
    In no campaign: 0 messages from 0 senders
    Reading queue: 2 entries

    CAMPAIGN 1: 5 messages from 5 senders
      | {voting([yes, no, yes], "\n  | ")}

    READING QUEUE, most personal first
    {heading(1, "Eve", [5])}{to_no}{to_present}{heading(2, "Dee", [4])}{to_present}
    """
}
