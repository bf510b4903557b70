// The changes that many senders made, which are counted below a letter.
import system { FakeDisk, FakeEnv, FakeStdout }
import ../main { report_on }
import ./helpers {
  changed, drained, heading, letter_from, marshes, names, one_each, oppose, opposing, recess,
  reversal, support, supporting,
}

with Env = FakeEnv.new(), Stdout, Console = FakeStdout.new(), Fs, Disk = FakeDisk.new()

fn lived_in(town: Str) -> Text {
  "I have lived in {town} for many years and I vote in every election."
}

test "a change that enough senders made is counted below the letter" {
  bodies = List.filled(4, "{supporting}") + List.filled(3, "{opposing}")
  entries = [heading(1, "Eve", [5, 8]), heading(2, "Fay", [6]), heading(3, "Gus", [7])].map(
    start => start + changed(oppose, reversal)
  )
  expect report_on(one_each(bodies) + [letter_from("Eve", "", opposing)]) == """
    Mailbox: 8 messages from 7 senders
    Campaigns: 1
    In no campaign: 0 messages from 0 senders
    Reading queue: 3 entries

    CAMPAIGN 1: 8 messages from 7 senders
      | {support}
      | {marshes}
      | {drained}
      Changed by 3 senders: {reversal}

    READING QUEUE, most personal first
    {entries.join("")}
    """
}

test "sending a change again doesn't get it counted" {
  bodies = List.filled(4, "{supporting}") + List.filled(2, "{opposing}")
  change = changed(oppose, reversal)
  expect report_on(one_each(bodies) + List.filled(2, letter_from("Eve", "", opposing))) == """
    Mailbox: 8 messages from 6 senders
    Campaigns: 1
    In no campaign: 0 messages from 0 senders
    Reading queue: 2 entries

    CAMPAIGN 1: 8 messages from 6 senders
      | {support}
      | {marshes}
      | {drained}

    READING QUEUE, most personal first
    {heading(1, "Eve", [5, 7, 8])}{change}{heading(2, "Fay", [6])}{change}
    """
}

test "each line gets its three commonest changes, and a tie goes to the earliest message" {
  towns = ["Utica", "Troy", "Rome", "Olean", "Rome", "Troy", "Olean", "Utica", "Rome"]
  bodies = List.filled_by(9, at => {
    "{if at < 2 { opposing } else { supporting }} {recess} {lived_in(towns[at])}"
  })

  var expected = """
    Mailbox: 9 messages from 9 senders
    Campaigns: 1
    In no campaign: 0 messages from 0 senders
    Reading queue: 9 entries

    CAMPAIGN 1: 9 messages from 9 senders
      | {support}
      | {marshes}
      | {drained}
      | {recess}
      | {lived_in("___")}
      Changed by 2 senders: {reversal}
      Changed by 3 senders: {lived_in("[-___-][+Rome+]")}
      Changed by 2 senders: {lived_in("[-___-][+Utica+]")}
      Changed by 2 senders: {lived_in("[-___-][+Troy+]")}

    READING QUEUE, most personal first

    """
  for at, number in [1, 2, 4, 6, 7, 8, 3, 5, 9] {
    town = towns[number - 1]
    expected.add(heading(at + 1, names[number - 1], [number]))
    if number <= 2 { expected.add(changed(oppose, reversal)) }
    expected.add(changed(lived_in(town), lived_in("[-___-][+{town}+]")))
  }

  expect report_on(one_each(bodies), ["--min-senders", "2"]) == expected
}

test "an even split is counted on both sides" {
  marked = ["oppose", "support"].map(verb => support.replace("support", "[-___-][+{verb}+]"))
  var expected = """
    Mailbox: 6 messages from 6 senders
    Campaigns: 1
    In no campaign: 0 messages from 0 senders
    Reading queue: 6 entries

    CAMPAIGN 1: 6 messages from 6 senders
      | I urge you to ___ the Wetlands Protection Act.
      | {marshes}
      | {drained}
      Changed by 3 senders: {marked[0]}
      Changed by 3 senders: {marked[1]}

    READING QUEUE, most personal first

    """
  for at in 0..6 {
    expected.add(heading(at + 1, names[at], [at + 1]))
    expected.add(changed([oppose, support][at % 2], marked[at % 2]))
  }

  expect report_on(one_each(List.filled_by(6, at => "{[opposing, supporting][at % 2]}")))
    == expected
}
