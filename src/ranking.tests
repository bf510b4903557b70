import ./campaigns
import ./reading_queue
import ./samples { mailbox, transit, wetlands }
import ./sentences

fn senders_in_order(mail: [(Text, Text)]) -> Text {
  queue = reading_queue.build(campaigns.sort(mailbox(mail), 3))
  rank(queue).map(entry => entry.reading.sender).join(" ")
}

test "a plea comes before a changed word, and that before a long signature" {
  expect senders_in_order([
    ("ann", "{wetlands}\n\nAnn Lee\n\n1200 5th Ave. Apt 4\nTroy, NY 12180\nann@example.org"),
    ("bob", wetlands.replace("support", "oppose")),
    ("cy", "{wetlands} My son is ill."),
  ]) == "cy bob ann"
}

test "a plea isn't taken for a signature" {
  plea = each("PLEASE HELP\nBOB", "Please Help Me", "Bob Lee\nhelp me", "Bob 请帮助我")
  expect senders_in_order([
    ("ann", "{wetlands} Ann Lee"),
    ("bob", "{wetlands} {plea}"),
    ("cy", wetlands),
  ]) == "bob ann"
}

test "a plea below a signature isn't a part of it, even with a capital on every word" {
  expect senders_in_order([
    ("ann", "{wetlands} Thanks."),
    ("bob", "{wetlands}\n\nBob Ruiz\n\nMy Son Is Dying And We Need Your Help."),
    ("cy", wetlands),
  ]) == "bob ann"
}

test "what several people added weighs less than what one did" {
  expect senders_in_order([
    ("ann", "{wetlands} Sent from my iPhone"),
    ("bob", "{wetlands} Sent from my iPhone"),
    ("cy", "{wetlands} Please help me."),
    ("dee", wetlands),
  ]) == "cy ann bob"
}

fn backwards(letter: Str) -> Text { sentences.split(letter).reversed().join(" ") }

test "another order is one word, divided among its senders in every campaign" {
  mail: List<(Text, Text)> = [
    ("ann", backwards(wetlands)),
    ("ann", backwards(wetlands)),
    ("bob", "{wetlands} Thanks."),
    ("cy", "{wetlands} Sincerely."),
    ("dee", "{transit} Sincerely."),
    ("eve", transit),
  ]
  expect senders_in_order(mail + [("fay", transit), ("gus", wetlands)]) == "ann bob cy dee"
  expect senders_in_order(mail + [("fay", backwards(transit)), ("gus", wetlands)])
    == "bob ann cy dee fay"
}
