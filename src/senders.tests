import ./samples { Writer, mailbox }

test "repeats from one address count once" {
  mail = mailbox([("ann", "No. No."), ("bob", "No. Help."), ("ann", "No."), ("bob", "Help.")])
  tally = Tally.of_sentences(mail)
  expect count(mail) == 2
  expect (tally.count("No."), tally.count("Help."), tally.count("Yes.")) == (2, 1, 0)
}

test "the count is the number of people who wrote" (writers: List<Writer>) {
  mail = mailbox(writers.map(writer => ("{writer}", "{writer} says no.")))
  expect count(mail) == Writer.all.count(writer => writers.has(writer))
}
