import ./samples { mailbox, with_senders }

// Each text is from a different sender.
fn letter_from(texts: [Text]) -> Text {
  Letter.of(mailbox(with_senders(texts))).lines.map(line => line.text).join(" ")
}

test "the letter is rebuilt though nobody sent all of it" {
  expect letter_from(["Two. Three. Mine.", "One. Yours. Three.", "One. Two."]) == "One. Two. Three."
}

test "the usual order wins" {
  expect letter_from(["Two. One. Two.", "One. Two.", "One. Two."]) == "One. Two."
}

test "a line with blanks keeps its place" {
  texts = ["Troy", "Rome", "Utica"].map(town => "One. I live and vote in {town}. Two.")
  expect letter_from(texts) == "One. I live and vote in ___. Two."
}

test "a refrain is kept" {
  expect letter_from(List.filled(3, "No. One. No. Two.")) == "No. One. No. Two."
}

test "a sentence that only half wrote isn't common" {
  expect letter_from(["One. Yes.", "One. Yes.", "One. No.", "One. No."]) == "One."
}

test "sending a sentence again doesn't make it common" {
  mail =
    mailbox([("ann", "One. Help."), ("ann", "One. Help."), ("ann", "One. Help."), ("bob", "One.")])
  expect Letter.of(mail).has("One.") and not Letter.of(mail).has("Help.")
}

test "the common subject needs most of the senders" {
  var mail = mailbox([("ann", ""), ("ann", ""), ("ann", ""), ("bob", ""), ("cy", "")])
  for at, subject in ["Help", "Help", "Help", "Vote no", "Vote yes"] { mail[at].subject = subject }
  expect Letter.of(mail).subject is none
  mail[4].subject = "Vote no"
  expect Letter.of(mail).subject == "Vote no"
}

test "of orders that as many senders used, the shortest wins, and then the earliest" {
  expect letter_from(["Two. One. Two.", "One. Two.", "Two. One."]) == "One. Two."
}
