import ./samples { mailbox, wetlands }

// Four unedited copies of a letter, of which the last is Dee's.
fn form_letters() -> List<Message> {
  mailbox([("ann", wetlands), ("bob", wetlands), ("cy", wetlands), ("dee", wetlands)])
}

fn readings(mail: [Message]) -> List<Reading> { build(campaigns.sort(mail, 3)).keys() }

const from_dee = Reading {
  sender: "dee",
  name: "",
  campaign: 1,
  subject: none,
  passages: [],
  omitted: [],
  is_reordered: false,
  unread: [],
}

expect readings(form_letters()).is_empty()

test "a plea in the middle of the letter is queued by itself" {
  var mail = form_letters()
  mail[3].sentences.insert(2, "My son is ill.")
  expect readings(mail) == [Reading { ..from_dee, passages: [Passage { text: "My son is ill." }] }]
}

test "whatever fills in a blank is queued" {
  var mail = form_letters()
  for at, place in ["Troy", "Rome", "Utica", "my car"] {
    mail[at].sentences.push("I live and vote in {place}.")
  }

  expect readings(mail).size == 4
  expect readings(mail)[3].passages
    == [Passage { text: "I live and vote in my car.", original: "I live and vote in ___." }]
}

test "a plea in the subject is queued" {
  var mail = form_letters()
  for edit message in mail { message.subject = "Wetlands" }
  mail[3].subject = "Help my son"
  expect readings(mail) == [Reading { ..from_dee, subject: "Help my son" }]
}

test "an unedited letter is queued if part of the message wasn't read" {
  var mail = form_letters()
  mail[3].unread = [each(Unread.attachment("plea.pdf", 0), Unread.damage("it's malformed"))]
  expect readings(mail) == [Reading { ..from_dee, unread: mail[3].unread }]
}

test "a sentence that was taken out is queued" {
  var mail = form_letters()
  removed = mail[3].sentences.remove(3)
  expect readings(mail) == [Reading { ..from_dee, omitted: [removed] }]
}

test "even an empty message is queued if it's in no campaign" {
  expect readings(mailbox([("dee", "")])) == [Reading { ..from_dee, campaign: none }]
}

test "a repeat shares an entry, unless it says something new" {
  mail = mailbox([("dee", "Help."), ("dee", "Help. Please."), ("dee", "Help."), ("eve", "Help.")])
  numbers = build(campaigns.sort(mail, 3)).map((_, sources) => sources.map(source => source.number))
  expect numbers == [[1, 3], [2], [4]]
}
