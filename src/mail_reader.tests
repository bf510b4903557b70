import ./sentences

test "headers and bodies are decoded" {
  :ok([ann, ..]) = MailReader.read(grants.readable("testdata/plain.mbox")) else panic("no mail")
  expect ann == Mail {
    address: "Ann@Example.org",
    name: "Ann Peña",
    date: "Thu, 07 Jan 2027 09:30:00 -0500",
    subject: "Café closing",
    texts: ["Our café can’t stay open.\n"],
    unread: [],
  }
}

test "a line that begins with From stays in its message" {
  :ok([_, bob, _]) = MailReader.read(grants.readable("testdata/plain.mbox")) else panic("no mail")
  expect bob.address == "bob@example.org"
  expect bob.texts == ["Vote no.\n\nFrom the bottom of my heart, help my son.\nPhone: 555-0100\n"]
}

test "a sentence isn't taken for an envelope, even with a date in it or a From header below it" {
  :ok([ann]) = MailReader.read(grants.readable("testdata/from_lines.mbox")) else panic("not one")
  expect ann.texts == [
    """
      I heard
      From Ann that it closed.
      From Mon Jan 4 10:30 until now we had no heat.

      From the bottom of my heart, thank you.
      From: a worried mother.
      It came From Troy.

      """,
  ]
}

test "a message with no address and an unknown character set is still read" {
  :ok([_, _, odd]) = MailReader.read(grants.readable("testdata/plain.mbox")) else panic("no mail")
  expect odd.address == "" and odd.name == "A constituent" and odd.texts == ["Hello."]
  expect odd.unread == [:damage("its character set had to be guessed")]
}

test "a Maildir's new and seen messages are read in the order of their names" {
  :ok(mail) = MailReader.read(grants.readable("testdata/maildir")) else panic("no mail")
  expect mail.flat_map(each => each.texts) == ["First.\n", "Second.\n"]
}

fn mime_samples() -> List<Mail> {
  :ok(mail) = MailReader.read(grants.readable("testdata/mime.mbox")) else panic("no mail")
  mail
}

test "HTML becomes the text that its reader sees" {
  expect mime_samples()[0].texts[0].trim() == "Fish & game\nmatter."
}

test "an alternative is dropped only if another has all of its words" {
  mail = mime_samples()
  expect mail[1].texts == ["Vote *no*."]
  expect mail[2].texts == ["Vote no. Help my son."]
  expect mail[3].texts == ["See the HTML.", "Help my son."]
}

test "an alternative is kept if it only lacks a word, or differs by its punctuation" {
  expect mime_samples()[9].texts
    == ["I support the bill.", "I support the bill?", "I do not support the bill."]
}

test "an alternative isn't kept for its quote marks, links and bullets alone" {
  expect mime_samples()[10].texts.size == 1
}

test "text outside a message's parts is read, and so is a forwarded subject" {
  expect mime_samples()[11].texts == ["Above.", "Help my son", "Inside.", "Below.\n"]
}

test "a forwarded message is read, and another attachment is named" {
  mail = mime_samples()
  expect mail[4].texts == ["See my letter.", "Forwarded."]
  expect mail[4].unread is [:attachment("plea.pdf", _)]
}

test "a soft line break inside a word is removed" {
  expect mime_samples()[5].texts == ["Wetlands.\n"]
  expect mime_samples()[6].texts == ["> Wetlands.\n"]
}

test "the end of a tag isn't taken for an mbox's mark before From" {
  expect mime_samples()[8].texts[0].trim() == "From my heart, thanks."
}

test "an HTML section doesn't run into what follows it" {
  expect mime_samples()[7].texts[0].trim() == "Vote no.\n\nHelp my son."
}

test "damaged mail is flagged, and doesn't stop the rest" {
  :ok([no_boundary, half_pair, odd_sender, fine, cut_short]) =
    MailReader.read(grants.readable("testdata/damaged.mbox")) else panic("no mail")
  expect no_boundary.texts == ["Help my son.\n"]
  expect no_boundary.unread == [:damage("a part of it is malformed")]
  expect half_pair.texts == ["Half ? a pair.\n"]
  expect odd_sender.texts == ["Nested comments.\n"] and odd_sender.unread.is_empty()
  expect fine.texts == ["Fine.\n"] and fine.unread.is_empty()
  expect cut_short.texts == ["Vote no."]
  expect cut_short.unread == [:damage("a part of it is malformed")]
}

test "a writer's name isn't taken for their address, and doesn't hide it" {
  :ok(mail) = MailReader.read(grants.readable("testdata/senders.mbox")) else panic("no mail")
  expect mail.map(each => each.address) == List.filled(3, "ann@example.org")
  expect mail.map(each => each.name) == ["Ann @ Home", "ann@old.example", "Ann :("]
}

test "Reply-To is read as From is, and a fault in it spoils nothing else" {
  :ok(mail) = MailReader.read(grants.readable("testdata/reply_to.mbox")) else panic("no mail")
  expect mail.map(each => "{each.reply_name}|{each.reply_address}") == [
    "|ann@example.org",
    "José Park|Jose@Example.org",
    "bob@old.example|bob@example.org",
    "Cy|cy@example.org",
    "not given|",
    "|",
    "|",  // Python's codec raises a RuntimeError on this one.
    "Eve|eve@example.org",
  ]
  for message in mail {
    expect message.address == "noreply@civic.example" and message.name == "Civic Voice"
    expect message.texts == ["Help.\n"] and message.unread.is_empty()
  }
}

test "a writer's text isn't dropped for looking like an envelope, a notice or a repeat" {
  :ok(mail) = MailReader.read(grants.readable("testdata/lookalikes.mbox")) else panic("no mail")
  expect mail.map(each => each.texts) == [
    ["We had no heat.\nFrom Mon Jan 4 10:30 - 11:30\nHelp us.\n"],
    ["Help my son.", "Vote no."],
    ["Smith must go.", "I doubt that Sen. Smith must go."],
    ["From Mon Jan 4 10:30 -\n11:30 we froze.\nFrom: a worried mother.\n"],
  ]
}

test "what a mail program shows of HTML is read, or else named" {
  :ok(mail) = MailReader.read(grants.readable("testdata/html.mbox")) else panic("no mail")
  expect mail.map(each => "{each.texts[0].trim()}") == [
    "I do [struck out: not] want it.",
    "See my letter.",
    "Vote no. Help my son.",
    "Dear Senator,\nVote no.",
  ]
  expect mail[1].unread is [:attachment("a picture in the text", _)]
}

test "a subject or a body is decoded as it was written, or else flagged" {
  :ok([mislabeled, thai, broken, unknown]) =
    MailReader.read(grants.readable("testdata/encodings.mbox")) else panic("no mail")
  expect mislabeled.subject == "We can’t pay" and mislabeled.unread.is_empty()
  expect thai.subject == "ช่วยด้วย" and thai.unread.is_empty()
  expect broken.unread == [:damage("a part of it is malformed")]
  expect unknown.unread == [:damage("its encoding is unusual")]
}

test "a writer's greater-than sign isn't lost with an alternative or a soft line break" {
  :ok(mail) = MailReader.read(grants.readable("testdata/signs.mbox")) else panic("no mail")
  expect mail.map(each => each.texts.flat_map(text => sentences.split(text)))
    == [["Keep it at 30%.", "Keep it at > 30%."], ["Keep it at > 30%."], ["30% is enough."]]
}
