test "headers and bodies are decoded" {
  :ok([ann, ..]) = MailReader.read(grants.readable("testdata/plain.mbox")) else panic("no mail")
  expect ann == Mail {
    address: "Ann@Example.org",
    name: "Ann Peña",
    date: "Thu, 07 Jan 2027 09:30:00 -0500",
    subject: "Café closing",
    texts: ["Our café can’t stay open.\n"],
    unread: [],
  }
}

test "a line that begins with From stays in its message" {
  :ok([_, bob, _]) = MailReader.read(grants.readable("testdata/plain.mbox")) else panic("no mail")
  expect bob.address == "bob@example.org"
  expect bob.texts == ["Vote no.\n\nFrom the bottom of my heart, help my son.\nPhone: 555-0100\n"]
}

test "a message with no address and an unknown character set is still read" {
  :ok([_, _, odd]) = MailReader.read(grants.readable("testdata/plain.mbox")) else panic("no mail")
  expect odd.address == "" and odd.name == "A constituent" and odd.texts == ["Hello."]
  expect odd.unread == [:damage("its character set had to be guessed")]
}

test "a Maildir's new and seen messages are read in the order of their names" {
  :ok(mail) = MailReader.read(grants.readable("testdata/maildir")) else panic("no mail")
  expect mail.flat_map(each => each.texts) == ["First.\n", "Second.\n"]
}
