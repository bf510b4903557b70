fn mail(address: Str, texts: [Text]) -> Mail {
  Mail { address, name: "", date: "", subject: "", texts, unread: [] }
}

test "an address is the same sender in any case" {
  expect Message.of(1, mail("Ann@Example.ORG", [])).sender == "ann@example.org"
}

test "a second part adds only its new sentences" {
  expect Message.of(1, mail("", ["No. No. Vote no.", "Vote no. Help my son."])).sentences
    == ["No.", "No.", "Vote no.", "Help my son."]
}
