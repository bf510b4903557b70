fn mail(address: Str, texts: [Text]) -> Mail {
  Mail { address, name: "", date: "", subject: "", texts, unread: [] }
}

test "an address is the same sender in any case" {
  expect Message.of(1, mail("Ann@Example.ORG", [])).sender == "ann@example.org"
}

test "a second part adds only its new sentences" {
  expect Message.of(1, mail("", ["No. No. Vote no.", "Vote no. Help my son."])).sentences
    == ["No.", "No.", "Vote no.", "Help my son."]
}

const civic = "noreply@civic.example"

// Returns the writer of a message that the site sent with this Reply-To.
fn writer(reply_name: Str, reply_address: Str, named: [Text]) -> Text {
  sent = Mail { ..mail(civic, []), name: "Civic  Voice", reply_name, reply_address }
  message = Message.of(1, sent, Set.of(named))
  "{message.name} <{message.sender}>"
}

test "a relayed message has Reply-To's address, and its name if it has one" {
  expect writer("Ann  O’Day", "Ann@Example.org", [civic]) == "Ann O'Day <ann@example.org>"
  expect writer(each("", " "), "ann@example.org", [civic]) == "Civic Voice <ann@example.org>"
}

test "the name and address stay From's if Reply-To has no address" {
  expect writer(each("", "not given"), "", [civic]) == "Civic Voice <{civic}>"
}

test "naming Reply-To's address doesn't make a message relayed" {
  expect writer("Ann", "ann@example.org", ["ann@example.org"]) == "Civic Voice <{civic}>"
}
