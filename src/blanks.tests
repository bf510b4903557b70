import ./samples { mailbox }

fn lines_from(first: Str, second: Str, third: Str) -> List<Text> {
  tally = Tally.of_sentences(mailbox([("ann", first), ("bob", second), ("cy", third)]))
  Set.of(find(tally, 3).values()).keys()
}

test "a run of a writer's own words is one blank" {
  expect lines_from(
    "I have lived in Troy, New York for 9 years.",
    "I have lived in Rome for 30 years.",
    "I have lived in Utica for two years.",
  ) == ["I have lived in ___ for ___ years."]
}

test "a shared turn of phrase isn't a line of the letter" {
  expect lines_from(
    "I am writing to ask about my late passport renewal.",
    "I am writing to say that our clinic is closing.",
    "I am writing to invite you and your staff over.",
  ).is_empty()
}

test "a sentence that most people left alone has no blank" {
  expect lines_from(
    "Please vote for the bill.",
    "Please vote for the bill.",
    "Please vote for the ban.",
  ).is_empty()
}

test fills_in {
  "I live in ___.", "I live in Troy, New York."    => true
  "Vote no ___.", "Vote no."                       => true
  "___ of ___ votes.", "Ann of Isle of Man votes." => true
  "I live in ___.", "I live in ___."               => true
  "I live in ___ !!!", "I live in Troy."           => false
  "I live in ___.", "We live in Troy."             => false
  "___ of ___ votes.", "Ann votes."                => false
  "no ___ no", "no"                                => false
  "Vote no.", "Vote no. Please."                   => false
}
