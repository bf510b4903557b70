expect split("").is_empty() and split(" \n\u{a0}\n").is_empty()
expect split("Vote no. Will you? Please!") == ["Vote no.", "Will you?", "Please!"]
expect split("No full stop\n\nNor here") == ["No full stop", "Nor here"]
expect split(`He said "No." my rent is $3.50 more`) == [`He said "No."`, "my rent is $3.50 more"]
expect split("请投反对票。请帮助我。") == ["请投反对票。", "请帮助我。"]

test "wrapping, quoting and typography don't change a sentence" {
  text = each(
    "Our café can't stay open.",
    "Our  cafe\u{301}\r\ncan’t\u{a0}stay open.\r\n",
    "> > Our café can't\n>> stay open.\n>",
  )
  expect split(text) == ["Our café can't stay open."]
}

test "a greater-than sign that means something is kept" {
  expect split(">From May, rent takes\n>50% of my pay.") == ["From May, rent takes >50% of my pay."]
}

test "titles and initials don't end a sentence" {
  expect split("Ask Sen. Lee of the U.S. Senate about it (H.R. 12). Ask John Q.")
    == ["Ask Sen. Lee of the U.S. Senate about it (H.R. 12).", "Ask John Q."]
}

test "a greeting and a closing stand alone" {
  expect split("Dear Senator,\nVote no.\nSincerely,\nAnn Lee\n12 Elm Road")
    == ["Dear Senator,", "Vote no.", "Sincerely,", "Ann Lee 12 Elm Road"]
}

table Piece  | text: Str {
  word       | "help"
  capital    | "Vote"
  title      | "Mr."
  initial    | "S."
  stop       | "."
  question   | "?"
  comma      | ","
  quote      | `"`
  number     | "12"
  chinese    | "请。"
  space      | " "
  line_break | "\n"
}

test "nothing but spacing is lost" (pieces: List<Piece>) {
  text = pieces.map(piece => piece.text).join("")
  found = split(text)
  expect found.join("").replace(" ", "") == text.replace(" ", "").replace("\n", "")
  expect found.all(sentence => not sentence.is_empty() and sentence == sentence.trim())
}
