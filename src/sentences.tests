expect split("").is_empty() and split(" \n\u{a0}\n").is_empty()
expect split("Vote no. Will you? Please!") == ["Vote no.", "Will you?", "Please!"]
expect split("No full stop\n\nNor here") == ["No full stop", "Nor here"]
expect split(`He said "No." my rent is $3.50 more`) == [`He said "No."`, "my rent is $3.50 more"]
expect split("请投反对票。请帮助我。") == ["请投反对票。", "请帮助我。"]

test "wrapping, quoting and typography don't change a sentence" {
  text = each(
    "Our café can't stay open.",
    "Our  cafe\u{301}\r\ncan’t\u{a0}stay open.\r\n",
    "> > Our café can't\n>> stay open.\n>",
  )
  expect split(text) == ["Our café can't stay open."]
}

test "a greater-than sign that means something is kept" {
  expect split(">From May, rent takes\n>50% of my pay.") == ["From May, rent takes >50% of my pay."]
}

test "a mark is a quote's unless it's single, before a space and an amount, with none above or below" {
  expect split("> 30% is enough.") == ["> 30% is enough."]
  expect split("> Yes.\n\n> $5 is enough.\n\n> No.") == ["Yes.", "> $5 is enough.", "No."]
  text = each(">> 30%", "> > 30%", ">  30%", ">\n> 30%", "> 30%\n>", ">\n30%")
  expect split(text) == ["30%"]
  expect split("at\n> half") == ["at half"]
}

test "titles and initials don't end a sentence" {
  expect split("Ask Sen. Lee of the U.S. Senate about it (H.R. 12). Ask John Q.")
    == ["Ask Sen. Lee of the U.S. Senate about it (H.R. 12).", "Ask John Q."]
}

test "a greeting and a closing stand alone" {
  expect split("Dear Senator,\nVote no.\nSincerely,\nAnn Lee\n12 Elm Road")
    == ["Dear Senator,", "Vote no.", "Sincerely,", "Ann Lee 12 Elm Road"]
}

table Piece  | text: Str {
  word       | "help"
  capital    | "Vote"
  title      | "Mr."
  initial    | "S."
  stop       | "."
  question   | "?"
  comma      | ","
  quote      | `"`
  number     | "12"
  chinese    | "请。"
  space      | " "
  line_break | "\n"
}

test "nothing but spacing is lost" (pieces: List<Piece>) {
  text = pieces.map(piece => piece.text).join("")
  found = split(text)
  expect found.join("").replace(" ", "") == text.replace(" ", "").replace("\n", "")
  expect found.all(sentence => not sentence.is_empty() and sentence == sentence.trim())
}

table Token | text: Str {
  word      | "help"
  name      | "Troy"
  comma     | "towns,"
  colon     | "this:"
  title     | "Mr."
  initials  | "(H.R."
  number    | "12)"
  percent   | ">50%"
  accent    | "cafe\u{301}"
  stop      | "now."
  question  | `"Why?"`
}

table Gap   | text: Str {
  space     | " "
  wide      | " \u{a0}\t"
  wrap      | "\n"
  soft_wrap | " \r\n"
  indent    | "\n  "
  quoted    | "\n> > "
}

// "As a voter,\nI object." can't be told from "Dear Senator,\nI object.", so this joins both again.
fn with_greetings_joined(found: [Text]) -> List<Text> {
  var joined = List<Text>(), is_after_greeting = false
  for sentence in found {
    if is_after_greeting and sentence[0] is not 'a'..='z' {
      joined[joined.size - 1].add(" {sentence}")
    } else {
      joined.push(sentence)
    }

    is_after_greeting = sentence.count(" ") < 5 and sentence[sentence.size - 1] is ',' | ':'
  }

  joined
}

test "a line break changes no sentence, unless it sets off a greeting" (
  tokens: List<(Token, Gap)>,
) {
  flat = tokens.map(((token, _)) => token.text).join(" ")
  wrapped = tokens.map(((token, gap)) => "{token.text}{gap.text}").join("")
  expect with_greetings_joined(split(wrapped)) == split(flat)
}

table Amount | text: Str {
  percent    | "30%"
  dollars    | "$5"
  arabic     | "٣٠"
}

test "a sign before an amount is kept wherever the line wraps, and a quote's marks never are" (
  amounts: List<(Amount, Bool)>,
) {
  line_end = each("\n", "\r\n")
  var flat = "Keep it", wrapped = "Keep it", quoted = "> Keep it"
  for (amount, has_sign) in amounts {
    sign = if has_sign { "> " } else { "" }
    flat.add(" {sign}{amount.text} or")
    wrapped.add("{line_end}{sign}{amount.text}{line_end}or")
    quoted.add(if has_sign { " > {amount.text} or" } else { "{line_end}> {amount.text} or" })
  }

  expect split(wrapped) == [flat]
  expect split(quoted) == [flat]
}

fn wrap(text: Str, width: Int) -> Text {
  var wrapped = ""
  for line in text.lines() {
    var column = 0
    for word in line.words() {
      if column > 0 and column + word.size > width {
        wrapped.add("\n")
        column = 0
      }

      wrapped.add("{word} ")
      column += word.size + 1
    }

    wrapped.add("\n")
  }

  wrapped
}

test "a letter is the same at every width, and when it's wrapped twice" {
  body: List<Text> = [
    "The marshes that this bill would protect shield our towns, farms, roads, and wells.",
    "However, time is short.",
    "Those of us who live and vote in Troy, Rome, Utica, and Albany ask this: Vote yes.",
  ]
  letter = "Dear Senator Lee,\n{body.join(" ")}\nThank you for your time,\nAnn Lee"
  for width in 1..=100 {
    for wrapped in [wrap(letter, width), wrap(wrap(letter, 78), width)] {
      expect split(wrapped)
        == ["Dear Senator Lee,", body[0], body[1], body[2], "Thank you for your time,", "Ann Lee"]
    }
  }
}

test "a short line in the middle of a sentence isn't a greeting" {
  expect split("We who live and vote in\nTroy,\nRome and Utica object.")
    == ["We who live and vote in Troy, Rome and Utica object."]
  expect split("However,\nwe object.") == ["However, we object."]
}

test "Chinese and Japanese may be wrapped between any two characters, and Korean keeps its spaces" {
  pieces = ["请", "对", "123", "号", "法案", "投", "反对票", "。", "Vote no.", "お願い", "します"]
  at = each(0..pieces.size)
  gap = each("\n", " ", "\r\n> ")
  sign = if gap.has('>') and pieces[at] == "123" { "> " } else { "" }
  expect split("{pieces[..at].join("")}{gap}{pieces[at..].join("")}")
    == ["请对{sign}123号法案投反对票。", "Vote no.", "お願いします"]
  expect split("请对这个法案,\n投反对票") == ["请对这个法案,投反对票"]
  expect split("도와\n주세요") == ["도와 주세요"]
}

test "a quote mark needs no space before a word" {
  expect split(">Our café can't\n>>stay open.") == ["Our café can't stay open."]
}

test "no text loses anything but spacing and quote marks" (pieces: List<(Text, Piece)>) {
  text = pieces.map(((own, piece)) => "{own}{piece.text}").join("")
  expect visible(split(text).join(" ")) == visible(text.trim_prefix("\u{feff}"))
}

fn visible(text: Str) -> List<Char> {
  unicode.nfd(text)
    .char_list()
    .filter(c => not c.is_space() and c is not '>' | '\'' | '"' | '‘' | '’' | '“' | '”')
}

test "a sentence ends at its own script's full stop, with any marks that close it" {
  expect split("कृपया मदद करें। बेटा बीमार है।") == ["कृपया मदद करें।", "बेटा बीमार है।"]
  expect split("他说：“不行。”请帮助我！！") == [`他说："不行。"`, "请帮助我！！"]
}

table Sentence | text: Str {
  english      | "Help my son."
  quoted       | `He said "Why?"`
  arabic       | "هل ستساعد؟"
  urdu         | "مدد کریں۔"
  hindi        | "मदद करें।"
  amharic      | "እባክዎ እርዱኝ።"
  armenian     | "Օգնեք ինձ։"
  burmese      | "ကူညီပါ။"
  khmer        | "សូមជួយ។"
  chinese      | "请帮助我。"
  insistent    | "为什么？！"
  ends_quoted  | `他说："不行。"`
  opens_quoted | `"不行"是他的回答。`
  japanese     | "「助けて！」"
  bracketed    | "（请帮助我。）"
}

test "sentences in any scripts come apart where they were joined" (written: List<(Sentence, Gap)>) {
  text = written.map(((sentence, gap)) => "{sentence.text}{gap.text}").join("")
  expect split(text) == written.map(((sentence, _)) => "{sentence.text}")
}
