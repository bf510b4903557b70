import ./letters { Line }
import ./sentences

fn aligned(text: Str) -> Alignment {
  letter = Letter {
    subject: none,
    lines: ["I support the bill.", "I support the amendment.", "Thank you."].map(line => Line {
      text: line,
    }),
  }

  align(sentences.split(text), letter)
}

test "moving or repeating the letter's sentences adds nothing" {
  expect aligned("Thank you. I support the amendment. I support the bill. Thank you.")
    == Alignment { passages: [], omitted: [] }
}

test "a change of one word, of case or of punctuation is paired with its line" {
  text = each(
    "I oppose the bill.",
    "I never support the bill.",
    "I SUPPORT the bill.",
    "I support the bill?",
  )
  expect aligned("{text} I support the amendment. Thank you.")
    == Alignment { passages: [Passage { text, original: "I support the bill." }], omitted: [] }
}

test "an addition, a change and an omission are told apart" {
  expect aligned("My son is ill. I oppose the amendment. Thank you.") == Alignment {
    passages: [
      Passage { text: "My son is ill." },
      Passage { text: "I oppose the amendment.", original: "I support the amendment." },
    ],
    omitted: ["I support the bill."],
  }
}

test "a refrain's copies are compared in turn" {
  letter = Letter {
    subject: none,
    lines: ["No.", "One.", "No.", "Two."].map(text => Line { text }),
  }

  expect not is_reordered(
    sentences.split(each("No. One. Two.", "No. One. No. Two. No. One.")),
    letter,
  )
  expect is_reordered(sentences.split(each("One. No. Two.", "No. One. Two. No. One.")), letter)
}

// Each word stands for a sentence that asks for that vote. Returns what the entry would show.
fn votes_shown(asked: Str, cast: [Str]) -> Text {
  lines = asked.words().map(vote => Line { text: "Please vote {vote}." })
  found = align(cast.map(vote => "Please vote {vote}."), Letter { subject: none, lines })
  shown = found.passages.map(each => "{each.original else "nothing"} to {each.text}")
    + found.omitted.map(line => "{line} left out")
  shown.join(", ").replace("Please vote ", "").replace(".", "")
}

test votes_shown {
  "yes no yes", ["no"]                           => "yes left out, yes left out"
  "yes no yes", ["no", "maybe"]                  => "yes to maybe, yes left out"
  "yes no yes", ["no", "no", "no"]               => "yes to no, yes to no"
  "yes no yes", ["yes", "no", "no", "no"]        => "yes to no"
  "yes present no", ["no", "no", "no"]           => "yes to no, present to no"
  "yes no yes", ["yes", "no", "maybe", "no"]     => "yes to maybe"
  "yes no yes", ["with care", "yes", "no", "no"] => "yes to with care, yes to no"
}

test "a spare copy doesn't stand in for a line that it isn't like" {
  expect aligned("Thank you. I support the amendment. Thank you.")
    == Alignment { passages: [], omitted: ["I support the bill."] }
}

test "a spare copy isn't a change of a line that has the same wording" {
  letter = Letter {
    subject: none,
    lines: [Line { text: "Vote no." }, Line { text: "Vote no.", has_blanks: true }],
  }

  expect align(["Vote no.", "Vote no."], letter).passages.is_empty()
}

test "a line that has no majority is compared only if the message has it word for word" {
  letter = Letter {
    subject: none,
    lines: [Line { text: "Vote no.", has_blanks: true }, Line { text: "Thank you." }],
  }

  expect is_reordered(["Thank you.", "Vote no."], letter)
  expect not is_reordered(["Thank you.", "Vote no!"], letter)
}

test "a sentence with no words is an addition" {
  expect aligned("😢").passages == [Passage { text: "😢" }]
}
