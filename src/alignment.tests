import ./letters { Line }
import ./sentences

fn aligned(text: Str) -> Alignment {
  letter = Letter {
    subject: none,
    lines: ["I support the bill.", "I support the amendment.", "Thank you."].map(line => Line {
      text: line,
    }),
  }

  align(sentences.split(text), letter)
}

test "moving or repeating the letter's sentences adds nothing" {
  expect aligned("Thank you. I support the amendment. I support the bill. Thank you.")
    == Alignment { passages: [], omitted: [] }
}

test "a change of one word, of case or of punctuation is paired with its line" {
  text = each(
    "I oppose the bill.",
    "I never support the bill.",
    "I SUPPORT the bill.",
    "I support the bill?",
  )
  expect aligned("{text} I support the amendment. Thank you.")
    == Alignment { passages: [Passage { text, original: "I support the bill." }], omitted: [] }
}

test "an addition, a change and an omission are told apart" {
  expect aligned("My son is ill. I oppose the amendment. Thank you.") == Alignment {
    passages: [
      Passage { text: "My son is ill." },
      Passage { text: "I oppose the amendment.", original: "I support the amendment." },
    ],
    omitted: ["I support the bill."],
  }
}

test "a refrain is compared where it first appears" {
  letter = Letter {
    subject: none,
    lines: ["No.", "One.", "No.", "Two."].map(text => Line { text }),
  }

  expect not is_reordered(sentences.split(each("No. One. Two.", "No. One. Two. No. One.")), letter)
  expect is_reordered(sentences.split("One. No. Two."), letter)
}

test "a line that has no majority is compared only if the message has it word for word" {
  letter = Letter {
    subject: none,
    lines: [Line { text: "Vote no.", has_blanks: true }, Line { text: "Thank you." }],
  }

  expect is_reordered(["Thank you.", "Vote no."], letter)
  expect not is_reordered(["Thank you.", "Vote no!"], letter)
}

test "a sentence with no words is an addition" {
  expect aligned("😢").passages == [Passage { text: "😢" }]
}
