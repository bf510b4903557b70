fn matching(list: Str, text: Str) -> Text {
  matcher = Matcher.of(terms.parse(list))
  matcher.written(matcher.find(text)).join(", ")
}

expect matching("VA", "the va's clinic") == "VA"
expect matching("VA\nvad*\npassport", "Passports vanished in Nevada.") == ""
expect matching("evict*", each("evict", "Eviction", "(EVICTED)")) == "evict*"
expect matching("evict*", "evic") == ""
expect matching("social security", "My SOCIAL- SECURITY check") == "social security"
expect matching("social security", each("social", "security social", "social and security")) == ""
expect matching("deportaci\u{f3}n\ndeportacio*", "DEPORTACIO\u{301}N") == "deportaci\u{f3}n"
expect matching("护照\n照护\nVA", "我的VA护照丢了。") == "护照, VA"
expect matching("여권\n여권*\n권", "여권을 잃어버렸어요") == "여권*"
expect matching("काम", "कोमा") == ""

test "terms are given as written and in the list's order, without their repeats" {
  expect matching("Social Security\nVA\nva*\nsocial-security\nva", "VA, social security, VA")
    == "Social Security, VA, va*"
}

table Token | text: Str {
  a         | "a"
  ab        | "ab"
  upper_ab  | "AB"
  abe       | "abé"
  b         | "b"
}

data DrawnTerm { first: (Token, Bool), second: (Token, Bool)?, third: (Token, Bool)? }

fn DrawnTerm.line(self) -> Text {
  [some(@first), @second, @third]
    .filter_map(
      word => word.map(((token, is_starred)) => "{token.text}{"*".repeat(Int(is_starred))}")
    )
    .join(" ")
}

// Spells out every run of tokens that the line stands for, with a space on each side of each.
fn spellings(line: Str) -> List<Text> {
  var runs: List<Text> = [" "]
  for word in line.words() {
    tokens = Token.all.filter(token => {
      if word.strip_suffix("*") is some(stem) {
        token.text.starts_with(stem)
      } else {
        token.text == word
      }
    })

    runs = runs.flat_map(run => tokens.map(token => "{run}{token.text} "))
  }

  runs
}

test "a term matches if the text has one of its spellings" (
  drawn: List<DrawnTerm>,
  text: List<Token>,
) {
  lines = drawn.map(term => term.line())
  tokens = text.map(token => token.text)
  spaced = " {tokens.join(" ")} ".lower_ascii()
  expected = lines
    .group_by(line => line.lower_ascii())
    .filter((line, _) => spellings(line).any(run => spaced.contains(run)))
    .map((_, same) => same[0])
  expect matching(lines.join("\n"), tokens.join(each(" ", "'", " -- "))) == expected.join(", ")
}
