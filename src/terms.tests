fn words_in(text: Str) -> Text {
  folded = fold(text)
  split(folded).map(word => word.text).join("|")
}

expect words_in("The VA's form I-130, eviction_notice.pdf")
  == "the|va|s|form|i|130|eviction|notice|pdf"

expect words_in("DEPORTACIO\u{301}N, Straße") == "deportaci\u{f3}n|strasse"
expect words_in("我的VA护照。センターVA ﾋﾞｻﾞ") == "我|的|va|护|照|セ|ン|タ|ー|va|ﾋ|ﾞ|ｻ|ﾞ"
expect words_in("여권을 분실, मेरा पासपोर्ट, ＶＡ") == "여권을|분실|मेरा|पासपोर्ट|ｖａ"
expect words_in("⚠\u{fe0f}help 1\u{fe0f}\u{20e3}") == "help|1"

test "lines are trimmed, and empty ones and comments are skipped" {
  expect parse("# Casework *\r\n\r\n  Social  Security\u{a0}\r\n\t# VA\nform #9")
      .map(term => term.written)
    == ["Social  Security", "form #9"]
}

fn stars_in(line: Str) -> List<Bool> { parse(line)[0].words.map(word => word.is_starred) }

test "a star may end any word" {
  expect stars_in(each("benefit* stop*", "benefit*-stop*!", "护*照*", "va*护*")) == [true, true]
  expect stars_in("cafe\u{301}* fire") == [true, false]
}

test "a star anywhere else is refused" {
  line = each("ev*ct", "*evict", "evict**", "evict *", "evict.*", "a* b*c", "I-1*30", "*护")
  expect parse("# Casework\n\nVA\n{line}\n?") fails InvalidLine {
    number: 4,
    problem: :misplaced_star,
  }
}

test "a term needs a word" {
  expect parse(each("*", "---", "😢", "\u{301}")) fails InvalidLine { number: 1, problem: :no_word }
}

test "any list is read, or refused at one of its lines" (list: Text) {
  found = parse(list) catch e {
    expect 1 <= e.number <= list.lines().size
    return
  }

  expect found.all(term => list.contains(term.written))
}
