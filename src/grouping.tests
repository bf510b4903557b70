import ./samples { footer, mailbox, transit, wetlands, with_senders }

// Each text is from a different sender. Returns a letter for each campaign, in the order that they
// appear, and "-" for none.
fn grouped(texts: [Text], ignored: [Text] = []) -> Text {
  mail = mailbox(with_senders(texts))
  found = labels(phrases.phrasings(mail, Set.of(ignored)), 3)
  order = Set.of(found.filter_map(label => label)).keys()
  found
    .map(label => match order.find_where(each => label == each) {
      some(at) => "{Char(u8('A' + at))}"
      none => "-"
    })
    .join("")
}

fn story(topic: Str) -> Text {
  List.filled_by(40, day => "On day {day} my {topic} got worse.").join(" ")
}

expect grouped([]) == ""

test "a campaign needs enough senders" {
  expect grouped([wetlands, transit, wetlands, "Where is my passport?", transit, wetlands])
    == "A-A--A"
  repeats = mailbox(List.filled(9, ("ann", wetlands)))
  expect labels(phrases.phrasings(repeats), 2).all(label => label is none)
}

test "edits and a long story keep a message in its campaign" {
  edited = wetlands.replace("support", "oppose").replace("floods", "tides")
  expect grouped([edited, "{story("farm")} {wetlands}", "{wetlands} {story("roof")}"]) == "AAA"
}

test "a message with two letters joins one campaign, and doesn't merge them" {
  expect grouped(["{wetlands} {transit}", wetlands, wetlands, wetlands, transit, transit, transit])
    == "AAAABBB"
}

test "a site's footer neither merges campaigns nor makes one" {
  texts: List<Text> = [
    wetlands,
    wetlands,
    wetlands,
    transit,
    transit,
    transit,
    "Help.",
    "Why?",
    "Call me.",
  ]
  expect grouped(texts.map(text => "{text} {footer}")) == "AAABBB---"
}

test "stock phrases don't make a campaign" {
  pleas = [
    "My passport has been stuck in the mail since last March.",
    "The clinic that treats my father is going to close soon.",
    "Nobody at the tax office will answer any of my calls.",
  ]
  expect grouped(pleas.map(plea => "Dear Senator,\n{plea} Thank you for your time.\nSincerely,"))
    == "---"
  expect grouped(List.filled(3, each("Sent from my iPhone", ""))) == "---"
}

test "a letter of one sentence is a campaign" {
  letter = "Please vote no on S. 123."
  expect grouped([letter, letter, letter, "{letter} {story("farm")}"]) == "AAAA"
}

test "a letter is a campaign even if its signatures are longer than it is" {
  signed = [1, 2, 3].map(
    n => "Please vote no on S. 123.\n\nWriter {n}\n{n} Elm Road, Unit {n}\nTroy, NY 1218{n}"
  )
  expect grouped(signed) == "AAA"

  // A named footer doesn't make the signature above it a part of the letter.
  expect grouped(signed.map(text => "{text}\n\n{footer}"), ignored: [footer]) == "AAA"
}

test "quoting one sentence doesn't join a campaign" {
  quote = "They say this. Marshes shield our towns from floods and storms. It's false."
  expect grouped([wetlands, wetlands, wetlands, quote]) == "AAA-"
}

test "a short version of a letter is a campaign, whichever version more people sent" {
  long = "{wetlands} {story("farm")}"
  expect grouped([long, long, long, wetlands, wetlands, wetlands, wetlands]) == "AAABBBB"
  expect grouped([long, long, long, long, wetlands, wetlands, wetlands]) == "AAAABBB"
}

test "a long footer that's in a campaign's letter doesn't make another of personal letters" {
  long_footer = "{footer} {transit}"
  letter = "{wetlands} {story("farm")} {long_footer}"
  pleas = ["roof", "debt", "leg"].map(topic => {
    "{List.filled_by(50, n => "{topic}{n}").join(" ")}. {long_footer}"
  })

  expect grouped(List.filled(4, letter) + pleas) == "AAAA---"
}

type FewPhrases = u64 where it < 9

test "the index finds all that comparing every pair does" (lists: List<List<FewPhrases>>) {
  profiles = lists.filter(list => not list.is_empty()).map(list => {
    Profile {
      sender: "",
      shared: Set.of(list.map(n => u64(n))).keys().sorted(),
      prose_size: list.size,
    }
  })

  var index = Index.of(profiles.map(profile => profile.shared))
  for seed in profiles {
    found = similar_to(seed.shared, profiles, edit index, List.filled(profiles.size, false))
    for at, other in profiles {
      both = seed.shared.count(phrase => other.shared.has(phrase))
      expect found.has(at)
        == (3 * both >= 2 * seed.shared.size and 3 * both >= 2 * other.shared.size)
    }
  }
}

// A sentence that has this many phrases, and shares none with another topic's.
fn sentence_on(topic: Str, phrase_count: Int) -> Text {
  if phrase_count == 0 { return "" }
  "{List.filled_by(phrase_count + 3, at => "{topic}x{at}").join(" ")}."
}

type UpToNine = Int where 0 <= it <= 9

// What a long message has of a short letter, besides its courtesies.
type Excerpt = nothing | reworded | whole

data LongMessage { excerpt: Excerpt, excess: UpToNine, repeats: UpToNine }

test "a short campaign has just the long messages that have all of it, if they aren't too many" (
  body_size: UpToNine,
  courtesy_size: UpToNine,
  long_messages: List<LongMessage>,
) {
  (body, courtesies) = (sentence_on("bill", body_size + 1), sentence_on("thanks", courtesy_size))
  size = body_size + 1 + courtesy_size
  var sent = List<(Text, Text)>()
  var kept = Map<Text, Int>()  // how many of the letter's phrases each sender has
  for at, long in long_messages {
    (excerpt, excerpt_size, kept_size) = match long.excerpt {
      :nothing => ("", 0, courtesy_size)
      :reworded => (body.replace("billx0", "act"), body_size + 1, size - 1)
      :whole => (body, body_size + 1, size)
    }

    own = sentence_on("own{at}", 2 * size + 1 + long.excess - excerpt_size - courtesy_size)
    for _ in 0..=long.repeats { sent.push(("long {at}", "{excerpt} {own} {courtesies}")) }
    kept["long {at}"] = kept_size
  }

  // These are as short as the letter, or exactly twice as long.
  (short_count, added) = (each(1, 3), each(0, size))
  for at in 0..short_count {
    sent.push(("short {at}", "{body} {sentence_on("note{at}", added)} {courtesies}"))
    kept["short {at}"] = size
  }

  // If fewer than three have the whole letter, the shared text is the part that three do have.
  shared = kept.values().sorted().reversed().get(2) else 0
  is_campaign = shared >= 3
    and size + added <= 2 * shared
    and kept.count((_, count) => count >= shared) <= 3 * short_count
  found = labels(phrases.phrasings(mailbox(sent)), 3)
  expect found.map(label => label is not none)
    == sent.map(((sender, _)) => is_campaign and kept[sender] >= shared)
  expect Set.of(found.filter_map(label => label)).size <= 1
}

test "a footer that's no campaign doesn't take a short letter's senders with it" {
  letter = "Please vote no on S. 123."
  pleas = List.filled_by(9, at => "{sentence_on("own{at}", 40)} {footer}")
  expect grouped([letter, letter, letter, "{letter} {footer}", "Help. {footer}"] + pleas)
    == "AAAA----------"
}

test "a short campaign's phrases aren't decided by whoever is closest to the personal letters" {
  (body, courtesies) = (sentence_on("bill", 5), sentence_on("thanks", 6))
  (letter, reworded) = ("{body} {courtesies}", "{body.replace("billx1", "act")} {courtesies}")
  pleas = List.filled_by(7, at => "{sentence_on("own{at}", 40)} {courtesies}")
  expect grouped([letter, letter, letter, reworded, "{reworded} {story("farm")}"] + pleas)
    == "AAAA--------"
}

test "courtesies are a campaign if they're the bulk of a message from a third of the senders" {
  courtesies = sentence_on("thanks", 3)
  texts = [1, 20, 21, 22].map(size => "{sentence_on("own{size}", size)} {courtesies}")
  expect grouped(texts[..3]) == "AAA"
  expect grouped(texts) == "----"
}
