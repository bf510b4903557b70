import ./samples {
  Writer, caution, footer, guns, mailbox, no_links, postal, transit, wetlands, with_senders,
}
import ./sentences

test "the campaign with the most senders comes first, and not the one with the most messages" {
  mail = mailbox([
    ("ann", transit),
    ("ann", transit),
    ("ann", transit),
    ("bob", transit),
    ("ann", wetlands),
    ("cy", wetlands),
    ("dee", wetlands),
    ("eve", "Help."),
  ])
  sorted = sort(mail, 2)
  expect sorted.campaigns.map(each => (each.sender_count, each.messages.size)) == [(3, 3), (2, 4)]
  expect sorted.individual == [mail[7]]
  expect sort(mail, 3).individual.map(message => message.number) == [1, 2, 3, 4, 8]
}

// Staff may name any of these, and any may be anywhere in a message.
table Paragraph  | text: Str {
  guns           | guns
  postal         | postal
  wetlands       | wetlands
  plea           | "My passport has been stuck since last March and nobody at the agency can tell me why."
  banner         | "{caution} {no_links}"
  footer         | footer
  shouted_footer | footer.upper_ascii()
  signature      | "Friends of the Marsh, 12 Elm Road, Unit 4, Troy, NY 12180, by phone at 555 0100 or 555 0199"
  unpunctuated   | "Sent from my phone so please excuse the typos"
}

type Paragraphs = List<Paragraph> where it.size <= 4

// A text that several people send, each of whom may have more stamped above and below it.
data Mailing { body: Paragraphs, copies: List<(Writer, Paragraph?, Paragraph?)> }

fn text_of(paragraphs: [Paragraph]) -> Text { paragraphs.map(each => each.text).join("\n\n") }

// Returns the numbers of each campaign's messages.
fn members(sorted: SortedMail) -> List<List<Size>> {
  sorted.campaigns.map(campaign => campaign.messages.map(message => message.number))
}

test "mail is grouped as if the named sentences weren't in it" (
  mailings: List<Mailing>,
  named: Paragraphs,
) {
  stamped = mailbox(mailings.flat_map(mailing => mailing.copies.map(((writer, above, below)) => {
    ("{writer}", "{above?.text else ""}\n\n{text_of(mailing.body)}\n\n{below?.text else ""}")
  })))

  ignored = Set.of(sentences.split(text_of(named)))
  var clean = copy stamped
  for edit message in clean {
    message.sentences.retain(sentence => not ignored.has(sentence))
  }

  min_senders = each(2, 3)
  sorted = sort(stamped, min_senders, ignored)
  expect members(sorted) == members(sort(clean, min_senders))

  // Nobody is counted for a campaign on the strength of stamped text alone.
  for campaign in sorted.campaigns {
    expect campaign.messages.all(message => message.sentences.any(own => not ignored.has(own)))
  }
}

// Each of these paragraphs has over 20 phrases, and shares none with another.
type Topic = Int where 0 <= it < 6

fn paragraph(topic: Topic) -> Text { "{List.filled_by(25, at => "w{topic}x{at}").join(" ")}." }

type Topics = List<Topic> where 1 <= it.size <= 6
type SenderCount = Int where 1 <= it <= 5

// Everyone who sends a version has an address of their own.
fn versions_mailbox(versions: [(Topics, SenderCount)]) -> List<Message> {
  texts =
    versions.flat_map(((topics, count)) => { List.filled(count, topics.map(paragraph).join(" ")) })

  mailbox(with_senders(texts))
}

test "a letter that enough people sent word for word is never in no campaign" (
  versions: List<(Topics, SenderCount)>,
) {
  min_senders = each(2, 3)
  individual = sort(versions_mailbox(versions), min_senders).individual
  for _, same in individual.group_by(message => message.sentences) {
    expect same.size < min_senders
  }
}

test "a message that has all of a campaign's letter is never in no campaign" (
  versions: List<(Topics, SenderCount)>,
) {
  sorted = sort(versions_mailbox(versions), each(2, 3))
  for message in sorted.individual {
    for campaign in sorted.campaigns {
      expect not campaign.letter.lines.all(line => message.sentences.has(line.text))
    }
  }
}

test "a version that's half of what its neighbors share is a campaign" {
  mail = versions_mailbox([([0, 1], 2), ([3, 0], 2), ([1, 3, 0], 2), ([0, 2, 1], 2)])
  expect members(sort(mail, 2)) == [[1, 2, 5, 6, 7, 8], [3, 4]]
}

test "a message whose best fit has too few senders joins the next best" {
  mail = versions_mailbox([([0, 1], 1), ([0, 2, 1], 1), ([0, 2], 1), ([0], 2)])
  expect sort(mail, 2).individual.is_empty()
}

test "one sender's long repeats don't dissolve a short campaign" {
  repeats: List<(Text, Text)> = List.filled(7, ("eve", "{guns} {paragraph(0)}"))
  mail = mailbox(repeats + [("ann", guns), ("bob", guns), ("cy", guns)])
  expect sort(mail, 3).campaigns.map(campaign => campaign.sender_count) == [4]
}

// Up to four sentences of 6 phrases each, so that the shared text may be short or long.
type Lines = List<Topic> where it.size <= 4

// Each writer may reverse the lines, add a long story, and send the message again.
data Posting { writer: Writer, is_reversed: Bool, has_story: Bool, is_resent: Bool }

fn Posting.mail(self, lines: Lines) -> (Text, Text) {
  var text = lines.map(topic => "{List.filled_by(9, at => "s{topic}x{at}").join(" ")}.")
  if @is_reversed { text.reverse() }
  if @has_story { text.push(paragraph(Int(@writer))) }
  ("{@writer}", text.join(" "))
}

fn letters_and_senders(sorted: SortedMail) -> List<(Letter, Set<Sender>)> {
  sorted.campaigns.map(each => (each.letter, Set.of(each.messages.map(message => message.sender))))
}

test "sending messages again changes no campaign's letter or senders" (
  versions: List<(Lines, List<Posting>)>,
) {
  var once = List<(Text, Text)>(), again = List<(Text, Text)>()
  for (lines, postings) in versions {
    for posting in postings {
      once.push(posting.mail(lines))
      if posting.is_resent { again.grow_by(7, posting.mail(lines)) }
    }
  }

  min_senders = each(2, 3)
  expect letters_and_senders(sort(mailbox(once + again), min_senders))
    == letters_and_senders(sort(mailbox(once), min_senders))
}
