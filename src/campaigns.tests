import ./samples { Writer, caution, footer, guns, mailbox, no_links, postal, transit, wetlands }
import ./sentences

test "the campaign with the most senders comes first, and not the one with the most messages" {
  mail = mailbox([
    ("ann", transit),
    ("ann", transit),
    ("ann", transit),
    ("bob", transit),
    ("ann", wetlands),
    ("cy", wetlands),
    ("dee", wetlands),
    ("eve", "Help."),
  ])
  sorted = sort(mail, 2)
  expect sorted.campaigns.map(each => (each.sender_count, each.messages.size)) == [(3, 3), (2, 4)]
  expect sorted.individual == [mail[7]]
  expect sort(mail, 3).individual.map(message => message.number) == [1, 2, 3, 4, 8]
}

// Staff may name any of these, and any may be anywhere in a message.
table Paragraph  | text: Str {
  guns           | guns
  postal         | postal
  wetlands       | wetlands
  plea           | "My passport has been stuck since last March and nobody at the agency can tell me why."
  banner         | "{caution} {no_links}"
  footer         | footer
  shouted_footer | footer.upper_ascii()
  signature      | "Friends of the Marsh, 12 Elm Road, Unit 4, Troy, NY 12180, by phone at 555 0100 or 555 0199"
  unpunctuated   | "Sent from my phone so please excuse the typos"
}

type Paragraphs = List<Paragraph> where it.size <= 4

// A text that several people send, each of whom may have more stamped above and below it.
data Mailing { body: Paragraphs, copies: List<(Writer, Paragraph?, Paragraph?)> }

fn text_of(paragraphs: [Paragraph]) -> Text { paragraphs.map(each => each.text).join("\n\n") }

// Returns the numbers of each campaign's messages.
fn members(sorted: SortedMail) -> List<List<Size>> {
  sorted.campaigns.map(campaign => campaign.messages.map(message => message.number))
}

test "mail is grouped as if the named sentences weren't in it" (
  mailings: List<Mailing>,
  named: Paragraphs,
) {
  stamped = mailbox(mailings.flat_map(mailing => mailing.copies.map(((writer, above, below)) => {
    ("{writer}", "{above?.text else ""}\n\n{text_of(mailing.body)}\n\n{below?.text else ""}")
  })))

  ignored = Set.of(sentences.split(text_of(named)))
  var clean = copy stamped
  for edit message in clean {
    message.sentences.retain(sentence => not ignored.has(sentence))
  }

  min_senders = each(2, 3)
  sorted = sort(stamped, min_senders, ignored)
  expect members(sorted) == members(sort(clean, min_senders))

  // Nobody is counted for a campaign on the strength of stamped text alone.
  for campaign in sorted.campaigns {
    expect campaign.messages.all(message => message.sentences.any(own => not ignored.has(own)))
  }
}
