import ./samples { mailbox, transit, wetlands }

test "the campaign with the most senders comes first, and not the one with the most messages" {
  mail = mailbox([
    ("ann", transit),
    ("ann", transit),
    ("ann", transit),
    ("bob", transit),
    ("ann", wetlands),
    ("cy", wetlands),
    ("dee", wetlands),
    ("eve", "Help."),
  ])
  sorted = sort(mail, 2)
  expect sorted.campaigns.map(each => (each.sender_count, each.messages.size)) == [(3, 3), (2, 4)]
  expect sorted.individual == [mail[7]]
  expect sort(mail, 3).individual.map(message => message.number) == [1, 2, 3, 4, 8]
}
