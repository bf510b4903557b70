// Proves that mail is grouped exactly as if the sentences that --ignore names weren't in it.
part of campaigns

// The two mailboxes are the same, once each has had its own named sentences taken out.
pub spec fn are_alike(
  mail: [Message],
  named: Set<Text>,
  other_mail: [Message],
  other_named: Set<Text>,
) -> Bool {
  are_same_members(mail, other_mail) and every at in 0..mail.size {
    mail[at].sentences.filter(sentence => not named.has(sentence))
      == other_mail[at].sentences.filter(sentence => not other_named.has(sentence))
  }
}

pub spec fn are_same_members(first: [Message], second: [Message]) -> Bool {
  first.size == second.size and every at in 0..first.size {
    first[at].number == second[at].number and first[at].sender == second[at].sender
  }
}

pub spec fn are_all_among(campaigns: [Campaign], others: [Campaign]) -> Bool {
  every campaign in campaigns {
    any other in others { are_same_members(campaign.messages, other.messages) }
  }
}

// Either mailbox may be the one that lacks the sentences and names none, so this goes both ways.
pub proof fn named_sentences_change_no_campaign(
  mail: [Message],
  named: Set<Text>,
  other_mail: [Message],
  other_named: Set<Text>,
  min_senders: MinSenders,
) {
  require are_alike(mail, named, other_mail, other_named)
  claim if sort(mail, min_senders, named) returns sorted {
    if sort(other_mail, min_senders, other_named) returns other {
      are_all_among(sorted.campaigns, other.campaigns)
    }
  }

  if sort(mail, min_senders, named) returns sorted
      and sort(other_mail, min_senders, other_named) returns other {
    prove identical(phrases.phrasings(mail, named), phrases.phrasings(other_mail, other_named))
    same_labels_make_same_campaigns(
      mail,
      sorted.campaigns,
      other_mail,
      other.campaigns,
      grouping.labels(phrases.phrasings(mail, named), min_senders),
      min_senders,
    )
  }
}

proof fn same_labels_make_same_campaigns(
  mail: [Message],
  campaigns: [Campaign],
  other_mail: [Message],
  others: [Campaign],
  labels: [Size?],
  min_senders: MinSenders,
) {
  require are_same_members(mail, other_mail)
  require follows_labels(campaigns, mail, labels, min_senders)
  require follows_labels(others, other_mail, labels, min_senders)
  claim are_all_among(campaigns, others)

  prove every label: Size {
    are_same_members(labeled(mail, labels, label), labeled(other_mail, labels, label))
      and address_count(labeled(mail, labels, label))
        == address_count(labeled(other_mail, labels, label))
  } by {
    same_labels_pick_same_members(mail, other_mail, labels, label)
  }
}

proof fn same_labels_pick_same_members(
  first: [Message],
  second: [Message],
  labels: [Size?],
  label: Size,
) {
  require are_same_members(first, second)
  claim are_same_members(labeled(first, labels, label), labeled(second, labels, label))

  if not first.is_empty() {
    same_labels_pick_same_members(first[..first.size - 1], second[..second.size - 1], labels, label)
  }
}
