// Sorts messages into campaigns. The claims here hold however the grouping module labels them.
part proofs/ignoring

import ./blanks { blank }
import ./grouping { MinSenders }
import ./letters { Letter, has_two_writers, has_version, is_common, is_shared_subject }
import ./messages { Message, Sender }
import ./phrases
import ./senders { address_count, is_only_writer, writer_count }

pub type Campaign {
  pub readonly messages: List<Message>,
  pub readonly sender_count: Size,
  pub readonly letter: Letter,
}
  claim @sender_count == address_count(@messages) and @sender_count >= 2
  claim every sentence: Text { @letter.has(sentence) == is_common(@messages, sentence) }
  claim every line in @letter.lines {
    writer_count(@messages, line.text) >= 2
      or line.text.contains(blank) and has_two_writers(@messages, line.text)
  }
  claim if @letter.subject is some(subject) { is_shared_subject(@messages, subject) }

// However often someone sends a plea, it's never passed off as the campaign's text.
pub proof fn a_plea_stays_personal(campaign: Campaign, sender: Sender, plea: Text) {
  require is_only_writer(campaign.messages, sender, plea)
  claim not campaign.letter.has(plea)

  // Typing a blank isn't enough. Someone else has to have written all the rest of it too.
  claim if campaign.letter.lines.any(line => line.text == plea) {
    plea.contains(blank)
      and any other in campaign.messages { other.sender != sender and has_version(other, plea) }
  }

  senders.lone_writer_counts_once(campaign.messages, sender, plea)
}

pub data SortedMail {
  campaigns: List<Campaign>,  // those with the most senders first
  individual: List<Message>,  // the messages that are in no campaign
}

pub fn sort(
  messages: [Message],
  min_senders: MinSenders,
  ignored: Set<Text> = Set(),
) -> SortedMail {
  // No message is lost, and none is in two places.
  claim every message: Message {
    copies_in(result.campaigns, message) + copies(result.individual, message)
      == copies(messages, message)
  }

  claim every campaign in result.campaigns { campaign.sender_count >= min_senders }

  // Nothing but the labels and the count of senders decides which messages belong together.
  claim phrases.phrasings(messages, ignored) returns _
  claim grouping.labels(phrases.phrasings(messages, ignored), min_senders) returns _
  claim follows_labels(
    result.campaigns,
    messages,
    grouping.labels(phrases.phrasings(messages, ignored), min_senders),
    min_senders,
  )

  labels = grouping.labels(phrases.phrasings(messages, ignored), min_senders)
  var groups = Map<Size, List<Message>>(), individual = List<Message>()
  for at, message in messages {
    invariant every other: Message {
      groups.values().sum(group => copies(group, other)) + copies(individual, other)
        == copies(messages[..at], other)
    }

    invariant every label: Size {
      (groups.get(label) else []) == labeled(messages[..at], labels, label)
    }

    match labels[at] {
      some(label) => groups.get_or_insert(label, []).push(message)
      none => individual.push(message)
    }
  }

  var campaigns = List<Campaign>()
  candidates = groups.values()
  prove every group in candidates {
    any label: Size { group == labeled(messages, labels, label) }
  }

  prove every label: Size {
    labeled(messages, labels, label).is_empty() or candidates.has(labeled(messages, labels, label))
  }

  for at, group in candidates {
    invariant every campaign in campaigns { candidates.has(campaign.messages) }
    invariant every done in candidates[..at] {
      address_count(done) < min_senders or campaigns.any(campaign => campaign.messages == done)
    }

    invariant every other: Message {
      copies_in(campaigns, other)
          + copies(individual, other)
          + candidates[at..].sum(rest => copies(rest, other))
        == copies(messages, other)
    }

    sender_count = senders.count(group)
    if sender_count >= min_senders {
      campaigns.push(Campaign { letter: Letter.of(group), sender_count, messages: group })
    } else {
      individual.extend(group)
    }
  }

  campaigns.sort_by(campaign => -campaign.sender_count)
  SortedMail { campaigns, individual }
}

pub spec fn copies(messages: [Message], message: Message) -> Int {
  messages.count(each => each == message)
}

pub spec fn copies_in(campaigns: [Campaign], message: Message) -> Int {
  campaigns.sum(campaign => copies(campaign.messages, message))
}

// The campaigns are exactly the sets of messages that share a label and have enough senders.
pub spec fn follows_labels(
  campaigns: [Campaign],
  messages: [Message],
  labels: [Size?],
  min_senders: MinSenders,
) -> Bool {
  (every campaign in campaigns {
    campaign.sender_count >= min_senders
      and any label: Size { campaign.messages == labeled(messages, labels, label) }
  })
    and every label: Size {
      address_count(labeled(messages, labels, label)) < min_senders
        or campaigns.any(campaign => campaign.messages == labeled(messages, labels, label))
    }
}

pub spec fn labeled(messages: [Message], labels: [Size?], label: Size) -> [Message] {
  last = messages.last() else return []
  earlier = labeled(messages[..messages.size - 1], labels, label)
  if labels.get(messages.size - 1) is some(own) and own == label {
    earlier + [last]
  } else {
    earlier
  }
}
