// Sorts messages into campaigns. The claims here hold however the grouping module labels them.
import ./blanks { blank }
import ./grouping { MinSenders }
import ./letters { Letter, has_two_writers, has_version, is_common, is_shared_subject }
import ./messages { Message, Sender }
import ./senders { address_count, is_only_writer, writer_count }

pub type Campaign {
  pub readonly messages: List<Message>,
  pub readonly sender_count: Size,
  pub readonly letter: Letter,
}
  claim @sender_count == address_count(@messages) and @sender_count >= 2
  claim every sentence: Text { @letter.has(sentence) == is_common(@messages, sentence) }
  claim every line in @letter.lines {
    writer_count(@messages, line.text) >= 2
      or line.text.contains(blank) and has_two_writers(@messages, line.text)
  }
  claim if @letter.subject is some(subject) { is_shared_subject(@messages, subject) }

// However often someone sends a plea, it's never passed off as the campaign's text.
pub proof fn a_plea_stays_personal(campaign: Campaign, sender: Sender, plea: Text) {
  require is_only_writer(campaign.messages, sender, plea)
  claim not campaign.letter.has(plea)

  // Typing a blank isn't enough. Someone else has to have written all the rest of it too.
  claim if campaign.letter.lines.any(line => line.text == plea) {
    plea.contains(blank)
      and any other in campaign.messages { other.sender != sender and has_version(other, plea) }
  }

  senders.lone_writer_counts_once(campaign.messages, sender, plea)
}

pub data SortedMail {
  campaigns: List<Campaign>,  // those with the most senders first
  individual: List<Message>,  // the messages that are in no campaign
}

pub fn sort(
  messages: [Message],
  min_senders: MinSenders,
  ignored: Set<Text> = Set(),
) -> SortedMail {
  // No message is lost, and none is in two places.
  claim every message: Message {
    copies_in(result.campaigns, message) + copies(result.individual, message)
      == copies(messages, message)
  }

  claim every campaign in result.campaigns { campaign.sender_count >= min_senders }

  labels = grouping.labels(messages, min_senders, ignored)
  var groups = Map<Size, List<Message>>(), individual = List<Message>()
  for at, message in messages {
    invariant every other: Message {
      groups.values().sum(group => copies(group, other)) + copies(individual, other)
        == copies(messages[..at], other)
    }

    match labels[at] {
      some(label) => groups.get_or_insert(label, []).push(message)
      none => individual.push(message)
    }
  }

  var campaigns = List<Campaign>()
  candidates = groups.values()
  for at, group in candidates {
    invariant every other: Message {
      copies_in(campaigns, other)
          + copies(individual, other)
          + candidates[at..].sum(rest => copies(rest, other))
        == copies(messages, other)
    }

    sender_count = senders.count(group)
    if sender_count >= min_senders {
      campaigns.push(Campaign { letter: Letter.of(group), sender_count, messages: group })
    } else {
      individual.extend(group)
    }
  }

  campaigns.sort_by(campaign => -campaign.sender_count)
  SortedMail { campaigns, individual }
}

pub spec fn copies(messages: [Message], message: Message) -> Int {
  messages.count(each => each == message)
}

pub spec fn copies_in(campaigns: [Campaign], message: Message) -> Int {
  campaigns.sum(campaign => copies(campaign.messages, message))
}
