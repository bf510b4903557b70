// Proves that naming a relay that sent none of the mail changes nothing in the report.
part of report

import unicode
import ../mail_reader { Mail }

spec fn is_used(relay: Text, messages: [Message]) -> Bool {
  any message in messages { message.route is :via(own) and own == relay }
}

pub proof fn an_idle_relay_changes_nothing(
  mailbox: List<Mail>,
  min_senders: MinSenders,
  ignored: Set<Text>,
  urgent: Matcher?,
  fewer: Relays,
  more: Relays,
  idle: Text,
) {
  require fewer.keys() == more.keys().filter(relay => relay != idle)
  require every mail in mailbox { unicode.lower(mail.address) != idle }
  claim if messages.from_mailbox(mailbox, fewer) returns found {
    if messages.from_mailbox(mailbox, more) returns other {
      write(found, min_senders, ignored, urgent, fewer)
        == write(other, min_senders, ignored, urgent, more)
    }
  }

  if messages.from_mailbox(mailbox, fewer) returns found
      and messages.from_mailbox(mailbox, more) returns other {
    prove every relay: Text { relay == idle or fewer.has(relay) == more.has(relay) }
    prove found == other
    unused_relay_is_dropped(more.keys(), idle, found)
  }
}

proof fn unused_relay_is_dropped(named: [Text], idle: Text, found: [Message]) {
  require not is_used(idle, found)
  claim named.filter(relay => relay != idle).filter(relay => is_used(relay, found))
    == named.filter(relay => is_used(relay, found))

  if not named.is_empty() {
    unused_relay_is_dropped(named[..named.size - 1], idle, found)
  }
}
