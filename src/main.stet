// sorter MAILBOX
import cli
import grants
import io
import system
import ./grouping { MinSenders }
import ./mail_reader { MailReader }
import ./matching { Matcher }
import ./messages
import ./relays
import ./report
import ./sentences
import ./terms { InvalidLine, Term }

// Groups a mailbox's form letters into campaigns, and lists what each writer added.
data Options {
  mailbox: cli.File,            // an mbox file or a Maildir folder
  min_senders: MinSenders = 3,  // the fewest senders that make a campaign
  ignore: List<cli.File>,       // text, such as a banner or a footer, to leave out of the grouping
  urgent: List<cli.File>,       // words and phrases, one on each line, that put an entry first
  relay: List<relays.Address>,  // a campaign site whose writers' addresses are in Reply-To
}

Options is cli.Cli {
  mailbox as "MAILBOX",
  ignore as "--ignore FILE",
  urgent as "--urgent FILE",
  relay as "--relay ADDRESS"
}

data InvalidList { file: cli.File, line: InvalidLine }

fn report_unreadable(mailbox: cli.File, reason: Str) -> u8 {
  io.report(2, "sorter: can't read {mailbox}: {system.unquoted_line(reason)}")
}

fn report_invalid(list: InvalidList) -> u8 {
  place = "{list.file.text()}:{list.line.number}"
  io.report(2, "sorter: {system.unquoted_line(place)}: {list.line.problem.message}")
}

fn read_text(file: cli.File) -> Text { io.read_text(file.path()).trim_prefix("\u{feff}") }

fn read_sentences(file: cli.File) -> List<Text> { sentences.split(read_text(file)) }

fn read_terms(file: cli.File) -> List<Term> {
  list = read_text(file)
  terms.parse(list) catch line { fail InvalidList { file, line } }
}

fn main() -> u8 {
  // The report is on all of the mail, and a run that succeeds has printed it and nothing else.
  claim before report.write(given, _, _, _, _) {
    any cli.read<Options>(_, _, _, _, _) returned chosen {
      any MailReader.read(_) returned answer {
        answer is :ok(found) and messages.are_made_from(given, found, relays.named(chosen.relay))
      }
    }
  }

  claim if result == 0 {
    after cli.read<Options>(_, _, _, _, _) returned _ {
      any report.write(_, _, _, _, _) returned written { io.printed() == written.bytes }
    }
  }

  options = cli.read<Options>("sorter") catch e { return cli.report(e) }
  ignored = Set.of(options.ignore.flat_map(file => read_sentences(file))) catch e {
    return io.report(2, "sorter: can't read {e}")
  }

  listed = options.urgent.flat_map(file => read_terms(file)) catch e {
    return match e {
      io.Error(reason) => io.report(2, "sorter: can't read {reason}")
      InvalidList(list) => report_invalid(list)
    }
  }

  mail = match MailReader.read(grants.readable(options.mailbox.path())) {
    :ok(mail) => mail
    :failed(e) => return report_unreadable(options.mailbox, e.reason)
    :timed_out | :canceled | :malformed =>
      return report_unreadable(options.mailbox, "Python didn't answer")
  }

  urgent = if options.urgent.is_empty() { none } else { some(Matcher.of(listed)) }
  sites = relays.named(options.relay)
  text =
    report.write(messages.from_mailbox(mail, sites), options.min_senders, ignored, urgent, sites)
  io.write_stdout(text) catch e {
    if e.reason is :closed { return 141 }  // The reader has seen enough, as with `| head`.
    return io.report(3, "sorter: the report is incomplete: {e}")
  }

  0
}
