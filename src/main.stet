// sorter MAILBOX
import cli
import grants
import io
import system
import ./mail_reader { MailReader }

// Groups a mailbox's form letters into campaigns, and lists what each writer added.
data Options {
  mailbox: cli.File,  // an mbox file or a Maildir folder
}

Options is cli.Cli { mailbox as "MAILBOX" }

fn report_unreadable(mailbox: cli.File, reason: Str) -> u8 {
  io.report(2, "sorter: can't read {mailbox}: {system.unquoted_line(reason)}")
}

fn main() -> u8 {
  options = cli.read<Options>("sorter") catch e { return cli.report(e) }
  mail = match MailReader.read(grants.readable(options.mailbox.path())) {
    :ok(mail) => mail
    :failed(e) => return report_unreadable(options.mailbox, e.reason)
    :timed_out | :canceled | :malformed =>
      return report_unreadable(options.mailbox, "Python didn't answer")
  }

  Console.print(mail.size.with_noun("message", "messages"))
  0
}
