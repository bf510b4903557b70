// Runs the whole command. The tests in end_to_end/ use these helpers, with the same fakes.
import system { FakeDisk, FakeEnv, FakeStdout }
import ./mail_reader { Mail }

with Env = FakeEnv.new(), Stdout, Console = FakeStdout.new(), Fs, Disk = FakeDisk.new()

// Runs the command, expects it to succeed, and returns what it printed.
pub fn output_of(arguments: [Text]) -> Text {
  Env.arguments = arguments
  Stdout.out.clear()
  expect main() == 0
  Stdout.out.utf8() else panic("the report isn't UTF-8")
}

// Runs the command as if Python had read this mail.
pub fn report_on(mail: [Mail], options: [Text] = []) -> Text {
  MailReader.read.answer_next(:ok(mail))
  output_of(options + ["inbox"])
}

pub fn ignoring(stamps: Str) -> List<Text> { file_option("--ignore", stamps) }

pub fn urgent(list: Str) -> List<Text> { file_option("--urgent", list) }

pub fn relaying(sites: [Text]) -> List<Text> { sites.flat_map(site => ["--relay", site]) }

// Saves the text in a new file, and returns the option that names it.
fn file_option(option: Str, text: Str) -> List<Text> {
  name = "{Fs.files.size}.txt"
  Fs.write_file(name, text)
  [option, name]
}

const sample_report: [u8] = embed "../testdata/sample.txt"

test "the sample mailbox gives its report" {
  expect output_of(["testdata/sample.mbox"]) == sample_report
}
