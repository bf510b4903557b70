import system { FakeEnv, FakeStdout }

const sample_report: [u8] = embed "../testdata/sample.txt"

with Env = FakeEnv.new(), Stdout, Console = FakeStdout.new()

test "the sample mailbox gives its report" {
  Env.arguments = ["testdata/sample.mbox"]
  expect main() == 0
  expect Stdout.out == sample_report
}
