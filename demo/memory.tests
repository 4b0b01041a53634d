import system { FakeLog, FakeStdout }

const readme: [u8] = embed "../README.md"
const source: [u8] = embed "memory.stet"

test "the README shows this program, and just what it prints" {
  (_, after_import) = source.cut_bytes("import fairshares")
  program = after_import else panic("the program doesn't import the package")
  expect readme.contains(concat(["```stet\nimport local/fairshares", program, "```"]))

  var stdout = FakeStdout.new()
  code = with Console = edit stdout, Log = FakeLog.new() { main() }
  expect code == 0
  expect readme.contains(concat(["```text\n", stdout.out, "```"]))
}
