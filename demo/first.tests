import system { FakeLog, FakeStdout }
import ./readme { shows_output, shows_source }

const source: [u8] = embed "first.stet"

test "the README shows this program, and just what it prints" {
  var stdout = FakeStdout.new()
  code = with Console = edit stdout, Log = FakeLog.new() { main() }
  expect code == 0
  expect shows_source(source) and shows_output(stdout.out)
}
