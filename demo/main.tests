import system { FakeLog, FakeStdout }

test "the film team's lending pays for its deadline" {
  var stdout = FakeStdout.new()
  code = with Console = edit stdout, Log = FakeLog.new() { main() }
  expect code == 0
  expect stdout.out.utf8_lossy().lines() == [
    "              web      data      film",
    "Mon        6 of 7    6 of 6    0 of 0",
    "Tue        6 of 6    5 of 6    1 of 1",
    "Wed        7 of 8    5 of 5    0 of 0",
    "Thu        2 of 6    2 of 7   8 of 12",
    "Fri        2 of 7    2 of 6   8 of 12",
    "total          23        20        17",
    "afresh         27        24         9",
    "credit          7        10        13",
  ]
}
