import system { FakeLog, FakeStdout }

test "the demo flags a 99, keeps it real, and reports a loss" {
  var stdout = FakeStdout.new()
  code = with Console = edit stdout, Log = FakeLog.new() { main() }
  expect code == 0
  expect stdout.out.utf8_lossy().trim() == """
    age: 042 | 999 | -1 | 99 | 67
      check: "99" is a string of nines (1 cell)
      written: 42 | -9 | -8 | 99 | 67
      -9 means unknown
      -8 means refused
    rating: 5 | N/A |  | -1 | 7
      loss: the target can only write these reasons as unspecified: refused, not applicable
      written: 5 | 8 | 9 | 8 | 7
      9 means unknown
      8 means unspecified
    """
}
