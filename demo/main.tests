import system { FakeLog, FakeStdout }

test "the demo prints each candidate's result" {
  var stdout = FakeStdout.new()
  code = with Console = edit stdout, Log = FakeLog.new() { main() }
  expect code == 0
  expect stdout.out.utf8_lossy().lines() == [
    "Candidate  Unaugmented   Result  Points   Final",
    "Amara      83.916666...  passed  5        88.92",
    "Bo         70            passed  10       80.00",
    "Chen       69.996666...  failed  0        70.00",
    "Dara       97.5          passed  2.5     100.00",
    "Eli        85.833333...  passed  0        85.83",
  ]
}
