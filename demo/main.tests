import system { FakeLog, FakeStdout }

test "the demo prints each candidate's result, the list and two certificates" {
  var stdout = FakeStdout.new()
  code = with Console = edit stdout, Log = FakeLog.new() { main() }
  expect code == 0
  expect stdout.out.utf8_lossy().lines() == [
    "Candidate  Unaugmented   Result  Points   Final",
    "Amara      83.916666...  passed  5        88.92",
    "Bo         70            passed  10       80.00",
    "Chen       69.996666...  failed  0        70.00",
    "Dara       97.5          passed  2.5     100.00",
    "Eli        85.833333...  passed  0        85.83",
    "Farah      88.916666...  passed  0        88.92",
    "Gus        85.833333...  passed  0        85.83",
    "",
    "The eligible list",
    "1  Dara   100.00",
    "2  Amara   88.92",
    "3  Farah   88.92",
    "4  Eli     85.83",
    "4  Gus     85.83",
    "6  Bo      80.00",
    "Failed: Chen",
    "",
    "Three names",
    "1  Dara   100.00",
    "2  Amara   88.92",
    "3  Farah   88.92",
    "",
    "Three names once Dara is hired, which takes in a tie",
    "2  Amara  88.92",
    "3  Farah  88.92",
    "4  Eli    85.83",
    "4  Gus    85.83",
  ]
}
