import ./tests/helpers { faults_of, sat, usual }

const halves = [ExamPart { weight: Weight(1, 2) }, ExamPart { weight: Weight(1, 2), maximum: 110 }]

test "each candidate gets the rating that they'd get alone" {
  [rated] = rate_all(halves, [sat("A", [80, 105], 5)], usual) else panic("one was given")
  alone = [
    Part { score: 80, weight: Weight(1, 2) },
    Part { score: 105, weight: Weight(1, 2), maximum: 110 },
  ]

  expect rated.rating == ratings.rate(alone, 5, usual)
  expect rated.rating.augmented == 97.5
}

test "identifiers are compared exactly, and ordered by character code" {
  // In UTF-16, the last two would change places.
  ids: List<Text> = [
    "",
    " A",
    "A",
    "A ",
    "B10",
    "B9",
    "a",
    "e\u{301}",
    "\u{e9}",
    "\u{ff5e}",
    "\u{1f600}",
  ]
  rated = rate_all(halves, ids.reversed().map(id => sat(id, [80, 80])), usual)
  expect rated.map(one => one.candidate.id) == ids
  expect faults_of(halves, ids.reversed().map(id => sat(id, [])), usual).map(fault => fault.0)
    == ids
}
