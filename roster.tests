import ./tests/helpers { sat, usual, words_of }

const halves = [ExamPart { weight: Weight(1, 2) }, ExamPart { weight: Weight(1, 2), maximum: 110 }]

fn faults_of(candidates: [Candidate]) -> List<(Text, Reason)> {
  _ = rate_all(halves, candidates, usual) catch :candidates_at_fault(faults) {
    return faults.map(fault => (fault.id, fault.reason))
  }

  []
}

test "each candidate gets the rating that they'd get alone" {
  [rated] = rate_all(halves, [sat("A", [80, 105], 5)], usual) else panic("one was given")
  alone = [
    Part { score: 80, weight: Weight(1, 2) },
    Part { score: 105, weight: Weight(1, 2), maximum: 110 },
  ]

  expect rated.rating == ratings.rate(alone, 5, usual)
  expect rated.rating.augmented == 97.5
}

test "identifiers are compared exactly, and ordered by character code" {
  // In UTF-16, the last two would change places.
  ids: List<Text> = [
    "",
    " A",
    "A",
    "A ",
    "B10",
    "B9",
    "a",
    "e\u{301}",
    "\u{e9}",
    "\u{ff5e}",
    "\u{1f600}",
  ]
  rated = rate_all(halves, ids.reversed().map(id => sat(id, [80, 80])), usual)
  expect rated.map(one => one.candidate.id) == ids
  expect faults_of(ids.reversed().map(id => sat(id, []))).map(fault => fault.0) == ids
}

test "a repeated identifier is named once, whatever else is wrong with it" {
  good = sat("A", [80, 80])
  other = each(good, sat("A", [80]), sat("A", [800, 80]))
  expect faults_of([good, sat("B", [80, 80]), other]) == [("A", :repeated_id)]
  expect faults_of([other, other, good]) == [("A", :repeated_id)]
}

test "too few or too many scores is the reason, even if one is also too high" {
  scores = each<List<Points>>([], [80], [800], [80, 80, 0], [800, 80, 80])
  expect faults_of([sat("A", scores)]) == [("A", :wrong_number_of_scores)]
}

test "each score is held to its own part's maximum" {
  expect faults_of([sat("A", [100, 110]), sat("B", [100.000001, 0]), sat("C", [0, 110.000001])])
    == [("B", :score_above_maximum), ("C", :score_above_maximum)]
}

test "an exam is refused as a rating is, and in the same order" {
  whole = ExamPart { weight: Weight(2, 2), maximum: 0 }
  exam = [whole, whole, ExamPart { weight: Weight(1, Int.max_value()) }]
  rules = Rules { ..usual, passing_mark: 700 }
  expect check_exam(exam, Rules { ..rules, ceiling: 99.995 }) fails :exam(:ceiling_needs_rounding)
  expect check_exam(exam, rules) fails :exam(:denominator_too_large)
  expect check_exam(exam[..2], rules) fails :exam(:weights_above_one)
  expect check_exam([], rules) fails :exam(:weights_below_one)
  expect check_exam([whole], rules) fails :exam(:mark_above_ceiling)
  expect check_exam([whole], usual) fails :exam(:mark_out_of_reach)
  expect check_exam([whole], Rules { ..usual, passing_mark: 0 }) succeeds
}

test "a refusal's words show an identifier that's blank, or has a line break" {
  words = words_of(() => rate_all(halves, [sat("A\n", [80]), sat("", [80])], usual))
  expect words.split(';').list() == [
    `candidate "": the number of scores isn't the number of parts`,
    ` candidate "A\n": the number of scores isn't the number of parts`,
  ]
}
