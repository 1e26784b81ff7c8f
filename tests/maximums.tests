// A part's maximum, which limits its score and doesn't scale it.

import eligible { ExamPart }
import ratings { Part, Points, Rules, Weight, rate }
import ./helpers { equal_parts, faults_of, sat, summary, usual }

test "a slip of the point is refused, and counts in full only if the maximum allows it" {
  slip = Part { score: 650, weight: Weight(1, 10) }
  rest = Part { score: 60, weight: Weight(9, 10) }
  expect rate([slip, rest], 5, usual) fails :score_above_maximum
  expect summary(rate([Part { ..slip, score: 65 }, rest], 5, usual)) == "60.5 failed, +0, 60.5"
  expect summary(rate([Part { ..slip, maximum: 650 }, rest], 5, usual)) == "119 passed, +0, 100"
}

test "a score may equal its maximum, and a millionth more is refused" {
  full = Part { score: 100, weight: Weight(1, 3), maximum: each<Points?>(none, 100) }
  rest = Part { score: 60, weight: Weight(2, 3) }
  expect summary(rate([full, rest], 5, usual)) == "73.333333... passed, +5, 78.33"
  expect rate([Part { ..full, score: 100.000001 }, rest], 5, usual) fails :score_above_maximum
}

test "a maximum above the ceiling allows extra credit, in its own part only" {
  first = Part { score: 108, weight: Weight(1, 2) }
  second = Part { score: 96, weight: Weight(1, 2) }
  expect summary(rate([Part { ..first, maximum: 110 }, second], 5, usual)) == "102 passed, +0, 100"
  expect rate([first, Part { ..second, maximum: 110 }], 5, usual) fails :score_above_maximum
}

test "a maximum may be below the ceiling" {
  rules = Rules { ..usual, ceiling: 110 }
  parts = equal_parts([105, 80])
  expect summary(rate(parts, 10, rules)) == "92.5 passed, +10, 102.5"
  expect rate(
    parts.map(part => Part { ..part, maximum: 100 }),
    10,
    rules,
  ) fails :score_above_maximum
}

test "a part with no weight still has a maximum" {
  whole = Part { score: 80, weight: Weight(1, 1) }
  unweighted = Part { score: 101, weight: Weight(0, 1) }
  expect rate([whole, unweighted], 5, usual) fails :score_above_maximum
  expect rate([unweighted, whole], 5, usual) fails :score_above_maximum
}

test "a maximum of 0 is a limit like any other" {
  whole = Part { score: 80, weight: Weight(1, 1) }
  blank = Part { score: 0, weight: Weight(0, 1), maximum: 0 }
  expect summary(rate([whole, blank], 5, usual)) == "80 passed, +5, 85"
  expect rate([whole, Part { ..blank, score: 0.000001 }], 5, usual) fails :score_above_maximum
}

test "a maximum doesn't scale the score" {
  part = Part { score: 18, weight: Weight(1, 1), maximum: 20 }
  expect summary(rate([part], 5, Rules { ..usual, passing_mark: 20 })) == "18 failed, +0, 18"
  expect rate([part], 5, usual) fails :mark_out_of_reach
}

test "on a list, each score is held to its own part's maximum" {
  exam = [ExamPart { weight: Weight(1, 2) }, ExamPart { weight: Weight(1, 2), maximum: 110 }]
  given = [sat("A", [100, 110]), sat("B", [100.000001, 0]), sat("C", [0, 110.000001])]
  expect faults_of(exam, given, usual) == [("B", :score_above_maximum), ("C", :score_above_maximum)]
}
