// Which passing marks are accepted, including whether anyone could reach them.

import ratings { Part, Rounding, Rules, Weight, rate }
import ./helpers { equal_parts, in_points, scored, summary, usual, with_maximums, with_totals }

test "a mark may equal the ceiling, and one above it is refused" {
  expect summary(rate(equal_parts([100]), 5, Rules { ..usual, passing_mark: 100 }))
    == "100 passed, +0, 100"

  rules = Rules { ..usual, passing_mark: each(100.000001, 110, 700) }
  expect rate(equal_parts([each(0, 100, 104)]), 5, rules) fails :mark_above_ceiling
}

test "a mark and a ceiling of 0 pass a blank paper, and accept nothing more" {
  rules = Rules { ..usual, passing_mark: 0, ceiling: 0 }
  rating = rate(scored(in_points, [0, 0]), 0, rules)
  expect rating.passed and rules.rounding.format(rating.augmented) == "0.00"
  expect rate(scored(in_points, [0, 0]), 0.000001, rules) fails :preference_above_limit
  expect rate(scored(in_points, [0.000001, 0]), 0, rules) fails :score_above_maximum
}

test "a mark of 69.5 passes everyone who reads 70, at whole numbers and half up" {
  rules = Rules { ..usual, passing_mark: 69.5, rounding: Rounding { places: 0, mode: :half_up } }
  expect summary(rate(equal_parts([69.5]), 0, rules)) == "69.5 passed, +0, 70"
  expect summary(rate(equal_parts([69.499999]), 0, rules)) == "69.499999 failed, +0, 69"
}

test "a mark may have more places than the rounding keeps" {
  rules = Rules { ..usual, passing_mark: 69.995 }
  expect summary(rate(equal_parts([69.995]), 5, rules)) == "69.995 passed, +5, 75"
  expect summary(rate(equal_parts([69.994999]), 5, rules)) == "69.994999 failed, +0, 69.99"
}

test "a mark that needs rounding can be passed with a final rating below it" {
  rules = Rules { ..usual, passing_mark: 69.5, rounding: Rounding { places: 0, mode: :down } }
  expect summary(rate(equal_parts([69.5]), 0, rules)) == "69.5 passed, +0, 69"
  expect summary(rate(equal_parts([69.4]), 0, rules)) == "69.4 failed, +0, 69"
}

test "the mark is compared with the exact highest rating" {
  best = scored(with_maximums, [80, 25])
  expect summary(rate(best, 5, Rules { ..usual, passing_mark: 61.666666 }))
    == "61.666666... passed, +5, 66.67"
  expect rate(best, 5, Rules { ..usual, passing_mark: 61.666667 }) fails :mark_out_of_reach
}

test "full marks reach a mark of 100, and no higher one, whatever the ceiling is" {
  full = scored(with_totals, [80, 25])
  rules = Rules { ..usual, passing_mark: 100, ceiling: 110 }
  expect summary(rate(full, 5, rules)) == "100 passed, +5, 105"
  expect rate(full, 5, Rules { ..rules, passing_mark: 100.000001 }) fails :mark_out_of_reach
  expect rate(full, 5, Rules { ..rules, passing_mark: 700, ceiling: 1000 }) fails :mark_out_of_reach
}

test "a missing total isn't noticed if the mark is still within reach" {
  parts = [scored(with_totals, [60, 21])[0], scored(with_maximums, [60, 21])[1]]
  expect summary(rate(parts, 5, usual)) == "57 failed, +0, 57"
  expect rate(parts, 5, Rules { ..usual, passing_mark: 75 }) succeeds
  expect rate(parts, 5, Rules { ..usual, passing_mark: 75.000001 }) fails :mark_out_of_reach
}

test "extra credit counts toward reaching the mark, and a part with no weight doesn't" {
  low = Part { score: 0, weight: Weight(1, 2), maximum: 20 }
  extra_credit = Part { score: 0, weight: Weight(1, 2), maximum: 120 }
  unweighted = Part { score: 0, weight: Weight(0, 1), maximum: 1000 }
  expect rate([low, extra_credit], 0, usual) succeeds
  expect rate([low, low, unweighted], 0, usual) fails :mark_out_of_reach
}
