import ./ratings { Rounding, Rules, Total, Weight }

fn part_with(score: Points, numerator: Int, denominator: Int) -> Part {
  Part { score, weight: Weight(numerator, denominator) }
}

fn sum_of(parts: [Part]) -> ExactPoints {
  rounding = Rounding { places: 6, mode: :down }
  rules = Rules { passing_mark: 0, ceiling: Points.units(Int.max_value()), rounding }
  ratings.rate(parts, 0, rules).unaugmented
}

test "each score counts by its weight" {
  sum = sum_of([
    part_with(80, 1, 2),
    part_with(90.5, 30, 100),
    part_with(70, 1, 5),
    part_with(9, 0, 1),
  ])
  expect sum == ExactPoints.of(81.15)
}

test "thirds lose nothing" {
  expect sum_of(List.filled(3, part_with(70, 1, 3))) == ExactPoints.of(70)
  expect "{sum_of([part_with(70, 2, 3), part_with(80, 1, 3)])}" == "73.333333..."
}

test "the weights have to add up to exactly 1" {
  expect sum_of([]) fails :weights_below_one
  expect sum_of(List.filled(3, part_with(70, 33, 100))) fails :weights_below_one
  expect sum_of(List.filled(3, part_with(70, 34, 100))) fails :weights_above_one
}

test "the largest scores and denominators don't overflow" {
  most = Int.max_value()
  top = Points.units(most)
  expect sum_of([part_with(top, 1, most), part_with(top, most - 1, most)]) == ExactPoints.of(top)
  expect sum_of(List.filled(9, part_with(top, most, most))) fails :weights_above_one
  expect sum_of([part_with(1, 1, most), part_with(1, 1, 2)]) fails :denominator_too_large
}

fn at_full_marks(total: Total, numerator: Int, denominator: Int) -> Part {
  weight = Weight(numerator, denominator)
  Part { score: Points.units(total * 1_000_000), weight, marked: :out_of(total) }
}

test "totals are refused only if what their marks are worth needs too large a denominator" {
  three = [
    at_full_marks(999_983, 50, 100),
    at_full_marks(999_979, 30, 100),
    at_full_marks(999_961, 20, 100),
  ]

  expect sum_of(three + [at_full_marks(999_959, 0, 100)]) == ExactPoints.of(100)
  expect sum_of(List.filled(1000, at_full_marks(999_983, 1, 1000))) == ExactPoints.of(100)

  four = [999_983, 999_979, 999_961, 999_959].map(total => at_full_marks(total, 1, 4))
  expect sum_of(four) fails :totals_too_varied
  expect sum_of(four.map(part => Part { ..part, score: 0 })) fails :totals_too_varied
}

test "twelve parts with ordinary totals can be too varied" {
  totals: List<Total> = [23, 29, 31, 37, 41, 43, 47, 53, 59, 61, 67, 71]
  expect sum_of(totals.map(total => at_full_marks(total, 1, 12))) fails :totals_too_varied
}

test "totals with the largest denominators don't overflow" {
  most = Int.max_value()
  expect sum_of([at_full_marks(1, 1, most), at_full_marks(1, most - 1, most)])
    == ExactPoints.of(100)
  expect sum_of([at_full_marks(1_000_000, most, most)]) == ExactPoints.of(100)
  expect sum_of([at_full_marks(80, 1, most), part_with(0, most - 1, most)]) fails :totals_too_varied
}
