// Which weights are accepted, and how they count.

import ratings { ExactPoints, Part, Points, Weight, rate }
import sim
import tasks
import ./helpers { sum_of, summary, usual }

test "a weight is a fraction from 0 to 1" {
  expect Weight.of(1, 3) == Weight(1, 3)
  expect Weight.of(each(0, 7), 7) is not none
  expect Weight.of(each(-1, 8), 7) is none
  expect Weight.of(each(-1, 0, 1), each(0, -1)) is none
}

test "a fraction that's far out of range is refused, and doesn't panic" {
  expect Weight.of(each(Int.min_value(), -30, 300, Int.max_value()), 100) is none
  expect Weight.of(each(Int.min_value(), -30, 0, 30), each(Int.min_value(), -100, 0)) is none
}

test "a weight may have any denominator, and is kept as it's written" {
  denominator = each(1, 1001, 10_000, 1 << 32, Int.max_value())
  numerator = each(0, denominator / 3, denominator)
  expect Weight.of(numerator, denominator) == Weight { numerator, denominator }
  expect Weight(numerator, denominator) == Weight { numerator, denominator }
}

test "a weight that's written in the source panics if it isn't from 0 to 1" {
  (numerator, denominator) = each((-1, 3), (4, 3), (0, 0), (-1, -3))
  sim.allow_panics(1)
  expect tasks.isolated(() => Weight(numerator, denominator)) fails tasks.StopReport { .. }
}

fn part_with(score: Points, numerator: Int, denominator: Int) -> Part {
  Part { score, weight: Weight(numerator, denominator) }
}

test "each score counts by its weight" {
  sum = sum_of([
    part_with(80, 1, 2),
    part_with(90.5, 30, 100),
    part_with(70, 1, 5),
    part_with(9, 0, 1),
  ])
  expect sum == ExactPoints.of(81.15)
}

test "thirds lose nothing" {
  expect sum_of(List.filled(3, part_with(70, 1, 3))) == ExactPoints.of(70)
  expect "{sum_of([part_with(70, 2, 3), part_with(80, 1, 3)])}" == "73.333333..."
}

test "the weights have to add up to exactly 1" {
  expect sum_of([]) fails :weights_below_one
  expect sum_of(List.filled(3, part_with(70, 33, 100))) fails :weights_below_one
  expect sum_of(List.filled(3, part_with(70, 34, 100))) fails :weights_above_one
}

test "an exam with no parts is refused" { expect rate([], 5, usual) fails :weights_below_one }

test "percentages and reduced fractions give the same rating" {
  written = [
    Part { score: 91.5, weight: Weight(3333, 10_000) },
    Part { score: 64.25, weight: Weight(30, 100) },
    Part { score: 77.777777, weight: Weight(36_670, 100_000) },
  ]

  reduced = [
    written[0],
    Part { score: 64.25, weight: Weight(3, 10) },
    Part { score: 77.777777, weight: Weight(3667, 10_000) },
  ]

  expect summary(rate(written, 5, usual)) == "78.293060... passed, +5, 83.29"
  expect rate(reduced, 5, usual) == rate(written, 5, usual)
}

test "denominators are refused as they're written, even if they would reduce" {
  halves = [4_294_967_311, 4_294_967_357].map(n => Part { score: 80, weight: Weight(n, 2 * n) })
  expect rate(halves, 5, usual) fails :denominator_too_large
}

test "the largest scores and denominators don't overflow" {
  most = Int.max_value()
  top = Points.units(most)
  expect sum_of([part_with(top, 1, most), part_with(top, most - 1, most)]) == ExactPoints.of(top)
  expect sum_of(List.filled(9, part_with(top, most, most))) fails :weights_above_one
  expect sum_of([part_with(1, 1, most), part_with(1, 1, 2)]) fails :denominator_too_large
}
