import sim
import tasks

test "a weight is a fraction from 0 to 1" {
  expect Weight.of(1, 3) == Weight(1, 3)
  expect Weight.of(each(0, 7), 7) is not none
  expect Weight.of(each(-1, 8), 7) is none
  expect Weight.of(each(-1, 0, 1), each(0, -1)) is none
}

test "a fraction that's far out of range is refused, and doesn't panic" {
  expect Weight.of(each(Int.min_value(), -30, 300, Int.max_value()), 100) is none
  expect Weight.of(each(Int.min_value(), -30, 0, 30), each(Int.min_value(), -100, 0)) is none
}

test "a weight may have any denominator, and is kept as it's written" {
  denominator = each(1, 1001, 10_000, 1 << 32, Int.max_value())
  numerator = each(0, denominator / 3, denominator)
  expect Weight.of(numerator, denominator) == Weight { numerator, denominator }
  expect Weight(numerator, denominator) == Weight { numerator, denominator }
}

test "a weight that's written in the source panics if it isn't from 0 to 1" {
  (numerator, denominator) = each((-1, 3), (4, 3), (0, 0), (-1, -3))
  sim.allow_panics(1)
  expect tasks.isolated(() => Weight(numerator, denominator)) fails tasks.StopReport { .. }
}

test "a total is a whole number from 1 to 1,000,000" {
  expect Total.of(each(Int.min_value(), -80, 0, 1_000_001, Int.max_value())) is none
  expect Total.of(1) == 1 and Total.of(1_000_000) == 1_000_000
}

test "a total that's out of range panics, unless it comes through `of`" {
  total = each(-80, 0, 1_000_001)
  sim.allow_panics(1)
  expect tasks.isolated(() => Marking.out_of(total)) fails tasks.StopReport { .. }
}
