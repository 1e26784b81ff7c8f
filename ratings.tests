// The brief's own rules: pass first, keep under the ceiling, round once, and ignore the order.

import ./tests/helpers { equal_parts, in_points, scored, summary, usual }

test "a candidate who passes gets their points" {
  expect summary(rate(equal_parts([80, 85, 85]), 5, usual)) == "83.333333... passed, +5, 88.33"
  expect summary(rate(equal_parts([80, 85, 85]), 0, usual)) == "83.333333... passed, +0, 83.33"
}

test "meeting the mark exactly is a pass" {
  expect summary(rate(equal_parts([70, 70, 70]), 5, usual)) == "70 passed, +5, 75"
}

test "points don't lift a candidate over the mark" {
  expect summary(rate(equal_parts([68]), 10, usual)) == "68 failed, +0, 68"
}

test "rounding doesn't lift a candidate over the mark" {
  rating = rate(equal_parts([70, 70, 69.999999]), 5, usual)
  expect summary(rating) == "69.999999... failed, +0, 70"
}

test "the rating isn't rounded in stages" {
  // By way of 84.445, this would come to 84.45.
  expect rate(equal_parts([84.4449]), 0, usual).augmented == 84.44

  // Each of these would round down by itself.
  expect rate(equal_parts([80.004]), 0.004, usual).augmented == 80.01
}

test "half to even goes by the exact rating with its points" {
  rules = Rules { ..usual, rounding: Rounding { places: 2, mode: :half_even } }
  expect rate(scored(in_points, [84.125, 84.125]), 5, rules).augmented == 89.12
  expect rate(scored(in_points, [84.125, 84.125]), 5.01, rules).augmented == 89.14
  expect rate(scored(in_points, [84.125, 84.125001]), 5, rules).augmented == 89.13
}

test "only the points that fit under the ceiling are applied" {
  expect summary(rate(equal_parts([95]), 5, usual)) == "95 passed, +5, 100"
  expect summary(rate(equal_parts([98]), 5, usual)) == "98 passed, +2, 100"
  expect summary(rate(equal_parts([98, 98, 99]), 5, usual))
    == "98.333333... passed, +1.666666..., 100"
}

test "a rating that starts above the ceiling is held to it" {
  extra_credit = Part { score: 104, weight: Weight(1, 1), maximum: 110 }
  expect summary(rate([extra_credit], 5, usual)) == "104 passed, +0, 100"
}

test "a ceiling that rounding could pass is refused" {
  expect rate(equal_parts([90]), 5, Rules {
    ..usual,
    ceiling: 99.995,
  }) fails :ceiling_needs_rounding

  expect rate(equal_parts([99]), 5, Rules { ..usual, ceiling: 99.99 }).augmented == 99.99
}

test "the largest numbers don't overflow" {
  top = Points.units(Int.max_value())
  rounding_rule = Rounding { places: 6, mode: each(Round.all) }
  rules = Rules { passing_mark: 0, ceiling: top, rounding: rounding_rule }
  expect rate(equal_parts([top, top, top - 0.000001]), top, rules).augmented == top
}

test "the order of the parts changes nothing" {
  listed = [
    Part { score: 91.5, weight: Weight(1, 6) },
    Part { score: 64.25, weight: Weight(3, 10) },
    Part { score: 77.777777, weight: Weight(8, 15) },
  ]

  var shuffled = copy listed
  shuffled.swap(0, each(0..3))
  shuffled.swap(1, each(1..3))
  expect rate(shuffled, 5, usual) == rate(listed, 5, usual)
}
