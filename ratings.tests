import ./tests/helpers {
  equal_parts, in_points, scored, summary, up_to_ten, usual, with_maximums, with_totals,
}

test "points are read exactly, or not at all" {
  expect read_points("87.25") == 87.25
  expect read_points("0.000001") == 0.000001
  expect read_points("9223372036854.775807") == Points.units(Int.max_value())
  expect read_points(each("", "high", "-1", "0.0000001", "9223372036854.775808")) is none
}

test "a candidate who passes gets their points" {
  expect summary(rate(equal_parts([80, 85, 85]), 5, usual)) == "83.333333... passed, +5, 88.33"
  expect summary(rate(equal_parts([80, 85, 85]), 0, usual)) == "83.333333... passed, +0, 83.33"
}

test "meeting the mark exactly is a pass" {
  expect summary(rate(equal_parts([70, 70, 70]), 5, usual)) == "70 passed, +5, 75"
}

test "points don't lift a candidate over the mark" {
  expect summary(rate(equal_parts([68]), 10, usual)) == "68 failed, +0, 68"
}

test "rounding doesn't lift a candidate over the mark" {
  rating = rate(equal_parts([70, 70, 69.999999]), 5, usual)
  expect summary(rating) == "69.999999... failed, +0, 70"
}

test "the rating isn't rounded in stages" {
  // By way of 84.445, this would come to 84.45.
  expect rate(equal_parts([84.4449]), 0, usual).augmented == 84.44

  // Each of these would round down by itself.
  expect rate(equal_parts([80.004]), 0.004, usual).augmented == 80.01
}

test "only the points that fit under the ceiling are applied" {
  expect summary(rate(equal_parts([95]), 5, usual)) == "95 passed, +5, 100"
  expect summary(rate(equal_parts([98]), 5, usual)) == "98 passed, +2, 100"
  expect summary(rate(equal_parts([98, 98, 99]), 5, usual))
    == "98.333333... passed, +1.666666..., 100"
}

test "a rating that starts above the ceiling is held to it" {
  extra_credit = Part { score: 104, weight: Weight(1, 1), maximum: 110 }
  expect summary(rate([extra_credit], 5, usual)) == "104 passed, +0, 100"
}

test "a mark may equal the ceiling, and one above it is refused" {
  expect summary(rate(equal_parts([100]), 5, Rules { ..usual, passing_mark: 100 }))
    == "100 passed, +0, 100"

  rules = Rules { ..usual, passing_mark: each(100.000001, 110, 700) }
  expect rate(equal_parts([each(0, 100, 104)]), 5, rules) fails :mark_above_ceiling
}

test "a ceiling that rounding could pass is refused" {
  expect rate(equal_parts([90]), 5, Rules {
    ..usual,
    ceiling: 99.995,
  }) fails :ceiling_needs_rounding

  expect rate(equal_parts([99]), 5, Rules { ..usual, ceiling: 99.99 }).augmented == 99.99
}

test "an exam with no parts is refused" { expect rate([], 5, usual) fails :weights_below_one }

test "the largest numbers don't overflow" {
  top = Points.units(Int.max_value())
  rounding_rule = Rounding { places: 6, mode: each(Round.all) }
  rules = Rules { passing_mark: 0, ceiling: top, rounding: rounding_rule }
  expect rate(equal_parts([top, top, top - 0.000001]), top, rules).augmented == top
}

test "the order of the parts changes nothing" {
  listed = [
    Part { score: 91.5, weight: Weight(1, 6) },
    Part { score: 64.25, weight: Weight(3, 10) },
    Part { score: 77.777777, weight: Weight(8, 15) },
  ]

  var shuffled = copy listed
  shuffled.swap(0, each(0..3))
  shuffled.swap(1, each(1..3))
  expect rate(shuffled, 5, usual) == rate(listed, 5, usual)
}

test "percentages and reduced fractions give the same rating" {
  written = [
    Part { score: 91.5, weight: Weight(3333, 10_000) },
    Part { score: 64.25, weight: Weight(30, 100) },
    Part { score: 77.777777, weight: Weight(36_670, 100_000) },
  ]

  reduced = [
    written[0],
    Part { score: 64.25, weight: Weight(3, 10) },
    Part { score: 77.777777, weight: Weight(3667, 10_000) },
  ]

  expect summary(rate(written, 5, usual)) == "78.293060... passed, +5, 83.29"
  expect rate(reduced, 5, usual) == rate(written, 5, usual)
}

test "a mark of 69.5 passes everyone who reads 70, at whole numbers and half up" {
  rules = Rules { ..usual, passing_mark: 69.5, rounding: Rounding { places: 0, mode: :half_up } }
  expect summary(rate(equal_parts([69.5]), 0, rules)) == "69.5 passed, +0, 70"
  expect summary(rate(equal_parts([69.499999]), 0, rules)) == "69.499999 failed, +0, 69"
}

test "a mark may have more places than the rounding keeps" {
  rules = Rules { ..usual, passing_mark: 69.995 }
  expect summary(rate(equal_parts([69.995]), 5, rules)) == "69.995 passed, +5, 75"
  expect summary(rate(equal_parts([69.994999]), 5, rules)) == "69.994999 failed, +0, 69.99"
}

test "a mark that needs rounding can be passed with a final rating below it" {
  rules = Rules { ..usual, passing_mark: 69.5, rounding: Rounding { places: 0, mode: :down } }
  expect summary(rate(equal_parts([69.5]), 0, rules)) == "69.5 passed, +0, 69"
  expect summary(rate(equal_parts([69.4]), 0, rules)) == "69.4 failed, +0, 69"
}

test "a slip of the point is refused, and counts in full only if the maximum allows it" {
  slip = Part { score: 650, weight: Weight(1, 10) }
  rest = Part { score: 60, weight: Weight(9, 10) }
  expect rate([slip, rest], 5, usual) fails :score_above_maximum
  expect summary(rate([Part { ..slip, score: 65 }, rest], 5, usual)) == "60.5 failed, +0, 60.5"
  expect summary(rate([Part { ..slip, maximum: 650 }, rest], 5, usual)) == "119 passed, +0, 100"
}

test "a score may equal its maximum, and a millionth more is refused" {
  full = Part { score: 100, weight: Weight(1, 3), maximum: each<Points?>(none, 100) }
  rest = Part { score: 60, weight: Weight(2, 3) }
  expect summary(rate([full, rest], 5, usual)) == "73.333333... passed, +5, 78.33"
  expect rate([Part { ..full, score: 100.000001 }, rest], 5, usual) fails :score_above_maximum
}

test "a maximum above the ceiling allows extra credit, in its own part only" {
  first = Part { score: 108, weight: Weight(1, 2) }
  second = Part { score: 96, weight: Weight(1, 2) }
  expect summary(rate([Part { ..first, maximum: 110 }, second], 5, usual)) == "102 passed, +0, 100"
  expect rate([first, Part { ..second, maximum: 110 }], 5, usual) fails :score_above_maximum
}

test "a maximum may be below the ceiling" {
  rules = Rules { ..usual, ceiling: 110 }
  parts = equal_parts([105, 80])
  expect summary(rate(parts, 10, rules)) == "92.5 passed, +10, 102.5"
  expect rate(
    parts.map(part => Part { ..part, maximum: 100 }),
    10,
    rules,
  ) fails :score_above_maximum
}

test "a part with no weight still has a maximum" {
  whole = Part { score: 80, weight: Weight(1, 1) }
  unweighted = Part { score: 101, weight: Weight(0, 1) }
  expect rate([whole, unweighted], 5, usual) fails :score_above_maximum
  expect rate([unweighted, whole], 5, usual) fails :score_above_maximum
}

test "a maximum of 0 is a limit like any other" {
  whole = Part { score: 80, weight: Weight(1, 1) }
  blank = Part { score: 0, weight: Weight(0, 1), maximum: 0 }
  expect summary(rate([whole, blank], 5, usual)) == "80 passed, +5, 85"
  expect rate([whole, Part { ..blank, score: 0.000001 }], 5, usual) fails :score_above_maximum
}

test "a maximum doesn't scale the score" {
  part = Part { score: 18, weight: Weight(1, 1), maximum: 20 }
  expect summary(rate([part], 5, Rules { ..usual, passing_mark: 20 })) == "18 failed, +0, 18"
  expect rate([part], 5, usual) fails :mark_out_of_reach
}

test "denominators are refused as they're written, even if they would reduce" {
  halves = [4_294_967_311, 4_294_967_357].map(n => Part { score: 80, weight: Weight(n, 2 * n) })
  expect rate(halves, 5, usual) fails :denominator_too_large
}

test "a score counts as its percentage of the total" {
  var parts = scored(with_totals, [60, 21])
  rating = rate(parts, 5, usual)
  expect summary(rating) == "78 passed, +5, 83"
  expect usual.rounding.format(rating.augmented) == "83.00"

  parts[0] = Part { ..parts[0], score: 30, marked: :out_of(40) }
  expect rate(parts, 5, usual) == rating
}

test "a fraction of a mark counts, and can decide a pass" {
  expect summary(rate(scored(with_totals, [56, 17.5]), 10, usual)) == "70 passed, +10, 80"
  expect summary(rate(scored(with_totals, [55.5, 17.5]), 10, usual))
    == "69.583333... failed, +0, 69.58"
}

test "a percentage isn't rounded" {
  // These count as 66.666... and 73.333..., which cut to six places would just fail.
  parts = [
    Part { score: 2, weight: Weight(1, 2), marked: :out_of(3) },
    Part { score: 11, weight: Weight(1, 2), marked: :out_of(15) },
  ]

  expect summary(rate(parts, 5, usual)) == "70 passed, +5, 75"
  expect summary(rate([Part { ..parts[0], weight: Weight(1, 1) }], 5, Rules {
    ..usual,
    passing_mark: 66.666667,
  })) == "66.666666... failed, +0, 66.67"
}

test "a total takes the ceiling's place, in its own part only" {
  written = Part { score: 150, weight: Weight(2, 3), marked: :out_of(200) }
  oral = Part { score: 84, weight: Weight(1, 3) }
  expect rate([written, oral], 5, usual) == rate(scored(with_totals, [60, 21]), 5, usual)
  expect rate([written, Part { ..oral, score: 101 }], 5, usual) fails :score_above_maximum
}

test "full marks count as 100, whatever the ceiling is" {
  full = scored(with_totals, [80, 25])
  expect summary(rate(full, 5, usual)) == "100 passed, +0, 100"
  expect summary(rate(full, 5, Rules { ..usual, ceiling: 110 })) == "100 passed, +5, 105"
}

test "the lower of a part's total and its maximum applies" {
  var parts = scored(with_totals, [each(80.000001, 80.5, Points.units(Int.max_value())), 21])
  parts[0].maximum = each<Points?>(none, 90, Points.units(Int.max_value()))
  expect rate(parts, 5, usual) fails :score_above_maximum

  parts[0] = Part { ..parts[0], score: 60, maximum: 50 }
  expect rate(parts, 5, usual) fails :score_above_maximum

  parts[0].maximum = 60
  expect rate(parts, 5, usual) == rate(scored(with_totals, [60, 21]), 5, usual)
}

test "a part with no weight still has its total as a maximum" {
  unweighted = Part { score: 11, weight: Weight(0, 1), marked: :out_of(10) }
  expect rate(scored(with_totals, [60, 21]) + [unweighted], 5, usual) fails :score_above_maximum
}

test "the smallest and largest totals are rated" {
  parts = [
    Part { score: 0.75, weight: Weight(2, 3), marked: :out_of(1) },
    Part { score: 840_000, weight: Weight(1, 3), marked: :out_of(1_000_000) },
  ]

  expect summary(rate(parts, 5, usual)) == "78 passed, +5, 83"
}

test "a ceiling below 100 is refused if any part states a total, even one with no weight" {
  rules = Rules { ..usual, ceiling: each(70, 99, 99.99) }
  plain = equal_parts([70])
  unweighted = Part { score: 0, weight: Weight(0, 1), marked: :out_of(10) }
  expect rate(plain, 0, rules).augmented == 70
  expect rate(plain + [unweighted], 0, rules) fails :ceiling_below_full_marks
}

test "preference points may equal the limit, and any more are refused, even with a fail" {
  expect summary(rate(scored(in_points, [70, 70]), 10, up_to_ten)) == "70 passed, +10, 80"
  expect rate(
    scored(in_points, [70, 70]),
    each(10.000001, 50),
    up_to_ten,
  ) fails :preference_above_limit
  expect rate(scored(in_points, [60, 60]), 50, up_to_ten) fails :preference_above_limit
}

test "the ceiling limits preference points, if no lower limit is stated" {
  rules = each(usual, Rules { ..usual, preference_limit: :at_most(200) })
  expect summary(rate(scored(in_points, [70, 70]), 100, rules)) == "70 passed, +30, 100"
  expect rate(
    scored(in_points, [70, 70]),
    each(100.000001, 500),
    rules,
  ) fails :preference_above_limit
}

test "a limit of 0 allows no preference points" {
  rules = Rules { ..usual, preference_limit: :at_most(0) }
  expect summary(rate(scored(in_points, [70, 70]), 0, rules)) == "70 passed, +0, 70"
  expect rate(scored(in_points, [70, 70]), 5, rules) fails :preference_above_limit
}

test "the mark is compared with the exact highest rating" {
  best = scored(with_maximums, [80, 25])
  expect summary(rate(best, 5, Rules { ..usual, passing_mark: 61.666666 }))
    == "61.666666... passed, +5, 66.67"
  expect rate(best, 5, Rules { ..usual, passing_mark: 61.666667 }) fails :mark_out_of_reach
}

test "full marks reach a mark of 100, and no higher one, whatever the ceiling is" {
  full = scored(with_totals, [80, 25])
  rules = Rules { ..usual, passing_mark: 100, ceiling: 110 }
  expect summary(rate(full, 5, rules)) == "100 passed, +5, 105"
  expect rate(full, 5, Rules { ..rules, passing_mark: 100.000001 }) fails :mark_out_of_reach
  expect rate(full, 5, Rules { ..rules, passing_mark: 700, ceiling: 1000 }) fails :mark_out_of_reach
}

test "a missing total isn't noticed if the mark is still within reach" {
  parts = [scored(with_totals, [60, 21])[0], scored(with_maximums, [60, 21])[1]]
  expect summary(rate(parts, 5, usual)) == "57 failed, +0, 57"
  expect rate(parts, 5, Rules { ..usual, passing_mark: 75 }) succeeds
  expect rate(parts, 5, Rules { ..usual, passing_mark: 75.000001 }) fails :mark_out_of_reach
}

test "extra credit counts toward reaching the mark, and a part with no weight doesn't" {
  low = Part { score: 0, weight: Weight(1, 2), maximum: 20 }
  extra_credit = Part { score: 0, weight: Weight(1, 2), maximum: 120 }
  unweighted = Part { score: 0, weight: Weight(0, 1), maximum: 1000 }
  expect rate([low, extra_credit], 0, usual) succeeds
  expect rate([low, low, unweighted], 0, usual) fails :mark_out_of_reach
}

test "half to even goes by the exact rating with its points" {
  rules = Rules { ..usual, rounding: Rounding { places: 2, mode: :half_even } }
  expect rate(scored(in_points, [84.125, 84.125]), 5, rules).augmented == 89.12
  expect rate(scored(in_points, [84.125, 84.125]), 5.01, rules).augmented == 89.14
  expect rate(scored(in_points, [84.125, 84.125001]), 5, rules).augmented == 89.13
}

test "a mark and a ceiling of 0 pass a blank paper, and accept nothing more" {
  rules = Rules { ..usual, passing_mark: 0, ceiling: 0 }
  rating = rate(scored(in_points, [0, 0]), 0, rules)
  expect rating.passed and rules.rounding.format(rating.augmented) == "0.00"
  expect rate(scored(in_points, [0, 0]), 0.000001, rules) fails :preference_above_limit
  expect rate(scored(in_points, [0.000001, 0]), 0, rules) fails :score_above_maximum
}
