import u128

fn rounded(points: Points, places: Places, mode: Round) -> Points {
  round(ExactPoints.of(points), Rounding { places, mode }, 1000)
}

test "a rating keeps as many places as the rule says" {
  expected: List<Points> = [12, 12.3, 12.35, 12.346, 12.3457, 12.34568, 12.345678]
  places = each(0..=6)
  expect rounded(12.345678, places, :half_up) == expected[places]
}

test "the modes differ on a tie" {
  expect rounded(84.25, 1, each(:half_up, :up, :ceiling)) == 84.3
  expect rounded(84.25, 1, each(:half_down, :half_even, :down, :floor)) == 84.2
  expect rounded(84.35, 1, :half_even) == 84.4
}

test "a rating that needs no rounding is left alone" {
  expect rounded(84.2, 1, each(Round.all)) == 84.2
}

test "less than a millionth breaks a tie" {
  just_over = exact.quotient(u128.mul_wide(84_250_000 * 1000 + 1, 1), 1000)
  just_under = exact.quotient(u128.mul_wide(84_250_000 * 1000 - 1, 1), 1000)
  rule = Rounding { places: 1, mode: each(:half_up, :half_down, :half_even) }
  expect round(just_over, rule, 100) == 84.3
  expect round(just_under, rule, 100) == 84.2
}
