// The limit on preference points.

import eligible { Candidate, make_list }
import ratings { Rules, rate }
import ./helpers { faults_of, in_points, list_row, ranks, sat, scored, summary, up_to_ten, usual }

const just_passed = scored(in_points, [70, 70])

test "preference points may equal the limit, and any more are refused, even with a fail" {
  expect summary(rate(just_passed, 10, up_to_ten)) == "70 passed, +10, 80"
  expect rate(just_passed, each(10.000001, 50), up_to_ten) fails :preference_above_limit
  expect rate(scored(in_points, [60, 60]), 50, up_to_ten) fails :preference_above_limit
}

test "the ceiling limits preference points, if no lower limit is stated" {
  rules = each(usual, Rules { ..usual, preference_limit: :at_most(200) })
  expect summary(rate(just_passed, 100, rules)) == "70 passed, +30, 100"
  expect rate(just_passed, each(100.000001, 500), rules) fails :preference_above_limit
}

test "a limit of 0 allows no preference points" {
  rules = Rules { ..usual, preference_limit: :at_most(0) }
  expect summary(rate(just_passed, 0, rules)) == "70 passed, +0, 70"
  expect rate(just_passed, 5, rules) fails :preference_above_limit
}

test "too many preference points are a fault" {
  right: List<Candidate> = [sat("A", [96, 96]), sat("B", [90, 90], 5)]
  expect faults_of(in_points, right + [sat("C", [70, 70], 50)], up_to_ten)
    == [("C", :preference_above_limit)]

  list = make_list(in_points, [], right + [sat("C", [70, 70], 5)], up_to_ten)
  expect ranks(list.ranked) == "1 A, 2 B, 3 C"
  expect list.ranked.map(entry => list_row(entry.id, entry.rating))
    == ["A 96 96.00", "B 90 95.00", "C 70 75.00"]
}
