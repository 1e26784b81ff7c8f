// Parts that are marked out of their own totals.

import eligible { Candidate, ExamPart, Fault, ListProblem, make_list }
import ratings { ExactPoints, Marking, Part, Points, Rules, Total, Weight, rate }
import sim
import tasks
import ./helpers {
  equal_parts, in_points, list_row, ranks, sat, scored, sum_of, summary, usual, with_totals,
}

test "a total is a whole number from 1 to 1,000,000" {
  expect Total.of(each(Int.min_value(), -80, 0, 1_000_001, Int.max_value())) is none
  expect Total.of(1) == 1 and Total.of(1_000_000) == 1_000_000
}

test "a total that's out of range panics, unless it comes through `of`" {
  total = each(-80, 0, 1_000_001)
  sim.allow_panics(1)
  expect tasks.isolated(() => Marking.out_of(total)) fails tasks.StopReport { .. }
}

test "a score counts as its percentage of the total" {
  var parts = scored(with_totals, [60, 21])
  rating = rate(parts, 5, usual)
  expect summary(rating) == "78 passed, +5, 83"
  expect usual.rounding.format(rating.augmented) == "83.00"

  parts[0] = Part { ..parts[0], score: 30, marked: :out_of(40) }
  expect rate(parts, 5, usual) == rating
}

test "a fraction of a mark counts, and can decide a pass" {
  expect summary(rate(scored(with_totals, [56, 17.5]), 10, usual)) == "70 passed, +10, 80"
  expect summary(rate(scored(with_totals, [55.5, 17.5]), 10, usual))
    == "69.583333... failed, +0, 69.58"
}

test "a percentage isn't rounded" {
  // These count as 66.666... and 73.333..., which cut to six places would just fail.
  parts = [
    Part { score: 2, weight: Weight(1, 2), marked: :out_of(3) },
    Part { score: 11, weight: Weight(1, 2), marked: :out_of(15) },
  ]

  expect summary(rate(parts, 5, usual)) == "70 passed, +5, 75"
  expect summary(rate([Part { ..parts[0], weight: Weight(1, 1) }], 5, Rules {
    ..usual,
    passing_mark: 66.666667,
  })) == "66.666666... failed, +0, 66.67"
}

test "a total takes the ceiling's place, in its own part only" {
  written = Part { score: 150, weight: Weight(2, 3), marked: :out_of(200) }
  oral = Part { score: 84, weight: Weight(1, 3) }
  expect rate([written, oral], 5, usual) == rate(scored(with_totals, [60, 21]), 5, usual)
  expect rate([written, Part { ..oral, score: 101 }], 5, usual) fails :score_above_maximum
}

test "full marks count as 100, whatever the ceiling is" {
  full = scored(with_totals, [80, 25])
  expect summary(rate(full, 5, usual)) == "100 passed, +0, 100"
  expect summary(rate(full, 5, Rules { ..usual, ceiling: 110 })) == "100 passed, +5, 105"
}

test "the lower of a part's total and its maximum applies" {
  var parts = scored(with_totals, [each(80.000001, 80.5, Points.units(Int.max_value())), 21])
  parts[0].maximum = each<Points?>(none, 90, Points.units(Int.max_value()))
  expect rate(parts, 5, usual) fails :score_above_maximum

  parts[0] = Part { ..parts[0], score: 60, maximum: 50 }
  expect rate(parts, 5, usual) fails :score_above_maximum

  parts[0].maximum = 60
  expect rate(parts, 5, usual) == rate(scored(with_totals, [60, 21]), 5, usual)
}

test "a part with no weight still has its total as a maximum" {
  unweighted = Part { score: 11, weight: Weight(0, 1), marked: :out_of(10) }
  expect rate(scored(with_totals, [60, 21]) + [unweighted], 5, usual) fails :score_above_maximum
}

test "the smallest and largest totals are rated" {
  parts = [
    Part { score: 0.75, weight: Weight(2, 3), marked: :out_of(1) },
    Part { score: 840_000, weight: Weight(1, 3), marked: :out_of(1_000_000) },
  ]

  expect summary(rate(parts, 5, usual)) == "78 passed, +5, 83"
}

test "a ceiling below 100 is refused if any part states a total, even one with no weight" {
  rules = Rules { ..usual, ceiling: each(70, 99, 99.99) }
  plain = equal_parts([70])
  unweighted = Part { score: 0, weight: Weight(0, 1), marked: :out_of(10) }
  expect rate(plain, 0, rules).augmented == 70
  expect rate(plain + [unweighted], 0, rules) fails :ceiling_below_full_marks
}

fn at_full_marks(total: Total, numerator: Int, denominator: Int) -> Part {
  weight = Weight(numerator, denominator)
  Part { score: Points.units(total * 1_000_000), weight, marked: :out_of(total) }
}

test "totals are refused only if what their marks are worth needs too large a denominator" {
  three = [
    at_full_marks(999_983, 50, 100),
    at_full_marks(999_979, 30, 100),
    at_full_marks(999_961, 20, 100),
  ]

  expect sum_of(three + [at_full_marks(999_959, 0, 100)]) == ExactPoints.of(100)
  expect sum_of(List.filled(1000, at_full_marks(999_983, 1, 1000))) == ExactPoints.of(100)

  four = [999_983, 999_979, 999_961, 999_959].map(total => at_full_marks(total, 1, 4))
  expect sum_of(four) fails :totals_too_varied
  expect sum_of(four.map(part => Part { ..part, score: 0 })) fails :totals_too_varied
}

test "twelve parts with ordinary totals can be too varied" {
  totals: List<Total> = [23, 29, 31, 37, 41, 43, 47, 53, 59, 61, 67, 71]
  expect sum_of(totals.map(total => at_full_marks(total, 1, 12))) fails :totals_too_varied
}

test "totals with the largest denominators don't overflow" {
  most = Int.max_value()
  expect sum_of([at_full_marks(1, 1, most), at_full_marks(1, most - 1, most)])
    == ExactPoints.of(100)
  expect sum_of([at_full_marks(1_000_000, most, most)]) == ExactPoints.of(100)

  rest = Part { score: 0, weight: Weight(most - 1, most) }
  expect sum_of([at_full_marks(80, 1, most), rest]) fails :totals_too_varied
}

test "totals that are too varied are refused, even with no candidates" {
  totals: List<Total> = [999_983, 999_979, 999_961, 999_959]
  varied = totals.map(total => ExamPart { weight: Weight(1, 4), marked: :out_of(total) })
  expect make_list(varied, [], [], usual) fails :exam(:totals_too_varied)
}

const as_marked: List<Candidate> = [
  sat("A", [60, 21]),
  sat("B", [64, 18.5]),
  sat("C", [52, 22.25], 5),
  sat("D", [48, 20], 10),
]

test "a list is made from scores as they were marked" {
  list = make_list(with_totals, [:unaugmented, :score(0)], as_marked, usual)
  expect ranks(list.ranked) == "1 B, 2 A, 3 C"
  expect list.ranked.map(entry => list_row(entry.id, entry.rating))
    == ["B 78 78.00", "A 78 78.00", "C 73 78.00"]
  expect list.failed.map(one => list_row(one.id, one.rating)) == ["D 66.666666... 66.67"]
}

test "a score above its part's total is a fault, and one that's only above the ceiling isn't" {
  faults: List<Fault> = [Fault { id: "K", reason: :score_above_maximum }]
  given = as_marked + [sat("K", [60, 26])]
  expect make_list(
    with_totals,
    [:unaugmented, :score(0)],
    given,
    usual,
  ) fails ListProblem.candidates_at_fault(faults)

  mixed = [ExamPart { weight: Weight(2, 3), marked: :out_of(200) }, in_points[1]]
  expect make_list(mixed, [], [sat("A", [150, 84], 5)], usual).ranked[0].rating.augmented == 83
}
