// Which refusal is given when several apply: to a rating, a list, a candidate and a certificate.

import eligible { Candidate, ExamPart, TieBreak, make_list }
import ratings { Part, Points, Rules, Total, Weight, rate }
import ./helpers {
  by_preference, faults_of, in_points, sat, scored, up_to_ten, usual, with_faults, with_maximums,
  with_totals,
}

test "of several problems, the ceiling's comes first, and then the denominators'" {
  whole = Part { score: 80, weight: Weight(2, 2) }
  parts = [whole, whole, Part { score: 80, weight: Weight(1, Int.max_value()) }]
  expect rate(parts, 5, Rules { ..usual, ceiling: 99.995 }) fails :ceiling_needs_rounding
  expect rate(parts, 5, usual) fails :denominator_too_large
  expect rate(parts[..2], 5, usual) fails :weights_above_one
}

test "totals that are too varied come after the weights' sum, and before every later problem" {
  totals: List<Total> = [999_983, 999_979, 999_961, 999_959]
  fourths =
    totals.map(total => Part { score: 2_000_000, weight: Weight(1, 4), marked: :out_of(total) })
  fifths = fourths.map(part => Part { ..part, weight: Weight(1, 5) })
  rules = Rules { ..usual, passing_mark: 700, ceiling: 99 }
  expect rate(fourths, 500, rules) fails :totals_too_varied
  expect rate(fifths, 500, rules) fails :weights_below_one

  extra = Part { score: 0, weight: Weight(1, 4) }
  expect rate(fourths + [extra], 500, rules) fails :weights_above_one
}

test "the mark's problem comes after the ceiling's and the weights', and before the score's" {
  rules = Rules { ..usual, passing_mark: 700 }
  slip = Part { score: 650, weight: Weight(1, 10) }
  short = [slip, Part { score: 60, weight: Weight(8, 10) }]
  whole = [slip, Part { score: 60, weight: Weight(9, 10) }]
  expect rate(short, 5, rules) fails :weights_below_one
  expect rate(whole, 5, rules) fails :mark_above_ceiling
  expect rate(whole, 5, Rules { ..rules, ceiling: 99.995 }) fails :ceiling_needs_rounding
}

test "a ceiling below 100 comes after the mark's problem, and before the score's" {
  parts = scored(with_totals, [81, 21])
  expect rate(parts, 0, Rules { ..usual, ceiling: 99 }) fails :ceiling_below_full_marks
  expect rate(parts, 0, Rules { ..usual, ceiling: 10 }) fails :mark_above_ceiling
  expect rate(parts[..1], 0, Rules { ..usual, ceiling: 99 }) fails :weights_below_one
}

test "maximums below the totals can put the mark out of reach, which comes after a low ceiling" {
  var parts = scored(with_totals, [80, 25])
  parts[0].maximum = 40
  parts[1].maximum = 10
  expect rate(parts, 5, usual) fails :mark_out_of_reach
  expect rate(parts, 5, Rules { ..usual, ceiling: 99 }) fails :ceiling_below_full_marks
}

test "an exam that nobody could pass is refused, before a score or preference points are" {
  parts = scored(with_maximums, [each(60, 81), 21])
  expect rate(parts, each(0, 500), usual) fails :mark_out_of_reach
}

test "the preference points' problem comes last, after the score's" {
  expect rate(scored(in_points, [650, 60]), 50, up_to_ten) fails :score_above_maximum
}

test "an exam is refused as a rating is, and in the same order" {
  whole = ExamPart { weight: Weight(2, 2), maximum: 0 }
  exam = [whole, whole, ExamPart { weight: Weight(1, Int.max_value()) }]
  rules = Rules { ..usual, passing_mark: 700 }
  odd_ceiling = Rules { ..rules, ceiling: 99.995 }
  expect make_list(exam, [], [], odd_ceiling) fails :exam(:ceiling_needs_rounding)
  expect make_list(exam, [], [], rules) fails :exam(:denominator_too_large)
  expect make_list(exam[..2], [], [], rules) fails :exam(:weights_above_one)
  expect make_list([], [], [], rules) fails :exam(:weights_below_one)
  expect make_list([whole], [], [], rules) fails :exam(:mark_above_ceiling)
  expect make_list([whole], [], [], usual) fails :exam(:mark_out_of_reach)
  expect make_list([whole], [], [], Rules { ..usual, passing_mark: 0 }) succeeds
}

test "a ceiling below 100 comes after the mark's problem, even with no candidates" {
  rules = Rules { ..usual, ceiling: 99 }
  given = each<List<Candidate>>([], [sat("A", [81, 21])])
  tie_breaks = each<List<TieBreak>>([], [:score(2)])
  expect make_list(with_totals, tie_breaks, given, rules) fails :exam(:ceiling_below_full_marks)
  expect make_list(with_totals, tie_breaks, given, Rules { ..usual, ceiling: 10 }) fails :exam(
    :mark_above_ceiling
  )
}

test "a mark that's out of reach is the last of an exam's own problems, even with no candidates" {
  given = each<List<Candidate>>([], [sat("A", [81, 21], 500)])
  tie_breaks = each<List<TieBreak>>([], [:score(2)])
  expect make_list(with_maximums, tie_breaks, given, usual) fails :exam(:mark_out_of_reach)
}

test "the exam's problem comes first, then a tie-break's, and then the candidates'" {
  rules = Rules { ..usual, passing_mark: 700 }
  expect make_list(in_points, [], with_faults, rules) fails :exam(:mark_above_ceiling)
  expect make_list(in_points, [:score(2)], with_faults, rules) fails :exam(:mark_above_ceiling)
  expect make_list(in_points, [:score(2)], with_faults, usual) fails :no_such_part
}

test "a repeated identifier is named once, whatever else is wrong with it" {
  good = sat("A", [80, 80])
  other = each(good, sat("A", [80]), sat("A", [800, 80]))
  expect faults_of(in_points, [good, sat("B", [80, 80]), other], usual) == [("A", :repeated_id)]
  expect faults_of(in_points, [other, other, good], usual) == [("A", :repeated_id)]
}

test "too few or too many scores is the reason, even if one is also too high" {
  scores = each<List<Points>>([], [80], [800], [80, 80, 0], [800, 80, 80])
  expect faults_of(in_points, [sat("A", scores)], usual) == [("A", :wrong_number_of_scores)]
}

test "too many preference points are the last reason for a fault" {
  expect faults_of(in_points, [sat("C", [70, 70], 50), sat("D", [650, 60], 50)], up_to_ten)
    == [("C", :preference_above_limit), ("D", :score_above_maximum)]
}

test "a number below 1 is refused first" {
  number = each(0, -1, Int.min_value())
  expect by_preference().certify(number, ["Q", "I", "E", "Q"]) fails :number_below_one
  expect by_preference().certify(number, []) fails :number_below_one
}
