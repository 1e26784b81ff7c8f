// Why the mark is within reach just when some scores that are accepted would meet it.

part of proved

proof fn passing_goes_by_total(
  rating: Rating,
  total: Int,
  common: Int,
  preference: Points,
  rules: Rules,
) {
  require common >= 1,
    rating.unaugmented.is_quotient(total, common),
    rating.follows(preference, rules)
  claim rating.passed == (total >= rules.passing_mark.units * common)
}

proof fn total_is_within_highest(exam: [Part], common: Int, ceiling: Points) {
  require common >= 1, ratings.are_within_maximums(exam, ceiling)
  claim sums.total_score(exam, common) <= sums.highest_total(exam, common, ceiling)

  prove every part in exam { part.score <= part.highest_score(ceiling) }
}

proof fn best_total_is_highest(best: [Part], exam: [Part], common: Int, ceiling: Points) {
  require common >= 1, is_best_paper(best, exam, ceiling)
  claim sums.total_score(best, common) == sums.highest_total(best, common, ceiling)

  prove every part in best { part.score == part.highest_score(ceiling) }
}

proof fn a_pass_keeps_the_mark_in_reach(a: [Part], b: [Part], preference: Points, rules: Rules) {
  require is_no_better(a, b), ratings.are_within_maximums(b, rules.ceiling)
  claim if rate(a, preference, rules) returns rating
      and rating.passed
      and denominators.marks_denominator(a) is some(common) {
    sums.highest_total(b, common, rules.ceiling) >= rules.passing_mark.units * common
  }

  if rate(a, preference, rules) returns rating
      and denominators.marks_denominator(a) is some(common) {
    passing_goes_by_total(rating, sums.total_score(a, common), common, preference, rules)
    total_keeps_order(a, b, common)
    total_is_within_highest(b, common, rules.ceiling)
  }
}

spec fn at_maximums(exam: [Part], ceiling: Points) -> [Part] {
  exam.map(part => Part { ..part, score: part.highest_score(ceiling) })
}

proof fn highest_is_a_total(exam: [Part], common: Int, ceiling: Points) {
  require denominators.suits_all(exam, common)
  claim denominators.suits_all(at_maximums(exam, ceiling), common)
  claim sums.highest_total(exam, common, ceiling)
    == sums.total_score(at_maximums(exam, ceiling), common)
}

proof fn full_marks_are_highest(exam: [Part], common: Int, ceiling: Points) {
  require denominators.common_denominator(exam) is some(whole)
    and sums.total_weight(exam, whole) == whole
  require denominators.suits_all(exam, common)
  require every part in exam { part.marked is :out_of(_) and part.maximum is none }
  claim sums.highest_total(exam, common, ceiling) >= 100_000_000 * common

  spec best = at_maximums(exam, ceiling)
  highest_is_a_total(exam, common, ceiling)
  if denominators.common_denominator(exam) is some(whole) {
    prove sums.total_weight(best, whole) == sums.total_weight(exam, whole)
    sums.total_is_between(best, 100_000_000, 100_000_000, 1, common, whole)
  }
}

proof fn reach_ignores_spelling(a: [Part], b: [Part], common_a: Int, common_b: Int, rules: Rules) {
  spec mark = rules.passing_mark.units

  require is_same_exam(a, b),
    denominators.suits_all(a, common_a),
    denominators.suits_all(b, common_b)

  claim if sums.highest_total(a, common_a, rules.ceiling) >= mark * common_a {
    sums.highest_total(b, common_b, rules.ceiling) >= mark * common_b
  }

  highest_is_a_total(a, common_a, rules.ceiling)
  highest_is_a_total(b, common_b, rules.ceiling)
  scores_agree(at_maximums(a, rules.ceiling), at_maximums(b, rules.ceiling), common_a, common_b)
}
