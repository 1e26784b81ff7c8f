// Why the mark is within reach just when some scores that are accepted would meet it.

part of proved

proof fn passing_goes_by_sum(
  rating: Rating,
  sum: Int,
  common: Int,
  preference: Points,
  rules: Rules,
) {
  require common >= 1,
    rating.unaugmented.is_quotient(sum, common),
    rating.follows(preference, rules)
  claim rating.passed == (sum >= rules.passing_mark.units * common)
}

proof fn score_sum_is_within_highest(parts: [Part], common: Int, ceiling: Points) {
  require common >= 1, ratings.are_within_maximums(parts, ceiling)
  claim sums.score_sum(parts, common) <= sums.highest_sum(parts, common, ceiling)

  prove every part in parts { part.score <= part.highest_score(ceiling) }
}

proof fn best_sum_is_highest(best: [Part], parts: [Part], common: Int, ceiling: Points) {
  require common >= 1, is_best_paper(best, parts, ceiling)
  claim sums.score_sum(best, common) == sums.highest_sum(best, common, ceiling)

  prove every part in best { part.score == part.highest_score(ceiling) }
}

proof fn a_pass_keeps_the_mark_in_reach(a: [Part], b: [Part], preference: Points, rules: Rules) {
  require papers.differ_only_in_raised_scores_and_maximums(a, b),
    ratings.are_within_maximums(b, rules.ceiling)
  claim if rate(a, preference, rules) returns rating
      and rating.passed
      and denominators.marks_denominator(a) is some(common) {
    sums.highest_sum(b, common, rules.ceiling) >= rules.passing_mark.units * common
  }

  if rate(a, preference, rules) returns rating
      and denominators.marks_denominator(a) is some(common) {
    passing_goes_by_sum(rating, sums.score_sum(a, common), common, preference, rules)
    score_sum_keeps_order(a, b, common)
    score_sum_is_within_highest(b, common, rules.ceiling)
  }
}

spec fn at_maximums(parts: [Part], ceiling: Points) -> [Part] {
  parts.map(part => Part { ..part, score: part.highest_score(ceiling) })
}

proof fn highest_is_a_score_sum(parts: [Part], common: Int, ceiling: Points) {
  require denominators.is_marks_denominator(parts, common)
  claim denominators.is_marks_denominator(at_maximums(parts, ceiling), common)
  claim sums.highest_sum(parts, common, ceiling)
    == sums.score_sum(at_maximums(parts, ceiling), common)
}

proof fn full_marks_are_highest(parts: [Part], common: Int, ceiling: Points) {
  require denominators.weights_denominator(parts) is some(whole)
    and sums.weight_sum(parts, whole) == whole
  require denominators.is_marks_denominator(parts, common)
  require every part in parts { part.marked is :out_of(_) and part.maximum is none }
  claim sums.highest_sum(parts, common, ceiling) >= 100_000_000 * common

  spec best = at_maximums(parts, ceiling)
  highest_is_a_score_sum(parts, common, ceiling)
  if denominators.weights_denominator(parts) is some(whole) {
    prove sums.weight_sum(best, whole) == sums.weight_sum(parts, whole)
    sums.score_sum_is_between(best, 100_000_000, 100_000_000, 1, common, whole)
  }
}

proof fn reach_ignores_spelling(a: [Part], b: [Part], common_a: Int, common_b: Int, rules: Rules) {
  spec passing_mark = rules.passing_mark.units

  require papers.differ_only_in_spelling(a, b),
    denominators.is_marks_denominator(a, common_a),
    denominators.is_marks_denominator(b, common_b)

  claim if sums.highest_sum(a, common_a, rules.ceiling) >= passing_mark * common_a {
    sums.highest_sum(b, common_b, rules.ceiling) >= passing_mark * common_b
  }

  highest_is_a_score_sum(a, common_a, rules.ceiling)
  highest_is_a_score_sum(b, common_b, rules.ceiling)
  scores_agree(at_maximums(a, rules.ceiling), at_maximums(b, rules.ceiling), common_a, common_b)
}
