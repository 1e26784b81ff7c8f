// Why the scores decide nothing about the exam, so that it can be checked once for all candidates.
//
// Keep each `Size.max_items()` here. A proof's lists have no limit and code's do, so a lemma that
// gives one to code has to require its size. This package's own proof passes without that, but a
// caller's doesn't, and then the caller can't be released.

part of papers

pub proof fn denominator_ignores_scores(a: [Part], b: [Part]) {
  require a.size <= Size.max_items(), differ_only_in_scores_and_maximums(a, b)
  claim marks_denominator(a) == marks_denominator(b)
  claim weights_denominator(a) == weights_denominator(b)
  claim if weights_denominator(a) is some(whole) { weight_sum(a, whole) == weight_sum(b, whole) }

  if weights_denominator(a) is some(whole) { prove is_weights_denominator(b, whole) }
  if weights_denominator(b) is some(whole) { prove is_weights_denominator(a, whole) }
}

pub proof fn highest_ignores_scores(a: [Part], b: [Part], common: Int, ceiling: Points) {
  require common >= 1, differ_only_in_scores(a, b)
  claim highest_sum(a, common, ceiling) == highest_sum(b, common, ceiling)
}

pub proof fn scores_decide_no_other_refusal(
  blank: [Part],
  scored: [Part],
  preference: Points,
  rules: Rules,
) {
  require blank.size <= Size.max_items()
  require differ_only_in_scores(blank, scored), ratings.are_within_maximums(scored, rules.ceiling)
  require ratings.is_within_limit(preference, rules)
  claim if ratings.rate(blank, 0, rules) returns _ {
    ratings.rate(scored, preference, rules) returns _
  }

  denominator_ignores_scores(blank, scored)
  if marks_denominator(blank) is some(common) {
    highest_ignores_scores(blank, scored, common, rules.ceiling)
  }
}
