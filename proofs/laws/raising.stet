// Why a higher score is never behind at any stage: the sum, the unaugmented rating, the rating with
// its points, or the rounding.

part of proved

proof fn score_sum_keeps_order(a: [Part], b: [Part], common: Int) {
  require common >= 1, papers.differ_only_in_raised_scores_and_maximums(a, b)
  claim sums.score_sum(a, common) <= sums.score_sum(b, common)
}

proof fn unaugmented_keeps_order(
  a: [Part],
  b: [Part],
  points_a: Points,
  points_b: Points,
  rules: Rules,
) {
  require papers.differ_only_in_raised_scores_and_maximums(a, b)
  claim if rate(a, points_a, rules) returns low and rate(b, points_b, rules) returns high {
    low.unaugmented.dividend() * high.unaugmented.divisor
      <= high.unaugmented.dividend() * low.unaugmented.divisor
  }

  papers.denominator_ignores_scores(a, b)
  if rate(a, points_a, rules) returns low
      and rate(b, points_b, rules) returns high
      and denominators.marks_denominator(a) is some(common) {
    score_sum_keeps_order(a, b, common)
    quotients_keep_order(
      low.unaugmented,
      high.unaugmented,
      sums.score_sum(a, common),
      sums.score_sum(b, common),
      common,
    )
  }
}

proof fn quotients_keep_order(x: ExactPoints, y: ExactPoints, a: Int, b: Int, divisor: Int) {
  require divisor >= 1, x.is_quotient(a, divisor), y.is_quotient(b, divisor), a <= b
  claim x.dividend() * y.divisor <= y.dividend() * x.divisor
}

proof fn unrounded_keeps_order(lower: Rating, higher: Rating, preference: Points, rules: Rules) {
  spec low = lower.unaugmented
  spec high = higher.unaugmented

  require lower.follows(preference, rules), higher.follows(preference, rules)
  require low.dividend() * high.divisor <= high.dividend() * low.divisor

  claim not lower.passed or higher.passed
  claim lower.total(preference, rules) * high.divisor
    <= higher.total(preference, rules) * low.divisor

  spec low_earned = if lower.passed { preference.units } else { 0 }
  prove not lower.passed or higher.passed
  prove lower.total(preference, rules) * high.divisor == min(
    low.dividend() * high.divisor + low_earned * (low.divisor * high.divisor),
    rules.ceiling.units * (low.divisor * high.divisor),
  )
}

proof fn rounding_keeps_order(
  rule: Rounding,
  a: Points,
  b: Points,
  low: Int,
  high: Int,
  divisor: Int,
) {
  require divisor >= 1, low <= high, rule.gives(a, low, divisor), rule.gives(b, high, divisor)
  claim a <= b

  // Each is within a step of its amount, so only neighbors could be out of order.
  if a > b { prove a.units / rule.step() == b.units / rule.step() + 1 }
}

proof fn rounding_ignores_scale(
  rule: Rounding,
  rounded: Points,
  dividend: Int,
  divisor: Int,
  scale: Int,
) {
  require divisor >= 1, scale >= 1, rule.gives(rounded, dividend, divisor)
  claim rule.gives(rounded, dividend * scale, divisor * scale)
}

proof fn augmented_keeps_order(lower: Rating, higher: Rating, preference: Points, rules: Rules) {
  require lower.follows(preference, rules), higher.follows(preference, rules)
  require lower.unaugmented.dividend() * higher.unaugmented.divisor
    <= higher.unaugmented.dividend() * lower.unaugmented.divisor
  claim lower.augmented <= higher.augmented and (not lower.passed or higher.passed)

  spec low_divisor = lower.unaugmented.divisor
  spec high_divisor = higher.unaugmented.divisor
  spec low = lower.total(preference, rules)
  spec high = higher.total(preference, rules)
  unrounded_keeps_order(lower, higher, preference, rules)

  // The two unrounded ratings have different divisors, so each is scaled by the other's.
  rounding_ignores_scale(rules.rounding, lower.augmented, low, low_divisor, high_divisor)

  // Then both are over the same divisor, and can be compared.
  rounding_ignores_scale(rules.rounding, higher.augmented, high, high_divisor, low_divisor)
  rounding_keeps_order(
    rules.rounding,
    lower.augmented,
    higher.augmented,
    low * high_divisor,
    high * low_divisor,
    low_divisor * high_divisor,
  )
}
