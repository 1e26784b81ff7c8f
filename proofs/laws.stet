// The lemmas behind the laws in proved.stet.

part of proved

proof fn sum_ignores_order(a: [Part], b: [Part], rules: Rules) {
  require is_permutation(a, b)
  claim if ratings.check_exam(a, rules) returns common {
    ratings.check_exam(b, rules) == common
      and sums.score_sum(a, common) == sums.score_sum(b, common)
  }

  claim if ratings.check_exam(a, rules) fails refusal { ratings.check_exam(b, rules) fails refusal }

  denominator_ignores_order(a, b)
  if denominators.marks_denominator(a) is some(common) {
    permutation_sum(a, b, part => part.score.units * part.mark_over(common))
    permutation_sum(a, b, part => part.highest_score(rules.ceiling).units * part.mark_over(common))
  }
}

proof fn denominator_ignores_order(a: [Part], b: [Part]) {
  require is_permutation(a, b)
  claim denominators.weights_denominator(a) == denominators.weights_denominator(b)
  claim denominators.marks_denominator(a) == denominators.marks_denominator(b)

  // Whatever suits one order suits the other, so the least is the same.
  if denominators.marks_denominator(a) is some(common) {
    prove denominators.is_marks_denominator(b, common)
  }

  if denominators.marks_denominator(b) is some(common) {
    prove denominators.is_marks_denominator(a, common)
  }

  if denominators.weights_denominator(a) is some(whole) {
    prove denominators.is_weights_denominator(b, whole)
  }

  if denominators.weights_denominator(b) is some(whole) {
    prove denominators.is_weights_denominator(a, whole)
  }
}

proof fn ratings_agree(a: [Part], b: [Part], preference: Points, rules: Rules) {
  require papers.differ_only_in_spelling_scale_and_maximums(a, b)
  claim if rate(a, preference, rules) returns rating and rate(b, preference, rules) returns other {
    rating == other
  }

  if rate(a, preference, rules) returns rating
      and rate(b, preference, rules) returns other
      and denominators.marks_denominator(a) is some(common_a)
      and denominators.marks_denominator(b) is some(common_b) {
    scores_agree(a, b, common_a, common_b)
    equal_quotients(
      rating.unaugmented,
      other.unaugmented,
      sums.score_sum(a, common_a),
      common_a,
      sums.score_sum(b, common_b),
      common_b,
    )
  }
}

proof fn scores_agree(a: [Part], b: [Part], common_a: Int, common_b: Int) {
  require papers.differ_only_in_spelling_scale_and_maximums(a, b),
    denominators.is_marks_denominator(a, common_a),
    denominators.is_marks_denominator(b, common_b)
  decreases a.size
  claim sums.score_sum(a, common_a) * common_b == sums.score_sum(b, common_b) * common_a

  if a.size > 0 {
    spec last = a.size - 1
    scores_agree(a[..last], b[..last], common_a, common_b)
    parts_agree(a[last], b[last], common_a, common_b)
    prove sums.score_sum(a, common_a)
      == sums.score_sum(a[..last], common_a) + a[last].score.units * a[last].mark_over(common_a)
    prove sums.score_sum(b, common_b)
      == sums.score_sum(b[..last], common_b) + b[last].score.units * b[last].mark_over(common_b)
  }
}

proof fn parts_agree(a: Part, b: Part, common_a: Int, common_b: Int) {
  require a.score.units * b.out_of() == b.score.units * a.out_of()
  require a.weight.numerator * b.weight.denominator == b.weight.numerator * a.weight.denominator
  require common_a >= 1, common_b >= 1, a.suits(common_a), b.suits(common_b)
  claim a.score.units * a.mark_over(common_a) * common_b
    == b.score.units * b.mark_over(common_b) * common_a

  sums.mark_is_a_percentage(a, common_a)
  sums.mark_is_a_percentage(b, common_b)
  spec under = a.out_of() * a.weight.denominator * b.out_of() * b.weight.denominator
  spec over = 100 * common_a * common_b
  prove a.score.units * a.mark_over(common_a) * common_b * under
    == over * (a.score.units * b.out_of()) * (a.weight.numerator * b.weight.denominator)
  prove b.score.units * b.mark_over(common_b) * common_a * under
    == over * (b.score.units * a.out_of()) * (b.weight.numerator * a.weight.denominator)
  cancel(
    a.score.units * a.mark_over(common_a) * common_b,
    b.score.units * b.mark_over(common_b) * common_a,
    under,
  )
}

proof fn cancel(a: Int, b: Int, factor: Int) {
  require factor >= 1, a * factor == b * factor
  claim a == b
}

proof fn equal_quotients(x: ExactPoints, y: ExactPoints, a: Int, b: Int, c: Int, d: Int) {
  require b >= 1, d >= 1, x.is_quotient(a, b), y.is_quotient(c, d), a * d == c * b
  claim x == y

  exact.equal_values_are_equal(x, y)
}

proof fn weights_ignore_spelling(a: [Part], b: [Part], whole_a: Int, whole_b: Int) {
  require papers.differ_only_in_spelling(a, b)
  require denominators.is_weights_denominator(a, whole_a),
    denominators.is_weights_denominator(b, whole_b)
  decreases a.size
  claim sums.weight_sum(a, whole_a) * whole_b == sums.weight_sum(b, whole_b) * whole_a

  if a.size > 0 {
    spec last = a.size - 1
    weights_ignore_spelling(a[..last], b[..last], whole_a, whole_b)
    share_ignores_spelling(a[last].weight, b[last].weight, whole_a, whole_b)
    prove sums.weight_sum(a, whole_a)
      == sums.weight_sum(a[..last], whole_a) + a[last].weight.over(whole_a)
    prove sums.weight_sum(b, whole_b)
      == sums.weight_sum(b[..last], whole_b) + b[last].weight.over(whole_b)
  }
}

proof fn share_ignores_spelling(a: Weight, b: Weight, whole_a: Int, whole_b: Int) {
  require a.numerator * b.denominator == b.numerator * a.denominator
  require whole_a % a.denominator == 0, whole_b % b.denominator == 0
  claim a.over(whole_a) * whole_b == b.over(whole_b) * whole_a
}

proof fn rounding_keeps_order(
  rule: Rounding,
  a: Points,
  b: Points,
  low: Int,
  high: Int,
  divisor: Int,
) {
  require divisor >= 1, low <= high, rule.gives(a, low, divisor), rule.gives(b, high, divisor)
  claim a <= b

  // Each is within a step of its amount, so only neighbors could be out of order.
  if a > b { prove a.units / rule.step() == b.units / rule.step() + 1 }
}

proof fn rounding_ignores_scale(
  rule: Rounding,
  rounded: Points,
  dividend: Int,
  divisor: Int,
  scale: Int,
) {
  require divisor >= 1, scale >= 1, rule.gives(rounded, dividend, divisor)
  claim rule.gives(rounded, dividend * scale, divisor * scale)
}

proof fn rating_is_between(
  parts: [Part],
  lowest: Int,
  highest: Int,
  scale: Int,
  preference: Points,
  rules: Rules,
) {
  require every part in parts { part.counts_between(lowest, highest, scale) }
  claim if rate(parts, preference, rules) returns rating {
    lowest * rating.unaugmented.divisor
      <= rating.unaugmented.dividend() * scale
      <= highest * rating.unaugmented.divisor
  }

  if rate(parts, preference, rules) returns rating
      and denominators.weights_denominator(parts) is some(whole)
      and denominators.marks_denominator(parts) is some(common) {
    sums.score_sum_is_between(parts, lowest, highest, scale, common, whole)
    prove lowest * common <= sums.score_sum(parts, common) * scale <= highest * common
    quotient_is_between(
      rating.unaugmented,
      sums.score_sum(parts, common),
      common,
      lowest,
      highest,
      scale,
    )
  }
}

proof fn quotient_is_between(
  amount: ExactPoints,
  dividend: Int,
  divisor: Int,
  lowest: Int,
  highest: Int,
  scale: Int,
) {
  require divisor >= 1, amount.is_quotient(dividend, divisor)
  require lowest * divisor <= dividend * scale <= highest * divisor
  claim lowest * amount.divisor <= amount.dividend() * scale <= highest * amount.divisor
}

proof fn score_sum_keeps_order(a: [Part], b: [Part], common: Int) {
  require common >= 1, papers.differ_only_in_raised_scores_and_maximums(a, b)
  claim sums.score_sum(a, common) <= sums.score_sum(b, common)
}

proof fn unaugmented_keeps_order(
  a: [Part],
  b: [Part],
  points_a: Points,
  points_b: Points,
  rules: Rules,
) {
  require papers.differ_only_in_raised_scores_and_maximums(a, b)
  claim if rate(a, points_a, rules) returns low and rate(b, points_b, rules) returns high {
    low.unaugmented.dividend() * high.unaugmented.divisor
      <= high.unaugmented.dividend() * low.unaugmented.divisor
  }

  papers.denominator_ignores_scores(a, b)
  if rate(a, points_a, rules) returns low
      and rate(b, points_b, rules) returns high
      and denominators.marks_denominator(a) is some(common) {
    score_sum_keeps_order(a, b, common)
    quotients_keep_order(
      low.unaugmented,
      high.unaugmented,
      sums.score_sum(a, common),
      sums.score_sum(b, common),
      common,
    )
  }
}

proof fn quotients_keep_order(x: ExactPoints, y: ExactPoints, a: Int, b: Int, divisor: Int) {
  require divisor >= 1, x.is_quotient(a, divisor), y.is_quotient(b, divisor), a <= b
  claim x.dividend() * y.divisor <= y.dividend() * x.divisor
}

proof fn unrounded_keeps_order(lower: Rating, higher: Rating, preference: Points, rules: Rules) {
  spec low = lower.unaugmented
  spec high = higher.unaugmented

  require lower.follows(preference, rules), higher.follows(preference, rules)
  require low.dividend() * high.divisor <= high.dividend() * low.divisor

  claim not lower.passed or higher.passed
  claim lower.total(preference, rules) * high.divisor
    <= higher.total(preference, rules) * low.divisor

  spec low_earned = if lower.passed { preference.units } else { 0 }
  prove not lower.passed or higher.passed
  prove lower.total(preference, rules) * high.divisor == min(
    low.dividend() * high.divisor + low_earned * (low.divisor * high.divisor),
    rules.ceiling.units * (low.divisor * high.divisor),
  )
}

proof fn augmented_keeps_order(lower: Rating, higher: Rating, preference: Points, rules: Rules) {
  require lower.follows(preference, rules), higher.follows(preference, rules)
  require lower.unaugmented.dividend() * higher.unaugmented.divisor
    <= higher.unaugmented.dividend() * lower.unaugmented.divisor
  claim lower.augmented <= higher.augmented and (not lower.passed or higher.passed)

  spec low_divisor = lower.unaugmented.divisor
  spec high_divisor = higher.unaugmented.divisor
  spec low = lower.total(preference, rules)
  spec high = higher.total(preference, rules)
  unrounded_keeps_order(lower, higher, preference, rules)

  // The two unrounded ratings have different divisors, so each is scaled by the other's.
  rounding_ignores_scale(rules.rounding, lower.augmented, low, low_divisor, high_divisor)

  // Then both are over the same divisor, and can be compared.
  rounding_ignores_scale(rules.rounding, higher.augmented, high, high_divisor, low_divisor)
  rounding_keeps_order(
    rules.rounding,
    lower.augmented,
    higher.augmented,
    low * high_divisor,
    high * low_divisor,
    low_divisor * high_divisor,
  )
}
