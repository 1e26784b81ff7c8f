// Laws that compare two ratings, and harms that must never happen. This file is only for proofs.

must be proved

import ./parts
import ./ratings { Part, Points, Rounding, Rules, rate }

// Listing the parts in another order gives the same rating, or the same refusal.
pub proof fn order_is_ignored(a: [Part], b: [Part], preference: Points, rules: Rules) {
  require is_permutation(a, b)
  claim if rate(a, preference, rules) returns rating { rate(b, preference, rules) == rating }
  claim if rate(a, preference, rules) fails refusal { rate(b, preference, rules) fails refusal }

  sum_ignores_order(a, b)
}

// No amount of preference decides who passes, or changes anything for a candidate who fails.
pub proof fn points_never_rescue(exam: [Part], preference: Points, rules: Rules) {
  claim if rate(exam, 0, rules) returns plain {
    rate(exam, preference, rules).passed == plain.passed
      and (plain.passed or rate(exam, preference, rules) == plain)
  }
}

// Nobody is worse off for having more preference points, whatever the rounding and the ceiling do.
pub proof fn points_never_hurt(exam: [Part], fewer: Points, more: Points, rules: Rules) {
  require fewer <= more
  claim if rate(exam, fewer, rules) returns lower {
    lower.augmented <= rate(exam, more, rules).augmented
  }

  if rate(exam, fewer, rules) returns lower and rate(exam, more, rules) returns higher {
    spec divisor = lower.unaugmented.divisor
    spec low = lower.total(fewer, rules)
    spec high = higher.total(more, rules)
    mul_monotonic(fewer.units, more.units, divisor)
    rounding_keeps_order(rules.rounding, lower.augmented, higher.augmented, low, high, divisor)
  }
}

// Nobody is told that they passed and then given a rating below the mark, provided that the mark is
// a rating that someone could be given.
pub proof fn a_pass_reads_as_one(exam: [Part], preference: Points, rules: Rules) {
  require rules.passing_mark <= rules.ceiling
  require rules.passing_mark.units % rules.rounding.step() == 0
  claim if rate(exam, preference, rules) returns rating {
    not rating.passed or rating.augmented >= rules.passing_mark
  }
}

// The final rating that a candidate is shown is the one that they got, to just the rule's places.
pub proof fn a_rating_prints_as_it_is(exam: [Part], preference: Points, rules: Rules) {
  spec rule = rules.rounding

  claim if rate(exam, preference, rules) returns rating {
    rating.augmented.units % rule.step() == 0
      and rule.format(rating.augmented)
        == fixed_point_text(rating.augmented.units / rule.step(), rule.places)
  }
}

proof fn sum_ignores_order(a: [Part], b: [Part]) {
  require is_permutation(a, b)
  claim if parts.weighted_sum(a) returns sum { parts.weighted_sum(b) == sum }
  claim if parts.weighted_sum(a) fails refusal { parts.weighted_sum(b) fails refusal }

  denominator_ignores_order(a, b)
  if parts.common_denominator(a) is some(common) {
    permutation_sum(a, b, part => part.score.units * part.weight.over(common))
  }
}

proof fn denominator_ignores_order(a: [Part], b: [Part]) {
  require is_permutation(a, b)
  claim parts.common_denominator(a) == parts.common_denominator(b)

  if parts.common_denominator(a) is some(common) { prove parts.is_common_denominator(b, common) }
  if parts.common_denominator(b) is some(common) { prove parts.is_common_denominator(a, common) }
}

proof fn rounding_keeps_order(
  rule: Rounding,
  a: Points,
  b: Points,
  low: Int,
  high: Int,
  divisor: Int,
) {
  require divisor >= 1, low <= high, rule.gives(a, low, divisor), rule.gives(b, high, divisor)
  claim a <= b

  if a > b { prove a.units / rule.step() == b.units / rule.step() + 1 }
}
