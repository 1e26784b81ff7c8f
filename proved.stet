// Laws that compare two ratings, and harms that must never happen. This file is only for proofs.

must be proved

import ./parts
import ./ratings { Part, Points, Rules, rate }

// Listing the parts in another order gives the same rating, or the same refusal.
pub proof fn order_is_ignored(a: [Part], b: [Part], preference: Points, rules: Rules) {
  require is_permutation(a, b)
  claim if rate(a, preference, rules) returns rating { rate(b, preference, rules) == rating }
  claim if rate(a, preference, rules) fails refusal { rate(b, preference, rules) fails refusal }

  sum_ignores_order(a, b)
}

proof fn sum_ignores_order(a: [Part], b: [Part]) {
  require is_permutation(a, b)
  claim if parts.weighted_sum(a) returns sum { parts.weighted_sum(b) == sum }
  claim if parts.weighted_sum(a) fails refusal { parts.weighted_sum(b) fails refusal }

  denominator_ignores_order(a, b)
  if parts.common_denominator(a) is some(common) {
    permutation_sum(a, b, part => part.weight.over(common))
    permutation_sum(a, b, part => part.score.units * part.weight.over(common))
  }
}

proof fn denominator_ignores_order(a: [Part], b: [Part]) {
  require is_permutation(a, b)
  claim parts.common_denominator(a) == parts.common_denominator(b)

  if parts.common_denominator(a) is some(common) { prove parts.is_common_denominator(b, common) }
  if parts.common_denominator(b) is some(common) { prove parts.is_common_denominator(a, common) }
}
