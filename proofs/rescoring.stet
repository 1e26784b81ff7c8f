// Why the scores decide neither an exam's denominators nor its highest sum.

import ../denominators { is_weights_denominator, marks_denominator, weights_denominator }
import ../exact { Points }
import ../scoring { Part }
import ../sums { highest_sum, weight_sum }

// Whether the parts have the same weights and totals.
pub spec fn are_set_alike(a: [Part], b: [Part]) -> Bool {
  a.size == b.size and every at in 0..a.size {
    a[at].weight == b[at].weight and a[at].marked == b[at].marked
  }
}

// A proof's lists have no limit and code's do, so a lemma that gives one to code has to require its
// size. This package's own proof passes without that, but a caller's doesn't.
pub proof fn denominator_ignores_scores(a: [Part], b: [Part]) {
  require a.size <= Size.max_items(), are_set_alike(a, b)
  claim marks_denominator(a) == marks_denominator(b)
  claim weights_denominator(a) == weights_denominator(b)
  claim if weights_denominator(a) is some(whole) { weight_sum(a, whole) == weight_sum(b, whole) }

  if weights_denominator(a) is some(whole) { prove is_weights_denominator(b, whole) }
  if weights_denominator(b) is some(whole) { prove is_weights_denominator(a, whole) }
}

// Whether the parts have the same weights, totals and maximums.
pub spec fn is_same_but_for_scores(a: [Part], b: [Part]) -> Bool {
  are_set_alike(a, b) and every at in 0..a.size { a[at].maximum == b[at].maximum }
}

pub proof fn highest_ignores_scores(a: [Part], b: [Part], common: Int, ceiling: Points) {
  require common >= 1, is_same_but_for_scores(a, b)
  claim highest_sum(a, common, ceiling) == highest_sum(b, common, ceiling)
}
