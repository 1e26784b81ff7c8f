// The ways in which laws and lemmas compare two papers. A paper is one candidate's parts, as `rate`
// takes them. Each name says all that may differ. This file is only for proofs.

part proofs/rescoring

import ./denominators { is_weights_denominator, marks_denominator, weights_denominator }
import ./ratings { Part, Points, Rules }
import ./sums { highest_sum, weight_sum }

// Two results of the same exam.
pub spec fn differ_only_in_scores(a: [Part], b: [Part]) -> Bool {
  differ_only_in_scores_and_maximums(a, b)
    and every at in 0..a.size { a[at].maximum == b[at].maximum }
}

pub spec fn differ_only_in_scores_and_maximums(a: [Part], b: [Part]) -> Bool {
  a.size == b.size and every at in 0..a.size {
    a[at].weight == b[at].weight and a[at].marked == b[at].marked
  }
}

// Each score in `b` is at least the one in `a`, and the maximums may differ either way.
pub spec fn differ_only_in_raised_scores_and_maximums(a: [Part], b: [Part]) -> Bool {
  a.size == b.size and every at in 0..a.size {
    a[at].weight == b[at].weight and a[at].marked == b[at].marked and a[at].score <= b[at].score
  }
}

// A weight may be spelled another way, as 30/100 for 3/10.
pub spec fn differ_only_in_spelling(a: [Part], b: [Part]) -> Bool {
  a.size == b.size and every at in 0..a.size {
    a[at].score == b[at].score
      and a[at].maximum == b[at].maximum
      and a[at].marked == b[at].marked
      and a[at].weight.numerator * b[at].weight.denominator
        == b[at].weight.numerator * a[at].weight.denominator
  }
}

// A score may also be on another scale, as 30 out of 40 for 60 out of 80.
pub spec fn differ_only_in_spelling_scale_and_maximums(a: [Part], b: [Part]) -> Bool {
  a.size == b.size and every at in 0..a.size {
    a[at].score.units * b[at].out_of() == b[at].score.units * a[at].out_of()
      and a[at].weight.numerator * b[at].weight.denominator
        == b[at].weight.numerator * a[at].weight.denominator
  }
}
