// The exact sums of the weights, of the weighted scores, and of the highest scores.

part proofs/averaging, proofs/overflow

import u128
import ./denominators { is_marks_denominator, is_weights_denominator, weights_denominator }
import ./exact { ExactPoints, Points }
import ./scoring { Part }

// The sum of the weights, as a numerator over `whole`.
pub spec fn weight_sum(parts: [Part], whole: Int) -> Int {
  parts.sum(part => part.weight.over(whole))
}

// The sum of what each score counts as times its weight, in millionths, as a numerator over a
// denominator that suits all of the parts.
pub spec fn score_sum(parts: [Part], common: Int) -> Int {
  parts.sum(part => part.score.units * part.mark_over(common))
}

// What `score_sum` would be with every score at its part's maximum.
pub spec fn highest_sum(parts: [Part], common: Int, ceiling: Points) -> Int {
  parts.sum(part => part.highest_score(ceiling).units * part.mark_over(common))
}

// Returns the sum of the weights as a numerator over `whole`, or none if it's above 1. To save a
// pass over the parts, it also returns whether any states a total.
pub fn add_weights(parts: [Part], whole: Int) -> (Int, Bool)? {
  proved require whole >= 1
  claim if weight_sum(parts, whole) > whole {
    result is none
  } else {
    result is some((sum, has_total))
      and sum == weight_sum(parts, whole)
      and has_total == any part in parts { part.marked is :out_of(_) }
  }

  var sum = 0, has_total = false
  for at, part in parts {
    invariant 0 <= sum <= whole and sum == weight_sum(parts[..at], whole)

    share = part.weight.numerator * (whole / part.weight.denominator)
    if share > whole - sum { return none }
    sum += share
    if part.marked is :out_of(_) { has_total = true }
  }

  (sum, has_total)
}

// Whether a candidate with every score at its part's maximum would meet the passing mark.
pub fn can_be_passed(parts: [Part], common: Int, passing_mark: Points, ceiling: Points) -> Bool {
  proved require is_marks_denominator(parts, common)
  claim result == (highest_sum(parts, common, ceiling) >= passing_mark.units * common)

  var needed = i128(passing_mark.units) * common
  for at, part in parts {
    invariant needed == passing_mark.units * common - highest_sum(parts[..at], common, ceiling)

    proof later_parts_only_add(parts, at, common, ceiling)
    if needed <= 0 { return true }

    proof highest_fits(part, common, ceiling)
    needed -= weigh(part, part.highest_score(ceiling), common)
  }

  needed <= 0
}

// Returns the sum of what each score counts as times its weight, or none if a score is above its
// maximum.
pub fn add_scores(parts: [Part], common: Int, ceiling: Points) -> ExactPoints? {
  proved require weights_denominator(parts) is some(whole) and weight_sum(parts, whole) == whole
  proved require is_marks_denominator(parts, common)
  claim if any part in parts { part.is_above_maximum(ceiling) } {
    result is none
  } else {
    result is some(sum) and sum.is_quotient(score_sum(parts, common), common)
  }

  var sum = u128.zero
  for at, part in parts {
    // The running sum is exact at every step.
    invariant sum.value() == score_sum(parts[..at], common)
    invariant sum.value() <= Int.max_value() * common
    invariant every earlier in parts[..at] { not earlier.is_above_maximum(ceiling) }

    if part.is_above_maximum(ceiling) { return none }

    // What a score counts as fits in 63 bits, and so does `common`, so the sum fits in 126.
    proof sum_fits(parts, at, common, ceiling)
    sum = sum.checked_add(u128.wrap(weigh(part, part.score, common))) else never
  }

  exact.quotient(sum, common)
}

// What this score in the part adds to the rating, in millionths, as a numerator over `common`.
fn weigh(part: Part, score: Points, common: Int) -> i128 {
  proved require common >= 1 and part.suits(common)
  proved require score.units * part.mark_over(common) <= Int.max_value() * common
  claim result == score.units * part.mark_over(common) and result >= 0

  (numerator, denominator) = part.mark_worth()
  i128(common / Int(denominator)) * score.units * numerator
}
