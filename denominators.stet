// The two denominators that let fractions be added exactly. The weights are added over one, which
// is always called `whole`, since they have to come to that. The scores are added over one that
// suits what a mark is worth in each part, which is always called `common`.

part proofs/denominators

import ./divisors
import ./scoring { Part }

pub spec fn is_weights_denominator(parts: [Part], denominator: Int) -> Bool {
  denominator >= 1 and every part in parts { denominator % part.weight.denominator == 0 }
}

// Returns the weights' least common denominator, or none if that doesn't fit in an Int.
pub fn weights_denominator(parts: [Part]) -> Int? {
  claim if result is some(least) { is_weights_denominator(parts, least) }
  claim every other: Int {
    if is_weights_denominator(parts, other) { result is some(least) and least <= other }
  }

  var least = 1
  for part in parts {
    invariant every other: Int {
      if is_weights_denominator(parts, other) { other % least == 0 }
    }

    least = try divisors.least_common_multiple(least, part.weight.denominator)
  }

  least
}

pub spec fn is_marks_denominator(parts: [Part], common: Int) -> Bool {
  opaque

  common >= 1 and every part in parts { part.suits(common) }
}

// Returns the least denominator that suits all of the parts, or none if that doesn't fit in an Int.
pub fn marks_denominator(parts: [Part]) -> Int? {
  claim if result is some(least) { is_marks_denominator(parts, least) }
  claim every other: Int {
    if is_marks_denominator(parts, other) { result is some(least) and least <= other }
  }

  var least = 1
  for at, part in parts {
    invariant least >= 1 and is_marks_denominator(parts[..at], least)
    invariant every other: Int {
      if is_marks_denominator(parts, other) { other % least == 0 }
    }

    (_, denominator) = part.mark_worth()
    least = try divisors.least_common_multiple(least, try Int.of(denominator))
  }

  least
}
