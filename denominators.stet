// The denominators that let fractions be added exactly.

part proofs/denominators

import ./divisors
import ./scoring { Part }

pub spec fn is_common_denominator(parts: [Part], denominator: Int) -> Bool {
  denominator >= 1 and every part in parts { denominator % part.weight.denominator == 0 }
}

// Returns the weights' least common denominator, or none if that doesn't fit in an Int.
pub fn common_denominator(parts: [Part]) -> Int? {
  claim if result is some(least) { is_common_denominator(parts, least) }
  claim every other: Int {
    if is_common_denominator(parts, other) { result is some(least) and least <= other }
  }

  var least = 1
  for part in parts {
    invariant every other: Int {
      if is_common_denominator(parts, other) { other % least == 0 }
    }

    least = try divisors.least_common_multiple(least, part.weight.denominator)
  }

  least
}

pub spec fn suits_all(parts: [Part], common: Int) -> Bool {
  opaque

  common >= 1 and every part in parts { part.suits(common) }
}

// Returns the least denominator that suits all of the parts, or none if that doesn't fit in an Int.
pub fn marks_denominator(parts: [Part]) -> Int? {
  claim if result is some(least) { suits_all(parts, least) }
  claim every other: Int {
    if suits_all(parts, other) { result is some(least) and least <= other }
  }

  var least = 1
  for at, part in parts {
    invariant least >= 1 and suits_all(parts[..at], least)
    invariant every other: Int {
      if suits_all(parts, other) { other % least == 0 }
    }

    (_, denominator) = part.mark_worth()
    least = try divisors.least_common_multiple(least, try Int.of(denominator))
  }

  least
}
