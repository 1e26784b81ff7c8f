// Exam parts, and the exact sum of their weighted scores.

part proofs/multiples

import ./exact { Points }

// A part's share of the rating, from 0 to 1. A third is `Weight(1, 3)`, and 30% `Weight(30, 100)`.
pub data Weight { numerator: Int, denominator: Int } where is_share(numerator, denominator)

pub data Part { score: Points, weight: Weight }

fn is_share(numerator: Int, denominator: Int) -> Bool {
  denominator >= 1 and 0 <= numerator <= denominator
}

// For a weight that's written in the source. Use `of` for one that comes from input.
pub fn Weight.new(numerator: Int, denominator: Int) -> Weight {
  require is_share(numerator, denominator)

  Weight { numerator, denominator }
}

// Returns none unless the fraction is from 0 to 1, with a positive denominator.
pub fn Weight.of(numerator: Int, denominator: Int) -> Weight? {
  if is_share(numerator, denominator) { Weight { numerator, denominator } } else { none }
}

pub spec fn is_common_denominator(parts: [Part], denominator: Int) -> Bool {
  denominator >= 1 and every part in parts { denominator % part.weight.denominator == 0 }
}

// Returns the weights' least common denominator, or none if that doesn't fit in an Int.
pub fn common_denominator(parts: [Part]) -> Int? {
  claim if result is some(least) { is_common_denominator(parts, least) }
  claim every other: Int {
    if is_common_denominator(parts, other) { result is some(least) and least <= other }
  }

  var least = 1
  for at, part in parts {
    invariant is_common_denominator(parts[..at], least)
    invariant every other: Int {
      if is_common_denominator(parts, other) { other % least == 0 }
    }

    spec before = least
    least = try least_common_multiple(least, part.weight.denominator)
    prove every done in parts[..at] { least % done.weight.denominator == 0 } by {
      multiple_of_multiple(least, before, done.weight.denominator)
    }
  }

  least
}

// Returns none if the answer doesn't fit in an Int.
fn least_common_multiple(a: Int, b: Int) -> Int? {
  proved require a >= 1 and b >= 1
  claim if result is some(least) { least >= 1 and least % a == 0 and least % b == 0 }
  claim every other: Int {
    if other >= 1 and other % a == 0 and other % b == 0 {
      result is some(least) and other % least == 0
    }
  }

  common = a.gcd(b)
  proof lcm_is_common_multiple(a, b, common)
  prove every other: Int {
    if other >= 1 and other % a == 0 and other % b == 0 {
      other % (a / common * b) == 0 and a / common * b <= other
    }
  } by {
    lcm_divides_common_multiple(a, b, other)
  }

  (a / common).checked_mul(b)
}
