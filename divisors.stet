// Plain number theory, with nothing about exams.

part proofs/multiples

import ./proofs/euclid

// Returns none if the answer doesn't fit in an Int.
pub fn least_common_multiple(a: Int, b: Int) -> Int? {
  proved require a >= 1 and b >= 1
  claim if result is some(least) { least >= 1 and least % a == 0 and least % b == 0 }
  claim every other: Int {
    if other >= 1 and other % a == 0 and other % b == 0 {
      result is some(least) and other % least == 0
    }
  }

  // Most parts share a denominator, and this is quicker than finding the greatest common divisor.
  if a % b == 0 { return a }

  factor = a.gcd(b)
  prove every other: Int {
    if other >= 1 and other % a == 0 and other % b == 0 {
      other % (a / factor * b) == 0 and a / factor * b <= other
    }
  } by {
    lcm_divides_common_multiple(a, b, other)
  }

  (a / factor).checked_mul(b)
}

// Returns the fraction in lowest terms, as a numerator and a denominator. Without `inline`, an exam
// with totals takes about a tenth longer to rate.
pub inline fn reduce(numerator: i128, denominator: i128) -> (i128, i128) {
  proved require numerator >= 0 and denominator >= 1
  claim result.0 >= 0 and result.1 >= 1
  claim every times: Int {
    if times >= 1 {
      is_whole_when_reduced(numerator, denominator, result.0, result.1, times)
    }
  }

  factor = wide_gcd(denominator, numerator)
  prove every times: Int {
    if times >= 1 {
      is_whole_when_reduced(numerator, denominator, numerator / factor, denominator / factor, times)
    }
  } by {
    reducing_keeps_multiples(numerator, denominator, times)
  }

  (numerator / factor, denominator / factor)
}

// Whether `times` the fraction is whole just when `times` is a multiple of `bottom`, and is then
// the same as `times` the fraction `top / bottom`.
pub spec fn is_whole_when_reduced(
  numerator: Int,
  denominator: Int,
  top: Int,
  bottom: Int,
  times: Int,
) -> Bool {
  denominator >= 1
    and bottom >= 1
    and (numerator * times % denominator == 0) == (times % bottom == 0)
    and if times % bottom == 0 { numerator * times / denominator == top * (times / bottom) }
}

// The greatest common divisor, which std has only for numbers of up to 64 bits.
fn wide_gcd(a: i128, b: i128) -> i128 {
  proved require a >= 1 and b >= 0
  claim result == euclid.bezout(a, b).0

  var divisor = a, rest = b
  while rest > 0 {
    invariant euclid.bezout(divisor, rest).0 == euclid.bezout(a, b).0
    decreases rest

    next = divisor % rest
    divisor = rest
    rest = next
  }

  divisor
}
