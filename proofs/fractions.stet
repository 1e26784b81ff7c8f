// Why an exact amount's fraction has just one form in lowest terms, and how many places it prints.

part of exact

proof fn reduced_is_in_lowest_terms(numerator: Int, denominator: Int) {
  require 0 <= numerator < denominator <= Int.max_value()
  claim is_in_lowest_terms(
    numerator / numerator.gcd(denominator),
    denominator / numerator.gcd(denominator),
  )

  spec shared = numerator.gcd(denominator)
  prove every factor: Int {
    if factor > 1 and numerator / shared % factor == 0 and denominator / shared % factor == 0 {
      false
    }
  } by {
    prove shared % (factor * shared) == 0
  }
}

// If `a / b` is in lowest terms and equals `c / d`, then `d` is a multiple of `b`.
proof fn lowest_terms_divide(a: Int, b: Int, c: Int, d: Int) {
  require 0 <= a < b <= Int.max_value(), d >= 1, is_in_lowest_terms(a, b), a * d == c * b
  claim b <= d

  spec (divisor, x, y) = euclid.bezout(b, a)
  prove divisor == 1
  prove d == (x * d + y * c) * b
}

proof fn places_are_needed(points: Points, least: Int, places: Int, fraction: Int) {
  require 0 <= least <= places <= 6, fraction * pow10(6 - places) == points.units % 1_000_000
  require places == least or fraction % 10 != 0
  decreases places - least
  claim places == places_needed(points, least)

  prove points.units % pow10(6 - places) == 0 by { cases places }

  if least < places {
    prove points.units % pow10(7 - places) != 0

    places_are_needed(points, least + 1, places, fraction)
  }
}
