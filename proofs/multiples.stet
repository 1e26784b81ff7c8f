// Why the least common multiple divides every other, and a reduced fraction has the same multiples.

part of divisors

proof fn lcm_divides_common_multiple(a: Int, b: Int, multiple: Int) {
  require 1 <= a <= Int.max_value(), 1 <= b <= Int.max_value()
  require multiple >= 1, multiple % a == 0, multiple % b == 0
  claim multiple % (a / a.gcd(b) * b) == 0 and a / a.gcd(b) * b <= multiple

  spec (divisor, x, y) = euclid.bezout(a, b)
  spec factor = a.gcd(b)

  // Bezout's identity says how many times the least common multiple goes into `multiple`.
  prove factor % divisor == 0
  spec times = (x * (multiple / b) + y * (multiple / a)) * (factor / divisor)

  // This is that identity, scaled to `factor` and multiplied by `multiple`.
  prove multiple * factor == times * a * b
  multiply_both_sides(a, a / factor * factor, times * b)
  division_is_unique(multiple, a / factor * b, times, 0)
}

proof fn reducing_keeps_multiples(numerator: Int, denominator: Int, times: Int) {
  require numerator >= 0, denominator >= 1, times >= 1
  claim is_whole_when_reduced(
    numerator,
    denominator,
    numerator / euclid.bezout(denominator, numerator).0,
    denominator / euclid.bezout(denominator, numerator).0,
    times,
  )

  spec (factor, x, y) = euclid.bezout(denominator, numerator)
  spec top = numerator / factor
  spec bottom = denominator / factor
  prove x * bottom + y * top == 1
  if numerator * times % denominator == 0 {
    spec whole = numerator * times / denominator
    prove top * times == whole * bottom

    // Bezout's identity says how often the reduced denominator goes into `times`.
    prove times == (x * times + y * whole) * bottom
  }
}
