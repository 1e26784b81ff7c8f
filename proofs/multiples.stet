// The number theory behind the least common denominator.

part of parts

proof fn lcm_divides_common_multiple(a: Int, b: Int, multiple: Int) {
  require 1 <= a <= Int.max_value(), 1 <= b <= Int.max_value()
  require multiple >= 1, multiple % a == 0, multiple % b == 0
  claim multiple % (a / a.gcd(b) * b) == 0 and a / a.gcd(b) * b <= multiple

  spec (divisor, x, y) = euclid.bezout(a, b)
  spec common = a.gcd(b)

  // Bezout's identity says how many times the least common multiple goes into `multiple`.
  prove common % divisor == 0
  spec times = (x * (multiple / b) + y * (multiple / a)) * (common / divisor)

  // This is that identity, scaled to `common` and multiplied by `multiple`.
  prove multiple * common == times * a * b
  multiply_both_sides(a, a / common * common, times * b)
  division_is_unique(multiple, a / common * b, times, 0)
}
