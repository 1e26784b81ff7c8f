// The number theory behind the least common denominator.

part of parts

proof fn product_is_multiple(factor: Int, n: Int) {
  require factor >= 0, n >= 1
  claim factor * n % n == 0
}

// Euclid's algorithm. It returns a common divisor of `a` and `b`, and the x and y that write it as
// `x * a + y * b`.
spec fn bezout(a: Int, b: Int) -> (Int, Int, Int) {
  require a >= 1, b >= 0
  decreases b
  claim 1 <= result.0 <= a and a % result.0 == 0 and b % result.0 == 0
  claim result.0 == result.1 * a + result.2 * b

  if b == 0 { return (a, 1, 0) }
  (divisor, x, y) = bezout(b, a % b)
  prove a == (a / b * (b / divisor) + a % b / divisor) * divisor
  proof product_is_multiple(a / b * (b / divisor) + a % b / divisor, divisor)
  (divisor, y, x - a / b * y)
}

proof fn lcm_divides_common_multiple(a: Int, b: Int, multiple: Int) {
  require 1 <= a <= Int.max_value(), 1 <= b <= Int.max_value()
  require multiple >= 1, multiple % a == 0, multiple % b == 0
  claim multiple % (a / a.gcd(b) * b) == 0 and a / a.gcd(b) * b <= multiple

  spec (divisor, x, y) = bezout(a, b)
  spec common = a.gcd(b)
  prove common % divisor == 0
  spec times = (x * (multiple / b) + y * (multiple / a)) * (common / divisor)
  prove multiple * common == times * a * b
  multiply_both_sides(a, a / common * common, times * b)
  division_is_unique(multiple, a / common * b, times, 0)
}
