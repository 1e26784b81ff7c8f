// The number theory behind the least common denominator.

part of parts

proof fn product_is_multiple(factor: Int, n: Int) {
  require factor >= 0, n >= 1
  claim factor * n % n == 0

  division_is_unique(factor * n, n, factor, 0)
}

proof fn cancel_factor(a: Int, b: Int, factor: Int) {
  require factor >= 1, a * factor == b * factor
  claim a == b
}

proof fn multiple_of_multiple(large: Int, middle: Int, small: Int) {
  require large >= 1, middle >= 1, small >= 1, large % middle == 0, middle % small == 0
  claim large % small == 0

  prove large == large / middle * (middle / small) * small

  product_is_multiple(large / middle * (middle / small), small)
}

proof fn lcm_is_common_multiple(a: Int, b: Int, common: Int) {
  require a >= 1, b >= 1, common >= 1, a % common == 0, b % common == 0
  claim a / common * b >= 1 and a / common * b % a == 0 and a / common * b % b == 0

  prove a / common * b == b / common * a

  product_is_multiple(a / common, b)
  product_is_multiple(b / common, a)
}

// Euclid's algorithm. It returns a common divisor of `a` and `b`, and the x and y that write it as
// `x * a + y * b`.
spec fn bezout(a: Int, b: Int) -> (Int, Int, Int) {
  require a >= 1, b >= 0
  decreases b
  claim 1 <= result.0 <= a and a % result.0 == 0 and b % result.0 == 0
  claim result.0 == result.1 * a + result.2 * b

  if b == 0 { return (a, 1, 0) }
  (divisor, x, y) = bezout(b, a % b)
  prove a == (a / b * (b / divisor) + a % b / divisor) * divisor
  proof product_is_multiple(a / b * (b / divisor) + a % b / divisor, divisor)
  (divisor, y, x - a / b * y)
}

proof fn lcm_divides_common_multiple(a: Int, b: Int, multiple: Int) {
  require 1 <= a <= Int.max_value(), 1 <= b <= Int.max_value()
  require multiple >= 1, multiple % a == 0, multiple % b == 0
  claim multiple % (a / a.gcd(b) * b) == 0 and a / a.gcd(b) * b <= multiple

  spec (divisor, x, y) = bezout(a, b)
  spec common = a.gcd(b)
  prove common % divisor == 0
  spec times = (x * (multiple / b) + y * (multiple / a)) * (common / divisor)
  prove multiple * divisor == (x * (multiple / b) + y * (multiple / a)) * a * b
  prove multiple * common == times * a * b
  multiply_both_sides(a, a / common * common, times * b)
  cancel_factor(multiple, times * (a / common * b), common)
  division_is_unique(multiple, a / common * b, times, 0)
}
