// Facts about common divisors, for the proofs of more than one module.

pub proof fn product_is_multiple(factor: Int, n: Int) {
  require factor >= 0, n >= 1
  claim factor * n % n == 0
}

// Euclid's algorithm. It returns a common divisor of `a` and `b`, and the x and y that write it as
// `x * a + y * b`.
pub spec fn bezout(a: Int, b: Int) -> (Int, Int, Int) {
  require a >= 1, b >= 0
  decreases b
  claim 1 <= result.0 <= a and a % result.0 == 0 and b % result.0 == 0
  claim result.0 == result.1 * a + result.2 * b

  if b == 0 { return (a, 1, 0) }
  (divisor, x, y) = bezout(b, a % b)
  prove a == (a / b * (b / divisor) + a % b / divisor) * divisor
  proof product_is_multiple(a / b * (b / divisor) + a % b / divisor, divisor)
  (divisor, y, x - a / b * y)
}
