fn thirds(points: u64) -> ExactPoints { quotient(u128.mul_wide(points, 1_000_000), 3) }

test "what six places can't hold is kept as a remainder" {
  third = thirds(250)
  expect third.truncated == 83.333333 and third.remainder == 1 and third.divisor == 3
}

test "printing cuts the digits off, and says so" {
  expect "{thirds(200)}" == "66.666666..."
  expect "{thirds(300)}" == "100"
  expect "{ExactPoints.of(83.25)}" == "83.25"
  expect "{ExactPoints.of(0)}" == "0"
  expect "{quotient(U128 { low: 1 }, 2)}" == "0.000000..."
}

test "equal amounts are ==, however they were reached" (millionths: u32, divisor: u8, scale: u8) {
  if divisor == 0 or scale == 0 { return }
  scaled = quotient(u128.mul_wide(millionths, scale), Int(divisor) * scale)
  expect scaled == quotient(U128 { low: millionths }, divisor)
}

test "the largest amount survives the largest divisor" {
  most = Int.max_value()
  amount = quotient(u128.mul_wide(u64(most), u64(most)), most)
  expect amount == ExactPoints.of(Points.units(most))
}

test "amounts are compared exactly, even with the largest divisors" {
  most = Int.max_value()
  lower = quotient(U128 { low: u64(most - 2) }, most - 1)
  higher = quotient(U128 { low: u64(most - 1) }, most)
  expect higher.is_above(lower) and not lower.is_above(higher)
  expect ExactPoints.of(0.000001).is_above(higher)
  expect not higher.is_above(higher)
}
