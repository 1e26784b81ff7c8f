// Amounts of points, in fixed point and without any rounding.

import u128 { U128 }

pub type Millionths = Decimal(6)

// A score, a mark or a rating, with six decimal places.
pub type Points = Millionths where it >= 0

// An amount that may not end within six places, such as a third of 250. It's `truncated`, plus
// `remainder / divisor` of a millionth. That fraction is in lowest terms, so `==` compares values.
pub type ExactPoints {
  pub readonly truncated: Points,
  pub readonly remainder: Int,
  pub readonly divisor: Int,
} where 0 <= remainder < divisor

ExactPoints is Equal

// Prints "83.25", or "83.333333..." if more digits follow. The last digit is never rounded up, so a
// rating that just fails can't look as if it passed.
pub ExactPoints is Shown {
  fn text(self) -> Text {
    digits = "{@truncated}"
    if @remainder == 0 { digits.without_trailing_zeros() } else { "{digits}..." }
  }
}

// The amount in millionths is this number over `divisor`.
pub spec fn ExactPoints.dividend(self) -> Int { @truncated.units * @divisor + @remainder }

// Whether the amount is exactly `dividend / divisor` millionths.
pub spec fn ExactPoints.is_quotient(self, dividend: Int, divisor: Int) -> Bool {
  @dividend() * divisor == dividend * @divisor
}

pub fn ExactPoints.of(points: Points) -> ExactPoints {
  claim result.truncated == points and result.remainder == 0 and result.divisor == 1

  ExactPoints { truncated: points, remainder: 0, divisor: 1 }
}

// The sum mustn't be more than the largest Points.
internal fn ExactPoints.plus(self, points: Points) -> ExactPoints {
  proved require @truncated.units + points.units <= Int.max_value()

  ExactPoints { ..self, truncated: @truncated + points }
}

// Returns how far the amount is below `limit`, or 0 if it isn't below it.
internal fn ExactPoints.distance_below(self, limit: Points) -> ExactPoints {
  claim result.is_quotient(max(limit.units * @divisor - @dividend(), 0), @divisor)

  if @truncated >= limit { return ExactPoints.of(0) }
  if @remainder == 0 { return ExactPoints.of(limit - @truncated) }
  ExactPoints {
    truncated: limit - @truncated - 0.000001,
    remainder: @divisor - @remainder,
    divisor: @divisor,
  }
}

// Returns `millionths / divisor`, which mustn't be more than the largest Points.
pub fn quotient(millionths: U128, divisor: Int) -> ExactPoints {
  proved require divisor >= 1 and millionths.value() <= Int.max_value() * divisor
  claim result.is_quotient(millionths.value(), divisor)

  (whole, rest) = millionths.divmod(U128 { low: u64(divisor) }) else never
  remainder = Int(rest.low)
  common = remainder.gcd(divisor)
  prove remainder / common * common == remainder and divisor / common * common == divisor
  prove remainder / common * divisor == remainder * (divisor / common)
  ExactPoints {
    truncated: Points.units(Int(whole.low)),
    remainder: remainder / common,
    divisor: divisor / common,
  }
}
