// Amounts of points, in fixed point and without any rounding.

part proofs/fractions

import u128 { U128 }
import ./proofs/euclid

pub type Millionths = Decimal(6)

// A score, a mark or a rating, with six decimal places.
pub type Points = Millionths where it >= 0

// How many decimal places a rating keeps. Points have six.
pub type Places = Int where 0 <= it <= 6

// An amount that may not end within six places, such as a third of 250. It's `truncated`, plus
// `remainder / divisor` of a millionth. That fraction is in lowest terms, so `==` compares values.
pub type ExactPoints {
  pub readonly truncated: Points,
  pub readonly remainder: Int,
  pub readonly divisor: Int,
} where 0 <= remainder < divisor
  claim is_in_lowest_terms(@remainder, @divisor)

pub spec fn is_in_lowest_terms(numerator: Int, denominator: Int) -> Bool {
  opaque

  every factor: Int {
    factor <= 1 or numerator % factor != 0 or denominator % factor != 0
  }
}

ExactPoints is Equal

// Prints "83.25", or "83.333333..." if more digits follow. The last digit is never rounded up, so a
// rating that just fails can't look as if it passed.
pub ExactPoints is Shown {
  fn text(self) -> Text {
    claim if @remainder == 0 {
      result == in_full(@truncated, 0)
    } else {
      result == fixed_point_text(@truncated.units, 6) + "..."
    }

    claim never panics

    if @remainder == 0 { format(@truncated, 0) } else { "{@truncated}..." }
  }
}

// The fewest places, from `least` up, that leave out no digit but a zero.
pub spec fn places_needed(points: Points, least: Int) -> Int {
  decreases 6 - least

  if least >= 6 or points.units % pow10(6 - least) == 0 { return least }
  places_needed(points, least + 1)
}

// The points in decimal, with `least` places, or more if it takes more to be exact.
pub spec fn in_full(points: Points, least: Int) -> [u8] {
  places = places_needed(points, least)
  fixed_point_text(points.units / pow10(6 - places), places)
}

// Prints the points with at least `least` places. It only ever drops zeros.
pub fn format(points: Points, least: Places) -> Text {
  claim result == in_full(points, least)

  whole = points.units / 1_000_000
  var fraction = points.units % 1_000_000, places = 6
  while places > least and fraction % 10 == 0 {
    // Only zeros have been dropped.
    invariant least <= places <= 6 and fraction * pow10(6 - places) == points.units % 1_000_000

    fraction /= 10
    places -= 1
  }

  proof places_are_needed(points, least, places, fraction)
  prove points.units / pow10(6 - places) / pow10(places) == whole
  prove points.units / pow10(6 - places) % pow10(places) == fraction
  if places == 0 { "{whole}" } else { "{whole}.{fraction.zero_pad(places)}" }
}

// The amount in millionths is this number over `divisor`.
pub spec fn ExactPoints.dividend(self) -> Int { @truncated.units * @divisor + @remainder }

// Whether the amount is exactly `dividend / divisor` millionths.
pub spec fn ExactPoints.is_quotient(self, dividend: Int, divisor: Int) -> Bool {
  @dividend() * divisor == dividend * @divisor
}

pub fn ExactPoints.of(points: Points) -> ExactPoints {
  claim result.truncated == points and result.remainder == 0 and result.divisor == 1

  ExactPoints { truncated: points, remainder: 0, divisor: 1 }
}

// Amounts of the same value are `==`, even if they come from different exams.
pub proof fn equal_values_are_equal(a: ExactPoints, b: ExactPoints) {
  require a.is_quotient(b.dividend(), b.divisor)
  claim a == b

  prove a.truncated == b.truncated

  lowest_terms_divide(a.remainder, a.divisor, b.remainder, b.divisor)
  lowest_terms_divide(b.remainder, b.divisor, a.remainder, a.divisor)
}

// Compares the exact values, however small the difference.
internal fn ExactPoints.is_above(self, other: ExactPoints) -> Bool {
  claim result == (@dividend() * other.divisor > other.dividend() * @divisor)

  if @truncated != other.truncated { return @truncated > other.truncated }
  i128(@remainder) * other.divisor > i128(other.remainder) * @divisor
}

// The sum mustn't be more than the largest Points.
internal fn ExactPoints.plus(self, points: Points) -> ExactPoints {
  proved require @truncated.units + points.units <= Int.max_value()

  ExactPoints { ..self, truncated: @truncated + points }
}

// Returns how far the amount is below `limit`, or 0 if it isn't below it.
internal fn ExactPoints.distance_below(self, limit: Points) -> ExactPoints {
  claim result.is_quotient(max(limit.units * @divisor - @dividend(), 0), @divisor)

  if @truncated >= limit { return ExactPoints.of(0) }
  if @remainder == 0 { return ExactPoints.of(limit - @truncated) }
  ExactPoints {
    truncated: limit - @truncated - 0.000001,
    remainder: @divisor - @remainder,
    divisor: @divisor,
  }
}

// Returns `millionths / divisor`, which mustn't be more than the largest Points.
pub fn quotient(millionths: U128, divisor: Int) -> ExactPoints {
  proved require divisor >= 1 and millionths.value() <= Int.max_value() * divisor
  claim result.is_quotient(millionths.value(), divisor)

  (whole, rest) = millionths.divmod(U128 { low: u64(divisor) }) else never
  remainder = Int(rest.low)
  shared = remainder.gcd(divisor)
  prove remainder / shared * shared == remainder and divisor / shared * shared == divisor
  prove remainder / shared * divisor == remainder * (divisor / shared)
  proof reduced_is_in_lowest_terms(remainder, divisor)
  ExactPoints {
    truncated: Points.units(Int(whole.low)),
    remainder: remainder / shared,
    divisor: divisor / shared,
  }
}
