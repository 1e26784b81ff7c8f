// The rounding rule. Nothing else in the package rounds.

import ./exact { ExactPoints, Places, Points }

pub data Rounding { places: Places, mode: Round }

// The distance between one rounded rating and the next, in millionths.
pub fn Rounding.step(self) -> Int {
  claim result == pow10(6 - @places)

  [1_000_000, 100_000, 10_000, 1_000, 100, 10, 1][@places]
}

// Prints a rating with this rule's number of places, as in "88.30". It never rounds, so a number
// that has more places than that keeps them.
pub fn Rounding.format(self, rating: Points) -> Text {
  claim result == exact.in_full(rating, @places)
  claim never panics

  exact.format(rating, @places)
}

// Whether `rounded` is what this rule makes of `dividend / divisor` millionths, which isn't
// negative. Only one value fits.
pub spec fn Rounding.gives(self, rounded: Points, dividend: Int, divisor: Int) -> Bool {
  // These two are in millionths times `divisor`, which makes them whole numbers.
  gain = rounded.units * divisor - dividend
  step = @step() * divisor

  rounded.units % @step() == 0 and match @mode {
    :up | :ceiling => 0 <= gain < step
    :down | :floor => -step < gain <= 0
    :half_up => -step < 2 * gain <= step
    :half_down => -step <= 2 * gain < step
    :half_even =>
      -step < 2 * gain < step or (-step <= 2 * gain <= step and rounded.units / @step() % 2 == 0)
  }
}

// Rounds an amount that's no more than `limit`. The limit needs no rounding itself, so the result
// can't pass it, or overflow.
pub fn round(amount: ExactPoints, rule: Rounding, limit: Points) -> Points {
  proved require limit.units % rule.step() == 0
  proved require amount.dividend() <= limit.units * amount.divisor
  claim rule.gives(result, amount.dividend(), amount.divisor)
  claim result <= limit

  dividend = i128(amount.truncated.units) * amount.divisor + amount.remainder
  steps = dividend.div_round(i128(rule.step()) * amount.divisor, rule.mode) else never
  Points.units(Int(steps * rule.step()))
}
