// One part of an exam: its score, its weight and what it's marked out of.

import ./divisors
import ./exact { Points }

// A part's share of the rating, from 0 to 1. A third is `Weight(1, 3)`, and 30% `Weight(30, 100)`.
pub data Weight { numerator: Int, denominator: Int } where is_share(numerator, denominator)

// What a part is marked out of. `Total.of` returns none for a number that's out of range.
pub type Total = Int where 1 <= it <= 1_000_000

// This isn't a `Total?`, or the none from `Total.of(0)` would pass for a part that states no total.
pub type Marking =
  // A score counts as it is.
  | in_points
  // A score counts as its percentage of the total.
  | out_of(Total)

pub const full_marks = 100

pub data Part {
  score: Points,
  weight: Weight,
  // The highest score that's accepted, in the part's own marks. It doesn't scale the score. A total
  // is a limit as well, and a part that states neither has the ceiling as its limit.
  maximum: Points? = none,
  marked: Marking = :in_points,
}

internal fn Part.highest_score(self, ceiling: Points) -> Points {
  :out_of(total) = @marked else return @maximum else ceiling
  all_marks = Points.units(total * 1_000_000)
  min(@maximum else all_marks, all_marks)
}

internal fn Part.is_above_maximum(self, ceiling: Points) -> Bool {
  @score > @highest_score(ceiling)
}

// What one mark adds to the rating, as a numerator and a denominator. With a total it's in lowest
// terms, so that totals get as few exams refused as they can.
internal fn Part.mark_worth(self) -> (i128, i128) {
  claim result.0 >= 0 and result.1 >= 1
  claim every common: Int {
    if common >= 1 { @suits(common) == (common % result.1 == 0) }
  }

  claim every common: Int {
    if common >= 1 and @suits(common) { @mark_over(common) == result.0 * (common / result.1) }
  }

  :out_of(total) = @marked else return (@weight.numerator, @weight.denominator)
  divisors.reduce(i128(@weight.numerator) * full_marks, i128(@weight.denominator) * total)
}

fn is_share(numerator: Int, denominator: Int) -> Bool {
  // Every claim about a Weight covers just the fractions that this lets in.
  claim result == (denominator > 0 and numerator >= 0 and numerator <= denominator)

  denominator >= 1 and 0 <= numerator <= denominator
}

// For a weight that's written in the source. Use `of` for one that comes from input.
pub fn Weight.new(numerator: Int, denominator: Int) -> Weight {
  require is_share(numerator, denominator)
  claim result.numerator == numerator and result.denominator == denominator

  Weight { numerator, denominator }
}

// Returns none unless the fraction is from 0 to 1, with a positive denominator.
pub fn Weight.of(numerator: Int, denominator: Int) -> Weight? {
  claim (result is none) == (denominator <= 0 or numerator < 0 or numerator > denominator)
  claim if result is some(weight) {
    weight.numerator == numerator and weight.denominator == denominator
  }

  if is_share(numerator, denominator) { Weight { numerator, denominator } } else { none }
}

// The weight, as a numerator over a multiple of its own denominator, which may be `whole` too. The
// parameter keeps its name because a caller may pass it by label.
pub spec fn Weight.over(self, common: Int) -> Int { @numerator * (common / @denominator) }

// A score counts as its percentage of this, which for a part with no total is the score itself.
pub spec fn Part.out_of(self) -> Int {
  if @marked is :out_of(total) { total } else { 100 }
}

// Whether the score counts as at least `lowest / scale` millionths, and at most `highest / scale`.
pub spec fn Part.counts_between(self, lowest: Int, highest: Int, scale: Int) -> Bool {
  lowest * @out_of() <= 100 * @score.units * scale <= highest * @out_of()
}

// What one mark adds to the rating, as a numerator over a denominator that suits the part.
pub spec fn Part.mark_over(self, common: Int) -> Int {
  match @marked {
    :in_points => @weight.over(common)
    :out_of(total) => 100 * @weight.numerator * common / (total * @weight.denominator)
  }
}

// Whether the division in `mark_over` leaves nothing over.
pub spec fn Part.suits(self, common: Int) -> Bool {
  match @marked {
    :in_points => common % @weight.denominator == 0
    :out_of(total) => 100 * @weight.numerator * common % (total * @weight.denominator) == 0
  }
}
