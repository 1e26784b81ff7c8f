// Exam parts, and the exact sum of their weighted scores.

part proofs/marks

import u128
import ./divisors
import ./exact { ExactPoints, Points }

// A part's share of the rating, from 0 to 1. A third is `Weight(1, 3)`, and 30% `Weight(30, 100)`.
pub data Weight { numerator: Int, denominator: Int } where is_share(numerator, denominator)

// What a part is marked out of. `Total.of` returns none for a number that's out of range.
pub type Total = Int where 1 <= it <= 1_000_000

// This isn't a `Total?`, or the none from `Total.of(0)` would pass for a part that states no total.
pub type Marking =
  // A score counts as it is.
  | in_points
  // A score counts as its percentage of the total.
  | out_of(Total)

pub const full_marks = 100

pub data Part {
  score: Points,
  weight: Weight,
  // The highest score that's accepted, in the part's own marks. It doesn't scale the score. A total
  // is a limit as well, and a part that states neither has the ceiling as its limit.
  maximum: Points? = none,
  marked: Marking = :in_points,
}

internal fn Part.highest_score(self, ceiling: Points) -> Points {
  :out_of(total) = @marked else return @maximum else ceiling
  all_marks = Points.units(total * 1_000_000)
  min(@maximum else all_marks, all_marks)
}

internal fn Part.is_above_maximum(self, ceiling: Points) -> Bool {
  @score > @highest_score(ceiling)
}

// What one mark adds to the rating, as a numerator and a denominator. With a total it's in lowest
// terms, so that totals get as few exams refused as they can.
fn Part.mark_worth(self) -> (i128, i128) {
  claim result.0 >= 0 and result.1 >= 1
  claim every common: Int {
    if common >= 1 { @suits(common) == (common % result.1 == 0) }
  }

  claim every common: Int {
    if common >= 1 and @suits(common) { @mark_over(common) == result.0 * (common / result.1) }
  }

  :out_of(total) = @marked else return (@weight.numerator, @weight.denominator)
  divisors.reduce(i128(@weight.numerator) * full_marks, i128(@weight.denominator) * total)
}

fn is_share(numerator: Int, denominator: Int) -> Bool {
  // Every claim about a Weight covers just the fractions that this lets in.
  claim result == (denominator > 0 and numerator >= 0 and numerator <= denominator)

  denominator >= 1 and 0 <= numerator <= denominator
}

// For a weight that's written in the source. Use `of` for one that comes from input.
pub fn Weight.new(numerator: Int, denominator: Int) -> Weight {
  require is_share(numerator, denominator)
  claim result.numerator == numerator and result.denominator == denominator

  Weight { numerator, denominator }
}

// Returns none unless the fraction is from 0 to 1, with a positive denominator.
pub fn Weight.of(numerator: Int, denominator: Int) -> Weight? {
  claim (result is none) == (denominator <= 0 or numerator < 0 or numerator > denominator)
  claim if result is some(weight) {
    weight.numerator == numerator and weight.denominator == denominator
  }

  if is_share(numerator, denominator) { Weight { numerator, denominator } } else { none }
}

// The weight, as a numerator over a multiple of its own denominator.
pub spec fn Weight.over(self, common: Int) -> Int { @numerator * (common / @denominator) }

// The sum of the weights, as a numerator over a common denominator.
pub spec fn total_weight(parts: [Part], common: Int) -> Int {
  parts.sum(part => part.weight.over(common))
}

// A score counts as its percentage of this, which for a part with no total is the score itself.
pub spec fn Part.out_of(self) -> Int {
  if @marked is :out_of(total) { total } else { 100 }
}

// What one mark adds to the rating, as a numerator over a denominator that suits the part.
pub spec fn Part.mark_over(self, common: Int) -> Int {
  match @marked {
    :in_points => @weight.over(common)
    :out_of(total) => 100 * @weight.numerator * common / (total * @weight.denominator)
  }
}

// Whether the division in `mark_over` leaves nothing over.
pub spec fn Part.suits(self, common: Int) -> Bool {
  match @marked {
    :in_points => common % @weight.denominator == 0
    :out_of(total) => 100 * @weight.numerator * common % (total * @weight.denominator) == 0
  }
}

pub spec fn suits_all(parts: [Part], common: Int) -> Bool {
  opaque

  common >= 1 and every part in parts { part.suits(common) }
}

// The sum of what each score counts as times its weight, in millionths, as a numerator over a
// denominator that suits all of the parts.
pub spec fn total_score(parts: [Part], common: Int) -> Int {
  parts.sum(part => part.score.units * part.mark_over(common))
}

// What `total_score` would be with every score at its part's maximum.
pub spec fn highest_total(parts: [Part], common: Int, ceiling: Points) -> Int {
  parts.sum(part => part.highest_score(ceiling).units * part.mark_over(common))
}

// Returns the sum of the weights as a numerator over `whole`, or none if it's above 1. To save a
// pass over the parts, it also returns whether any states a total.
pub fn add_weights(parts: [Part], whole: Int) -> (Int, Bool)? {
  proved require whole >= 1
  claim if total_weight(parts, whole) > whole {
    result is none
  } else {
    result is some((sum, has_total))
      and sum == total_weight(parts, whole)
      and has_total == any part in parts { part.marked is :out_of(_) }
  }

  var sum = 0, has_total = false
  for at, part in parts {
    invariant 0 <= sum <= whole and sum == total_weight(parts[..at], whole)
    invariant has_total == any earlier in parts[..at] { earlier.marked is :out_of(_) }

    share = part.weight.numerator * (whole / part.weight.denominator)
    if share > whole - sum { return none }
    sum += share
    if part.marked is :out_of(_) { has_total = true }
  }

  (sum, has_total)
}

// Whether a candidate with every score at its part's maximum would meet the mark.
pub fn can_reach(parts: [Part], common: Int, mark: Points, ceiling: Points) -> Bool {
  proved require suits_all(parts, common)
  claim result == (highest_total(parts, common, ceiling) >= mark.units * common)

  var needed = i128(mark.units) * common
  for at, part in parts {
    invariant needed == mark.units * common - highest_total(parts[..at], common, ceiling)

    proof later_parts_only_add(parts, at, common, ceiling)
    if needed <= 0 { return true }

    proof highest_fits(part, common, ceiling)
    (numerator, denominator) = part.mark_worth()
    needed -= i128(common / Int(denominator)) * part.highest_score(ceiling).units * numerator
  }

  needed <= 0
}

// Returns the sum of what each score counts as times its weight, or none if a score is above its
// maximum.
pub fn weighted_sum(parts: [Part], common: Int, ceiling: Points) -> ExactPoints? {
  proved require common_denominator(parts) is some(whole) and total_weight(parts, whole) == whole
  proved require suits_all(parts, common)
  claim if any part in parts { part.is_above_maximum(ceiling) } {
    result is none
  } else {
    result is some(sum) and sum.is_quotient(total_score(parts, common), common)
  }

  var sum = u128.zero
  for at, part in parts {
    // The running sum is exact at every step.
    invariant sum.value() == total_score(parts[..at], common)
    invariant sum.value() <= Int.max_value() * common
    invariant every earlier in parts[..at] { not earlier.is_above_maximum(ceiling) }

    if part.is_above_maximum(ceiling) { return none }

    // What a score counts as fits in 63 bits, and so does `common`, so the sum fits in 126.
    proof sum_fits(parts, at, common, ceiling)
    (numerator, denominator) = part.mark_worth()
    added = i128(common / Int(denominator)) * part.score.units * numerator
    sum = sum.checked_add(u128.wrap(added)) else never
  }

  exact.quotient(sum, common)
}

pub spec fn is_common_denominator(parts: [Part], denominator: Int) -> Bool {
  denominator >= 1 and every part in parts { denominator % part.weight.denominator == 0 }
}

// Returns the weights' least common denominator, or none if that doesn't fit in an Int.
pub fn common_denominator(parts: [Part]) -> Int? {
  claim if result is some(least) { is_common_denominator(parts, least) }
  claim every other: Int {
    if is_common_denominator(parts, other) { result is some(least) and least <= other }
  }

  var least = 1
  for part in parts {
    invariant every other: Int {
      if is_common_denominator(parts, other) { other % least == 0 }
    }

    least = try divisors.least_common_multiple(least, part.weight.denominator)
  }

  least
}

// Returns the least denominator that suits all of the parts, or none if that doesn't fit in an Int.
pub fn marks_denominator(parts: [Part]) -> Int? {
  claim if result is some(least) { suits_all(parts, least) }
  claim every other: Int {
    if suits_all(parts, other) { result is some(least) and least <= other }
  }

  var least = 1
  for at, part in parts {
    invariant least >= 1 and suits_all(parts[..at], least)
    invariant every other: Int {
      if suits_all(parts, other) { other % least == 0 }
    }

    (_, denominator) = part.mark_worth()
    least = try divisors.least_common_multiple(least, try Int.of(denominator))
  }

  least
}
