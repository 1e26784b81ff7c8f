// Compares `rate` with the rules in SPEC.md and README.md, worked in schoolbook fractions of any
// size.

import big { Integer }
import ratings { ExactPoints, Part, Points, PreferenceLimit, Rounding, Rules, Total, Weight }

// A number of points. The denominator is positive, and nothing is ever reduced.
data Fraction { numerator: Integer, denominator: Integer }

fn fraction(numerator: Int, denominator: Int) -> Fraction {
  Fraction { numerator: Integer.from_int(numerator), denominator: Integer.from_int(denominator) }
}

fn of_points(points: Points) -> Fraction { fraction(points.units, 1_000_000) }

fn Fraction.plus(self, other: Fraction) -> Fraction {
  Fraction {
    numerator: @numerator.mul(other.denominator).add(other.numerator.mul(@denominator)),
    denominator: @denominator.mul(other.denominator),
  }
}

fn Fraction.times(self, other: Fraction) -> Fraction {
  Fraction {
    numerator: @numerator.mul(other.numerator),
    denominator: @denominator.mul(other.denominator),
  }
}

fn Fraction.minus(self, other: Fraction) -> Fraction { @plus(other.times(fraction(-1, 1))) }
fn Fraction.is_below(self, other: Fraction) -> Bool { @minus(other).numerator.negative }

fn Fraction.rounded(self, rule: Rounding) -> Fraction {
  unit = Integer.from_int(10).pow(rule.places)
  steps = @numerator.mul(unit).div_rounded(@denominator, rule.mode) else panic("it's positive")
  Fraction { numerator: steps, denominator: unit }
}

// Whether the amount has this value, and is in lowest terms.
fn Fraction.matches(self, amount: ExactPoints) -> Bool {
  rest = fraction(amount.remainder, amount.divisor).times(fraction(1, 1_000_000))
  @minus(of_points(amount.truncated).plus(rest)).numerator.is_zero()
    and amount.remainder.gcd(amount.divisor) == 1
}

// What one of the part's marks counts as.
fn scale(part: Part) -> Fraction {
  if part.marked is :out_of(total) { fraction(100, total) } else { fraction(1, 1) }
}

fn weighted_sum(parts: [Part]) -> Fraction {
  var sum = fraction(0, 1)
  for part in parts {
    weight = fraction(part.weight.numerator, part.weight.denominator)
    sum = sum.plus(of_points(part.score).times(scale(part)).times(weight))
  }

  sum
}

fn expect_rating(parts: [Part], preference: Points, rules: Rules) {
  unaugmented = weighted_sum(parts)
  passed = not unaugmented.is_below(of_points(rules.passing_mark))
  var total = unaugmented
  if passed { total = total.plus(of_points(preference)) }
  if of_points(rules.ceiling).is_below(total) { total = of_points(rules.ceiling) }
  applied = if unaugmented.is_below(total) { total.minus(unaugmented) } else { fraction(0, 1) }

  rating = ratings.rate(parts, preference, rules)
  expect unaugmented.matches(rating.unaugmented)
  expect rating.passed == passed
  expect applied.matches(rating.points_applied)
  expect total.rounded(rules.rounding).matches(ExactPoints.of(rating.augmented))
  expect ratings.rate(parts.reversed(), preference, rules) == rating
}

fn full_marks(part: Part) -> Points? {
  if part.marked is :out_of(total) { Points.units(total * 1_000_000) } else { none }
}

fn maximum_of(part: Part, rules: Rules) -> Points {
  [part.maximum, full_marks(part)].filter_map(limit => limit).min() else rules.ceiling
}

fn is_over(part: Part, rules: Rules) -> Bool {
  of_points(maximum_of(part, rules)).is_below(of_points(part.score))
}

// Only the weight of a part that states no total is taken as it's written.
fn are_too_varied(parts: [Part]) -> Bool {
  var common = Integer.from_int(1)
  for part in parts {
    worth = fraction(part.weight.numerator, part.weight.denominator).times(scale(part))
    numerator = if part.marked is :in_points { common } else { common.mul(worth.numerator) }
    shared = numerator.magnitude.gcd(worth.denominator.magnitude).to_integer()
    common = common.mul(worth.denominator).div_rounded(shared, :down) else panic("it's positive")
  }

  common.to_int() is none
}

fn most_points(rules: Rules) -> Points {
  if rules.preference_limit is :at_most(limit) { min(limit, rules.ceiling) } else { rules.ceiling }
}

// Rules, scores and points that are refused are then put right, so that they test the arithmetic
// too.
fn expect_model(parts: [Part], preference: Points, drawn: Rules) {
  if are_too_varied(parts) {
    expect ratings.rate(parts, preference, drawn) fails :totals_too_varied
    return
  }

  var rules = drawn
  if of_points(rules.ceiling).is_below(of_points(rules.passing_mark)) {
    expect ratings.rate(parts, preference, rules) fails :mark_above_ceiling
    rules.passing_mark = rules.ceiling
  }

  if rules.ceiling < 100 and parts.any(part => full_marks(part) is not none) {
    expect ratings.rate(parts, preference, rules) fails :ceiling_below_full_marks
    rules.ceiling = 100
  }

  highest = weighted_sum(parts.map(part => Part { ..part, score: maximum_of(part, rules) }))
  if highest.is_below(of_points(rules.passing_mark)) {
    expect ratings.rate(parts, preference, rules) fails :mark_out_of_reach

    // The last mark that's within reach, and the first that isn't.
    millionths = highest.rounded(Rounding { places: 6, mode: :down }).numerator
    rules.passing_mark = Points.units(millionths.to_int() else panic("it's below the mark"))
    just_above = Rules { ..rules, passing_mark: rules.passing_mark + 0.000001 }
    expect ratings.rate(parts.reversed(), preference, just_above) fails :mark_out_of_reach
  }

  if parts.any(part => is_over(part, rules)) {
    expect ratings.rate(parts, preference, rules) fails :score_above_maximum
    expect ratings.rate(parts.reversed(), preference, rules) fails :score_above_maximum
  }

  allowed = parts.map(part => if is_over(part, rules) {
    score = min(part.score, full_marks(part) else part.score)
    Part { ..part, score, maximum: score }
  } else {
    part
  })

  if preference > most_points(rules) {
    expect ratings.rate(allowed, preference, rules) fails :preference_above_limit
  }

  expect_rating(allowed, min(preference, most_points(rules)), rules)
}

// Gives each score its share of the whole, in lowest terms so that the denominators differ.
fn exam(rows: [(Points, Int, Points?)]) -> List<Part> {
  whole = rows.sum(((_, share, _)) => share)
  rows.map(((score, share, maximum)) => {
    common = share.gcd(whole)
    Part { score, weight: Weight(share / common, whole / common), maximum }
  })
}

type Quarters = Int where 0 <= it <= 24
type SmallShare = Int where 1 <= it <= 5

fn quarters(count: Quarters) -> Points { Points.units(count * 250_000) }

// With so few values, a rating often lands on the mark, the ceiling or a tie, a score on its
// maximum, and the preference points on their limit.
test "small exams match the model" (
  first: (Quarters, SmallShare, Quarters?),
  others: List<(Quarters, SmallShare, Quarters?)>,
  preference: Quarters,
  limit: Quarters?,
  mark: Quarters,
  rounding: Rounding,
) {
  parts = exam(([first] + others).map(((score, share, maximum)) => {
    (quarters(score), Int(share), maximum.map(count => quarters(count)))
  }))

  preference_limit: PreferenceLimit = if limit is some(count) {
    :at_most(quarters(count))
  } else {
    :ceiling
  }

  rules = Rules { passing_mark: quarters(mark), ceiling: 5, rounding, preference_limit }
  expect_model(parts, quarters(preference), rules)
}

// Three of these add up to nearly the largest denominator.
type LargeShare = Int where 1 <= it <= 3_074_457_345_618_258_602

test "huge scores and denominators match the model" (
  drawn: [(Points, LargeShare, Points?); 3],
  preference: Points,
  rules: Rules,
) {
  parts = exam(drawn.map(((score, share, maximum)) => (score, Int(share), maximum)))
  ceiling =
    Points.units(rules.ceiling.units - rules.ceiling.units % 10.pow(6 - rules.rounding.places))
  if ceiling != rules.ceiling {
    expect ratings.rate(parts, preference, rules) fails :ceiling_needs_rounding
  }

  expect_model(parts, preference, Rules { ..rules, ceiling })
}

type SmallTotal = Int where 1 <= it <= 6

// A score is often just on or over its total, and the ceiling on either side of 100.
test "small exams with totals match the model" (
  first: (Quarters, SmallShare, Quarters?, SmallTotal),
  others: List<(Quarters, SmallShare, Quarters?, SmallTotal?)>,
  preference: Quarters,
  mark: Quarters,
  rounding: Rounding,
) {
  rows = [(first.0, first.1, first.2, SmallTotal.of(first.3))] + others
  var parts = exam(rows.map(((score, share, maximum, _)) => {
    (quarters(score), Int(share), maximum.map(count => quarters(count)))
  }))

  for at, row in rows {
    if row.3 is some(total) { parts[at].marked = :out_of(total) }
  }

  rules = Rules {
    passing_mark: Points.units(mark * 5_000_000),
    ceiling: each(99, 100, 110),
    rounding,
  }

  expect_model(parts, quarters(preference), rules)
}

type Bits = Int where 0 <= it <= 62

// The shares are of every size, so that the denominators fall on both sides of 2^63.
test "huge totals and denominators match the model" (
  drawn: [(Points, LargeShare, Total?); 3],
  dropped: Bits,
  preference: Points,
  mark: Quarters,
  rounding: Rounding,
) {
  var parts = exam(drawn.map(((score, share, _)) => (score, max(share >> dropped, 1), none)))
  for at, (score, _, stated) in drawn {
    total = stated else continue
    parts[at].marked = :out_of(total)
    parts[at].score = Points.units(score.units % (total * 1_100_000))
  }

  rules = Rules { passing_mark: Points.units(mark * 5_000_000), ceiling: 110, rounding }
  expect_model(parts, preference, rules)
}
