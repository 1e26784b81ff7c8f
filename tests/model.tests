// Compares the package with the spec's words, worked in schoolbook fractions of any size.

import big { Integer }
import ratings { ExactPoints, Part, Points, Rounding, Rules, Weight }

// A number of points. The denominator is positive, and nothing is ever reduced.
data Fraction { numerator: Integer, denominator: Integer }

fn fraction(numerator: Int, denominator: Int) -> Fraction {
  Fraction { numerator: Integer.from_int(numerator), denominator: Integer.from_int(denominator) }
}

fn of_points(points: Points) -> Fraction { fraction(points.units, 1_000_000) }

fn Fraction.plus(self, other: Fraction) -> Fraction {
  Fraction {
    numerator: @numerator.mul(other.denominator).add(other.numerator.mul(@denominator)),
    denominator: @denominator.mul(other.denominator),
  }
}

fn Fraction.times(self, other: Fraction) -> Fraction {
  Fraction {
    numerator: @numerator.mul(other.numerator),
    denominator: @denominator.mul(other.denominator),
  }
}

fn Fraction.minus(self, other: Fraction) -> Fraction { @plus(other.times(fraction(-1, 1))) }
fn Fraction.is_below(self, other: Fraction) -> Bool { @minus(other).numerator.negative }

fn Fraction.rounded(self, rule: Rounding) -> Fraction {
  scale = Integer.from_int(10).pow(rule.places)
  steps = @numerator.mul(scale).div_rounded(@denominator, rule.mode) else panic("it's positive")
  Fraction { numerator: steps, denominator: scale }
}

// Whether the amount has this value, and is in lowest terms.
fn Fraction.matches(self, amount: ExactPoints) -> Bool {
  rest = fraction(amount.remainder, amount.divisor).times(fraction(1, 1_000_000))
  @minus(of_points(amount.truncated).plus(rest)).numerator.is_zero()
    and amount.remainder.gcd(amount.divisor) == 1
}

fn expect_rating(parts: [Part], preference: Points, rules: Rules) {
  var unaugmented = fraction(0, 1)
  for part in parts {
    weight = fraction(part.weight.numerator, part.weight.denominator)
    unaugmented = unaugmented.plus(of_points(part.score).times(weight))
  }

  passed = not unaugmented.is_below(of_points(rules.passing_mark))
  var total = unaugmented
  if passed { total = total.plus(of_points(preference)) }
  if of_points(rules.ceiling).is_below(total) { total = of_points(rules.ceiling) }
  applied = if unaugmented.is_below(total) { total.minus(unaugmented) } else { fraction(0, 1) }

  rating = ratings.rate(parts, preference, rules)
  expect unaugmented.matches(rating.unaugmented)
  expect rating.passed == passed
  expect applied.matches(rating.points_applied)
  expect total.rounded(rules.rounding).matches(ExactPoints.of(rating.augmented))
  expect ratings.rate(parts.reversed(), preference, rules) == rating
}

fn is_over(part: Part, rules: Rules) -> Bool {
  of_points(part.maximum else rules.ceiling).is_below(of_points(part.score))
}

// Input that's refused is then put right, so that every draw tests the arithmetic too.
fn expect_model(parts: [Part], preference: Points, drawn: Rules) {
  var rules = drawn
  if of_points(rules.ceiling).is_below(of_points(rules.passing_mark)) {
    expect ratings.rate(parts, preference, rules) fails :mark_above_ceiling
    rules.passing_mark = rules.ceiling
  }

  if parts.any(part => is_over(part, rules)) {
    expect ratings.rate(parts, preference, rules) fails :score_above_maximum
    expect ratings.rate(parts.reversed(), preference, rules) fails :score_above_maximum
  }

  allowed = parts.map(part => if is_over(part, rules) {
    Part { ..part, maximum: part.score }
  } else {
    part
  })

  expect_rating(allowed, preference, rules)
}

// Gives each score its share of the whole, in lowest terms so that the denominators differ.
fn exam(rows: [(Points, Int, Points?)]) -> List<Part> {
  whole = rows.sum(((_, share, _)) => share)
  rows.map(((score, share, maximum)) => {
    common = share.gcd(whole)
    Part { score, weight: Weight(share / common, whole / common), maximum }
  })
}

type Quarters = Int where 0 <= it <= 24
type SmallShare = Int where 1 <= it <= 5

fn quarters(count: Quarters) -> Points { Points.units(count * 250_000) }

// With so few values, a rating often lands on the mark, the ceiling or a tie, and a score on
// its maximum.
test "small exams match the model" (
  first: (Quarters, SmallShare, Quarters?),
  others: List<(Quarters, SmallShare, Quarters?)>,
  preference: Quarters,
  mark: Quarters,
  rounding: Rounding,
) {
  parts = exam(([first] + others).map(((score, share, maximum)) => {
    (quarters(score), Int(share), maximum.map(count => quarters(count)))
  }))

  rules = Rules { passing_mark: quarters(mark), ceiling: 5, rounding }
  expect_model(parts, quarters(preference), rules)
}

// Three of these add up to nearly the largest denominator.
type LargeShare = Int where 1 <= it <= 3_074_457_345_618_258_602

test "huge scores and denominators match the model" (
  drawn: [(Points, LargeShare, Points?); 3],
  preference: Points,
  rules: Rules,
) {
  parts = exam(drawn.map(((score, share, maximum)) => (score, Int(share), maximum)))
  ceiling =
    Points.units(rules.ceiling.units - rules.ceiling.units % 10.pow(6 - rules.rounding.places))
  if ceiling != rules.ceiling {
    expect ratings.rate(parts, preference, rules) fails :ceiling_needs_rounding
  }

  expect_model(parts, preference, Rules { ..rules, ceiling })
}
