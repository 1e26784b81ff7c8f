// Good input is never turned away, and bad input never crashes its reader.

part of proved

// A valid exam is never turned away. Every other claim covers just the values that the types allow,
// so this one starts from plain numbers, and stops being true if a type or a `require` is narrowed.
pub proof fn a_valid_exam_is_rated(
  scores: (Int, Int),
  maximum: Int,
  share: Int,
  whole: Int,
  preference: Int,
  limit: Int?,
  passing_mark: Int,
  ceiling: Int,
  places: Int,
  mode: Round,
) {
  require every millionths in [scores.0, scores.1, maximum, preference, passing_mark, ceiling] {
    0 <= millionths <= Int.max_value()
  }

  require 0 <= share <= whole, 1 <= whole <= Int.max_value()
  require 0 <= places <= 6, ceiling % pow10(6 - places) == 0, passing_mark <= ceiling
  require scores.0 <= ceiling, scores.1 <= maximum
  require passing_mark * whole <= ceiling * share + maximum * (whole - share)
  require preference <= ceiling, if limit is some(most) { preference <= most <= Int.max_value() }

  spec parts = [
    Part { score: Points.units(scores.0), weight: Weight(share, whole) },
    Part {
      score: Points.units(scores.1),
      weight: Weight(whole - share, whole),
      maximum: Points.units(maximum),
    },
  ]

  spec rules = Rules {
    passing_mark: Points.units(passing_mark),
    ceiling: Points.units(ceiling),
    rounding: Rounding { places, mode },
    preference_limit: if limit is some(most) { :at_most(Points.units(most)) } else { :ceiling },
  }

  claim rate(parts, Points.units(preference), rules) returns _

  prove denominators.is_weights_denominator(parts, whole)
  denominators.without_totals_denominators_agree(parts)
}

// The same goes for parts that state totals, at least while those and the weights' denominator have
// a product that fits in an Int, as any three totals do with thirds.
pub proof fn a_valid_exam_with_totals_is_rated(
  scores: [Int; 3],
  totals: [Int; 3],
  shares: [Int; 3],
  preference: Points,
  rules: Rules,
) {
  spec whole = shares[0] + shares[1] + shares[2]

  require every at in 0..3 {
    1 <= totals[at] <= 1_000_000 and 0 <= scores[at] <= totals[at] * 1_000_000 and shares[at] >= 0
  }

  require 1 <= whole <= Int.max_value(),
    whole * totals[0] * totals[1] * totals[2] <= Int.max_value()
  require rules.ceiling.units % rules.rounding.step() == 0
  require rules.passing_mark <= 100 <= rules.ceiling
  require ratings.is_within_limit(preference, rules)

  spec parts = [
    Part {
      score: Points.units(scores[0]),
      weight: Weight(shares[0], whole),
      marked: :out_of(totals[0]),
    },
    Part {
      score: Points.units(scores[1]),
      weight: Weight(shares[1], whole),
      marked: :out_of(totals[1]),
    },
    Part {
      score: Points.units(scores[2]),
      weight: Weight(shares[2], whole),
      marked: :out_of(totals[2]),
    },
  ]

  claim rate(parts, preference, rules) returns _

  // The product is a multiple of each part's total times its weight's denominator.
  spec product = whole * totals[0] * totals[1] * totals[2]
  prove denominators.is_weights_denominator(parts, whole)
  prove denominators.is_marks_denominator(parts, product)
  if denominators.marks_denominator(parts) is some(common) {
    full_marks_are_highest(parts, common, rules.ceiling)
  }
}

// An exam is only refused as one that nobody could pass if all scores that it accepts fall short.
pub proof fn a_passable_exam_is_in_reach(
  parts: [Part],
  other: [Part],
  preference: Points,
  rules: Rules,
) {
  require papers.differ_only_in_scores(parts, other),
    ratings.are_within_maximums(other, rules.ceiling)
  claim if rate(parts, preference, rules) fails :mark_out_of_reach {
    denominators.marks_denominator(parts) is some(common)
      and sums.score_sum(other, common) < rules.passing_mark.units * common
  }

  if denominators.marks_denominator(parts) is some(common) {
    papers.highest_ignores_scores(parts, other, common, rules.ceiling)
    score_sum_is_within_highest(other, common, rules.ceiling)
  }
}

// A total that's out of range is turned away, and any other is kept as it is.
pub proof fn just_valid_totals_are_taken(number: Int) {
  claim if 1 <= number <= 1_000_000 { Total.of(number) == number } else { Total.of(number) is none }
}

// Bad input is refused, and never crashes its reader or printer. A function's own claims cover just
// the calls that pass its `require`s, so this stops being true if one of these is given any.
pub proof fn any_input_is_answered(
  text: Str,
  numerator: Int,
  denominator: Int,
  points: Points,
  rule: Rounding,
) {
  claim ratings.read_points(text) returns _
  claim Weight.of(numerator, denominator) returns _
  claim rule.format(points) returns _
}
