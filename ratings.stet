// Combines weighted exam parts in exact fixed point. Preference points are added only when the
// unaugmented rating already passes, and only the final rating is rounded.

pub module

must be proved
must not panic

import decimal
import ./exact
import ./parts as exam
import ./problem
import ./rounding

pub type Millionths = exact.Millionths
pub type Points = exact.Points
pub type ExactPoints = exact.ExactPoints
pub type Weight = exam.Weight
pub type Total = exam.Total
pub type Marking = exam.Marking
pub type Part = exam.Part
pub type Places = exact.Places
pub type Rounding = rounding.Rounding
pub type Problem = problem.Problem

// The most preference points that anyone may have. This isn't a `Points?`, or the none from
// `read_points("10,0")` would pass for rules that state no limit.
pub type PreferenceLimit =
  | ceiling
  // The lower of this and the ceiling applies.
  | at_most(Points)

// What's the same for every candidate who sits an exam.
pub data Rules {
  passing_mark: Points,
  ceiling: Points,
  rounding: Rounding,
  preference_limit: PreferenceLimit = :ceiling,
}

internal fn Rules.most_preference(self) -> Points {
  if @preference_limit is :at_most(limit) { min(limit, @ceiling) } else { @ceiling }
}

pub data Rating {
  // The weighted sum of what the scores count as. It's neither rounded nor held to the ceiling.
  unaugmented: ExactPoints,
  passed: Bool,
  // As many of the preference points as fit under the ceiling, or 0 for a candidate who failed.
  points_applied: ExactPoints,
  // The final rating, with the points applied, held to the ceiling and then rounded.
  augmented: Points,
}

// Rates one candidate. `preference` is what they're entitled to if they pass, which may be 0.
pub fn rate(parts: [Part], preference: Points, rules: Rules) -> Rating fails Problem {
  // These are the only refusals, and the first that applies is the one that's given.
  claim if rules.ceiling.units % rules.rounding.step() != 0 {
    fails :ceiling_needs_rounding
  } else if exam.sum_denominator(parts) fails refusal {
    fails refusal
  } else if rules.passing_mark > rules.ceiling {
    fails :mark_above_ceiling
  } else if rules.ceiling < 100 and any part in parts { part.marked is :out_of(_) } {
    fails :ceiling_below_full_marks
  } else if exam.sum_denominator(parts) returns common
      and exam.highest_total(parts, common, rules.ceiling) < rules.passing_mark.units * common {
    fails :mark_out_of_reach
  } else if not are_within_maximums(parts, rules.ceiling) {
    fails :score_above_maximum
  } else if not is_within_limit(preference, rules) {
    fails :preference_above_limit
  } else {
    succeeds
      and exam.sum_denominator(parts) returns common
      and result.unaugmented.is_quotient(exam.total_score(parts, common), common)
  }

  claim if succeeds { result.follows(preference, rules) }
  claim if succeeds { result.augmented <= rules.ceiling }
  claim never panics
  claim terminates

  // A ceiling such as 99.95, with one place kept, would be passed by rounding up to 100.
  if rules.ceiling.units % rules.rounding.step() != 0 { fail :ceiling_needs_rounding }

  common = exam.sum_denominator(parts)

  // With 700 typed for a mark of 70.0, everyone would fail, with no warning.
  if rules.passing_mark > rules.ceiling { fail :mark_above_ceiling }

  // With a ceiling of 10, a tenth of the marks would be enough to reach it.
  if rules.ceiling < Points(exam.full_marks) and parts.any(part => part.marked is :out_of(_)) {
    fail :ceiling_below_full_marks
  }

  // With totals given as maximums, or a mark on another scale, everyone would fail.
  if not exam.can_reach(parts, common, rules.passing_mark, rules.ceiling) {
    fail :mark_out_of_reach
  }

  unaugmented = exam.weighted_sum(parts, common, rules.ceiling)

  // With 50 typed for 5.0, a candidate who only just passed could come first.
  if preference > rules.most_preference() { fail :preference_above_limit }

  // Points are whole millionths, so the remainder can't change a >= against them.
  passed = unaugmented.truncated >= rules.passing_mark
  earned: Points = if passed { preference } else { 0 }
  (points_applied, total) = if unaugmented.truncated >= rules.ceiling - earned {
    (unaugmented.distance_below(rules.ceiling), ExactPoints.of(rules.ceiling))
  } else {
    (ExactPoints.of(earned), unaugmented.plus(earned))
  }

  augmented = rounding.round(total, rules.rounding, rules.ceiling)

  // These take `follows` apart, without which its proof is slow and easily lost.
  spec divisor = unaugmented.divisor
  spec exact_total =
    min(unaugmented.dividend() + earned.units * divisor, rules.ceiling.units * divisor)
  prove passed == (unaugmented.dividend() >= rules.passing_mark.units * divisor)

  // The points applied are what the total adds to the unaugmented rating.
  prove points_applied.is_quotient(max(exact_total - unaugmented.dividend(), 0), divisor)
  prove if unaugmented.truncated >= rules.ceiling - earned {
    exact_total == rules.ceiling.units * divisor and augmented == rules.ceiling
  } else {
    exact_total == total.dividend() and total.divisor == divisor
  }

  // Either way, the one rounding is of the exact total.
  prove rules.rounding.gives(augmented, exact_total, divisor)

  Rating { unaugmented, passed, points_applied, augmented }
}

pub spec fn are_within_maximums(parts: [Part], ceiling: Points) -> Bool {
  every part in parts {
    is_within_maximum(part.score, part.maximum, part.marked, ceiling)
  }
}

// Whether a score is within both the maximum and the total that its part states, or within the
// ceiling if it states neither.
pub spec fn is_within_maximum(
  score: Points,
  maximum: Points?,
  marked: Marking,
  ceiling: Points,
) -> Bool {
  (if maximum is some(stated) { score <= stated })
    and (if marked is :out_of(total) { score.units <= total * 1_000_000 })
    and if maximum is none and marked is :in_points { score <= ceiling }
}

// Whether preference points are within both the ceiling and any limit that the rules state.
pub spec fn is_within_limit(preference: Points, rules: Rules) -> Bool {
  preference <= rules.ceiling
    and if rules.preference_limit is :at_most(limit) { preference <= limit }
}

// Whether the rest of a rating follows from the unaugmented one, in exact arithmetic.
pub spec fn Rating.follows(self, preference: Points, rules: Rules) -> Bool {
  // Each amount below is in millionths times `divisor`, which makes it a whole number.
  divisor = @unaugmented.divisor
  unaugmented = @unaugmented.dividend()
  total = @total(preference, rules)

  @passed == (unaugmented >= rules.passing_mark.units * divisor)
    and @points_applied.is_quotient(max(total - unaugmented, 0), divisor)
    and rules.rounding.gives(@augmented, total, divisor)
}

// The final rating before it's rounded, in millionths times the unaugmented rating's divisor.
pub spec fn Rating.total(self, preference: Points, rules: Rules) -> Int {
  divisor = @unaugmented.divisor
  earned = if @passed { preference.units * divisor } else { 0 }
  min(@unaugmented.dividend() + earned, rules.ceiling.units * divisor)
}

// Reads a number such as "87.25". Returns none if it isn't a number, is negative or too large, or
// would have to be rounded to fit in six places.
pub fn read_points(text: Str) -> Points? {
  // The whole text goes to std's reader, which never rounds, and its answer comes back unchanged.
  claim if decimal.read(text, 6) is some(millionths) and millionths >= 0 {
    result is some(points) and points.units == millionths
  } else {
    result is none
  }

  // Any Points that's written out with its six places reads back.
  claim every points: Points {
    if text == fixed_point_text(points.units, 6) { result == points }
  }

  claim never panics
  claim terminates

  Points.of(try Millionths.read(text))
}
