// Combines weighted exam parts in exact fixed point. Preference points are added only when the
// unaugmented rating already passes, and only the final rating is rounded.

pub module

part checks

must be proved
must not panic

import decimal
import ./denominators
import ./exact
import ./problem
import ./rounding
import ./scoring
import ./sums

pub type Millionths = exact.Millionths
pub type Points = exact.Points
pub type ExactPoints = exact.ExactPoints
pub type Weight = scoring.Weight
pub type Total = scoring.Total
pub type Marking = scoring.Marking
pub type Part = scoring.Part
pub type Places = exact.Places
pub type Rounding = rounding.Rounding
pub type Problem = problem.Problem

// The most preference points that anyone may have. This isn't a `Points?`, or the none from
// `read_points("10,0")` would pass for rules that state no limit.
pub type PreferenceLimit =
  | ceiling
  // The lower of this and the ceiling applies.
  | at_most(Points)

// What's the same for every candidate who sits an exam.
pub data Rules {
  passing_mark: Points,
  ceiling: Points,
  rounding: Rounding,
  preference_limit: PreferenceLimit = :ceiling,
}

internal fn Rules.most_preference(self) -> Points {
  if @preference_limit is :at_most(limit) { min(limit, @ceiling) } else { @ceiling }
}

pub data Rating {
  // The weighted sum of what the scores count as. It's neither rounded nor held to the ceiling.
  unaugmented: ExactPoints,
  passed: Bool,
  // As many of the preference points as fit under the ceiling, or 0 for a candidate who failed.
  points_applied: ExactPoints,
  // The final rating, with the points applied, held to the ceiling and then rounded.
  augmented: Points,
}

// Rates one candidate. `preference` is what they're entitled to if they pass, which may be 0.
pub fn rate(parts: [Part], preference: Points, rules: Rules) -> Rating fails Problem {
  // These are the only refusals, and the first that applies is the one that's given.
  claim if check_exam(parts, rules) fails refusal {
    fails refusal
  } else if not are_within_maximums(parts, rules.ceiling) {
    fails :score_above_maximum
  } else if not is_within_limit(preference, rules) {
    fails :preference_above_limit
  } else {
    succeeds
      and check_exam(parts, rules) returns common
      and result.unaugmented.is_quotient(sums.score_sum(parts, common), common)
  }

  claim if succeeds { result.follows(preference, rules) }
  claim if succeeds { result.augmented <= rules.ceiling }
  claim never panics
  claim terminates

  common = check_exam(parts, rules)
  unaugmented = check_candidate(parts, common, preference, rules)
  augment(unaugmented, preference, rules)
}

// Decides the pass before any points are added, and rounds once, at the end.
fn augment(unaugmented: ExactPoints, preference: Points, rules: Rules) -> Rating {
  proved require rules.ceiling.units % rules.rounding.step() == 0
  claim result.unaugmented == unaugmented and result.follows(preference, rules)
  claim result.augmented <= rules.ceiling

  // Points are whole millionths, so the remainder can't change a >= against them.
  passed = unaugmented.truncated >= rules.passing_mark
  earned: Points = if passed { preference } else { 0 }
  (points_applied, unrounded) = add_up_to(unaugmented, earned, rules.ceiling)
  augmented = rounding.round(unrounded, rules.rounding, rules.ceiling)
  Rating { unaugmented, passed, points_applied, augmented }
}

// Returns as many of the points as fit under the ceiling, and the rating with them, held to it.
fn add_up_to(rating: ExactPoints, points: Points, ceiling: Points) -> (ExactPoints, ExactPoints) {
  spec divisor = rating.divisor
  spec held = min(rating.dividend() + points.units * divisor, ceiling.units * divisor)

  claim result.0.is_quotient(max(held - rating.dividend(), 0), divisor)
  claim (result.1 == ExactPoints.of(ceiling) and held == ceiling.units * divisor)
    or (result.1.dividend() == held and result.1.divisor == divisor)

  if rating.truncated >= ceiling - points {
    (rating.distance_below(ceiling), ExactPoints.of(ceiling))
  } else {
    (ExactPoints.of(points), rating.plus(points))
  }
}

pub spec fn are_within_maximums(parts: [Part], ceiling: Points) -> Bool {
  every part in parts {
    is_within_maximum(part.score, part.maximum, part.marked, ceiling)
  }
}

// Whether a score is within both the maximum and the total that its part states, or within the
// ceiling if it states neither.
pub spec fn is_within_maximum(
  score: Points,
  maximum: Points?,
  marked: Marking,
  ceiling: Points,
) -> Bool {
  (if maximum is some(stated) { score <= stated })
    and (if marked is :out_of(total) { score.units <= total * 1_000_000 })
    and if maximum is none and marked is :in_points { score <= ceiling }
}

// Whether preference points are within both the ceiling and any limit that the rules state.
pub spec fn is_within_limit(preference: Points, rules: Rules) -> Bool {
  preference <= rules.ceiling
    and if rules.preference_limit is :at_most(limit) { preference <= limit }
}

// Whether the rest of a rating follows from the unaugmented one, in exact arithmetic.
pub spec fn Rating.follows(self, preference: Points, rules: Rules) -> Bool {
  // Each amount below is in millionths times `divisor`, which makes it a whole number.
  divisor = @unaugmented.divisor
  unaugmented = @unaugmented.dividend()
  total = @total(preference, rules)

  @passed == (unaugmented >= rules.passing_mark.units * divisor)
    and @points_applied.is_quotient(max(total - unaugmented, 0), divisor)
    and rules.rounding.gives(@augmented, total, divisor)
}

// The final rating before it's rounded, in millionths times the unaugmented rating's divisor. It
// has nothing to do with a part's Total, but keeps its name because callers' claims may use it.
pub spec fn Rating.total(self, preference: Points, rules: Rules) -> Int {
  divisor = @unaugmented.divisor
  earned = if @passed { preference.units * divisor } else { 0 }
  min(@unaugmented.dividend() + earned, rules.ceiling.units * divisor)
}

// Reads a number such as "87.25". Returns none if it isn't a number, is negative or too large, or
// would have to be rounded to fit in six places.
pub fn read_points(text: Str) -> Points? {
  // The whole text goes to std's reader, which never rounds, and its answer comes back unchanged.
  claim if decimal.read(text, 6) is some(millionths) and millionths >= 0 {
    result is some(points) and points.units == millionths
  } else {
    result is none
  }

  // Any Points that's written out with its six places reads back.
  claim every points: Points {
    if text == fixed_point_text(points.units, 6) { result == points }
  }

  claim never panics
  claim terminates

  Points.of(try Millionths.read(text))
}
