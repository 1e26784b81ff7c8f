// Every refusal that `rate` can give, in order: first the exam's, and then the candidate's.

part of ratings

// Refuses whatever is wrong for every candidate, so it doesn't look at the scores. Returns the
// denominator that they're added over.
internal fn check_exam(parts: [Part], rules: Rules) -> Int fails Problem {
  claim if rules.ceiling.units % rules.rounding.step() != 0 {
    fails :ceiling_needs_rounding
  } else if denominators.weights_denominator(parts) is some(whole) {
    if sums.weight_sum(parts, whole) < whole {
      fails :weights_below_one
    } else if sums.weight_sum(parts, whole) > whole {
      fails :weights_above_one
    } else if denominators.marks_denominator(parts) is some(common) {
      if rules.passing_mark > rules.ceiling {
        fails :mark_above_ceiling
      } else if rules.ceiling < 100 and any part in parts { part.marked is :out_of(_) } {
        fails :ceiling_below_full_marks
      } else if sums.highest_sum(parts, common, rules.ceiling) < rules.passing_mark.units * common {
        fails :mark_out_of_reach
      } else {
        succeeds and result == common
      }
    } else {
      fails :totals_too_varied
    }
  } else {
    fails :denominator_too_large
  }

  // A ceiling such as 99.95, with one place kept, would be passed by rounding up to 100.
  if rules.ceiling.units % rules.rounding.step() != 0 { fail :ceiling_needs_rounding }

  // A part that was left out or listed twice would give a plausible but wrong rating.
  whole = denominators.weights_denominator(parts) else fail :denominator_too_large
  (weight, has_total) = sums.add_weights(parts, whole) else fail :weights_above_one
  if weight < whole { fail :weights_below_one }

  // Some scores would give a rating that an ExactPoints can't hold, and it mustn't be rounded.
  common = if has_total {
    denominators.marks_denominator(parts) else fail :totals_too_varied
  } else {
    whole
  }

  proof denominators.without_totals_denominators_agree(parts)

  // With 700 typed for a mark of 70.0, everyone would fail, with no warning.
  if rules.passing_mark > rules.ceiling { fail :mark_above_ceiling }

  // With a ceiling of 10, a tenth of the marks would be enough to reach it.
  if has_total and rules.ceiling < Points(scoring.full_marks) { fail :ceiling_below_full_marks }

  // With totals given as maximums, or a mark on another scale, everyone would fail.
  if not sums.can_be_passed(parts, common, rules.passing_mark, rules.ceiling) {
    fail :mark_out_of_reach
  }

  common
}

// Refuses a score or preference points that are too high. Returns the unaugmented rating, since
// checking the scores as they're added saves a pass over the parts.
fn check_candidate(parts: [Part], common: Int, preference: Points, rules: Rules) -> ExactPoints
    fails Problem {
  proved require check_exam(parts, rules) returns checked and checked == common

  // With 650 typed for a score of 65.0, a candidate who failed could pass.
  unaugmented = sums.add_scores(parts, common, rules.ceiling) else fail :score_above_maximum

  // With 50 typed for 5.0, a candidate who only just passed could come first.
  if preference > rules.most_preference() { fail :preference_above_limit }

  unaugmented
}
