// Why a rating was refused.

pub type Problem =
  | weights_below_one
  | weights_above_one
  | denominator_too_large
  | ceiling_needs_rounding
  | mark_above_ceiling
  | score_above_maximum
  | totals_too_varied
  | ceiling_below_full_marks
  | preference_above_limit
  | mark_out_of_reach

pub Problem is Shown {
  fn text(self) -> Text {
    match self {
      :weights_below_one => "the weights add up to less than 1"
      :weights_above_one => "the weights add up to more than 1"
      :denominator_too_large => "the weights have no common denominator below 2^63"
      :ceiling_needs_rounding => "the ceiling has more decimal places than the rounding rule keeps"
      :mark_above_ceiling => "the passing mark is above the ceiling"
      :score_above_maximum => "a score is above its part's maximum or total, or above the ceiling if the part states neither"
      :totals_too_varied =>
        "the totals are too varied: what their marks are worth has no common denominator below 2^63"
      :ceiling_below_full_marks =>
        "the ceiling is below 100, which full marks count as in a part that states a total"
      :preference_above_limit => "the preference points are above the stated limit or the ceiling"
      :mark_out_of_reach => "nobody could pass, even with every score at its part's maximum"
    }
  }
}
