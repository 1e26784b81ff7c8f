// What's true of any rating that's given.

part of proved

// Nobody fails whose rating reaches the ceiling before any points are added.
pub proof fn reaching_the_ceiling_passes(parts: [Part], preference: Points, rules: Rules) {
  claim if rate(parts, preference, rules) returns rating {
    rating.passed or rating.unaugmented.truncated < rules.ceiling
  }
}

// An unaugmented rating is only ever above the ceiling if a part with no total allows extra credit.
pub proof fn only_extra_credit_tops_the_ceiling(parts: [Part], preference: Points, rules: Rules) {
  require every part in parts {
    not (part.marked is :in_points and part.maximum is some(stated) and stated > rules.ceiling)
  }

  claim if rate(parts, preference, rules) returns rating {
    rating.unaugmented.dividend() <= rules.ceiling.units * rating.unaugmented.divisor
  }

  if rate(parts, preference, rules) returns _ {
    rating_is_among_the_scores(parts, 0, rules.ceiling, preference, rules)
  }
}

// In an exam that states no total, each score counts as it is, and no refusal is about totals.
pub proof fn without_totals_nothing_is_scaled(parts: [Part], preference: Points, rules: Rules) {
  require every part in parts { part.marked is :in_points }
  claim if rules.ceiling.units % rules.rounding.step() != 0 {
    rate(parts, preference, rules) fails :ceiling_needs_rounding
  } else if denominators.weights_denominator(parts) is some(whole) {
    if sums.weight_sum(parts, whole) < whole {
      rate(parts, preference, rules) fails :weights_below_one
    } else if sums.weight_sum(parts, whole) > whole {
      rate(parts, preference, rules) fails :weights_above_one
    } else if rules.passing_mark > rules.ceiling {
      rate(parts, preference, rules) fails :mark_above_ceiling
    } else if parts.sum(part => (part.maximum else rules.ceiling).units * part.weight.over(whole))
        < rules.passing_mark.units * whole {
      rate(parts, preference, rules) fails :mark_out_of_reach
    } else if any part in parts { part.score > (part.maximum else rules.ceiling) } {
      rate(parts, preference, rules) fails :score_above_maximum
    } else if not ratings.is_within_limit(preference, rules) {
      rate(parts, preference, rules) fails :preference_above_limit
    } else {
      rate(parts, preference, rules) returns rating
        and rating.unaugmented.is_quotient(
          parts.sum(part => part.score.units * part.weight.over(whole)),
          whole,
        )
    }
  } else {
    rate(parts, preference, rules) fails :denominator_too_large
  }

  if denominators.weights_denominator(parts) is some(whole) {
    sum_same(
      parts,
      part => part.score.units * part.mark_over(whole),
      part => part.score.units * part.weight.over(whole),
    )
    sum_same(
      parts,
      part => part.highest_score(rules.ceiling).units * part.mark_over(whole),
      part => (part.maximum else rules.ceiling).units * part.weight.over(whole),
    )
  }
}

// A rating is an average, so it's never below what all of the scores count as, or above that. In
// particular, the same score in every part is that rating, whatever the weights are.
pub proof fn rating_is_among_the_scores(
  parts: [Part],
  lowest: Points,
  highest: Points,
  preference: Points,
  rules: Rules,
) {
  require every part in parts {
    lowest.units * part.out_of() <= 100 * part.score.units <= highest.units * part.out_of()
  }

  claim if rate(parts, preference, rules) returns rating {
    lowest.units * rating.unaugmented.divisor
      <= rating.unaugmented.dividend()
      <= highest.units * rating.unaugmented.divisor
  }

  rating_is_between(parts, lowest.units, highest.units, 1, preference, rules)
}

// Whoever's score counts as at least the mark in every part passes, and whoever's counts as less in
// every part fails.
pub proof fn a_clear_result_stands(parts: [Part], preference: Points, rules: Rules) {
  spec passing_mark = rules.passing_mark.units

  claim if rate(parts, preference, rules) returns rating {
    if every part in parts { 100 * part.score.units >= passing_mark * part.out_of() } {
      rating.passed
    }
  }

  claim if rate(parts, preference, rules) returns rating {
    if every part in parts { 100 * part.score.units < passing_mark * part.out_of() } {
      not rating.passed
    }
  }

  if every part in parts { 100 * part.score.units >= passing_mark * part.out_of() } {
    rating_is_between(parts, passing_mark, 100 * Int.max_value(), 1, preference, rules)
  }

  // A percentage that's under the mark is under it by at least a millionth of a millionth.
  if every part in parts { 100 * part.score.units < passing_mark * part.out_of() } {
    rating_is_between(parts, 0, passing_mark * 1_000_000 - 1, 1_000_000, preference, rules)
  }
}

// Nobody is told that they passed and then given a rating below the mark, provided that the mark
// needs no rounding.
pub proof fn a_pass_reads_as_one(parts: [Part], preference: Points, rules: Rules) {
  require rules.passing_mark.units % rules.rounding.step() == 0
  claim if rate(parts, preference, rules) returns rating {
    not rating.passed or rating.augmented >= rules.passing_mark
  }
}

// The final rating that a candidate is shown is the one that they got, to just the rule's places.
pub proof fn a_rating_prints_as_it_is(parts: [Part], preference: Points, rules: Rules) {
  spec rule = rules.rounding

  claim if rate(parts, preference, rules) returns rating {
    rating.augmented.units % rule.step() == 0
      and rule.format(rating.augmented)
        == fixed_point_text(rating.augmented.units / rule.step(), rule.places)
  }
}
