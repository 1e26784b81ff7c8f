// What never changes a rating, and what never lowers one.

part of proved

// Listing the parts in another order gives the same rating, or the same refusal.
pub proof fn order_is_ignored(a: [Part], b: [Part], preference: Points, rules: Rules) {
  require is_permutation(a, b)
  claim if rate(a, preference, rules) returns rating { rate(b, preference, rules) == rating }
  claim if rate(a, preference, rules) fails refusal { rate(b, preference, rules) fails refusal }

  sum_ignores_order(a, b, rules)
  if rate(a, preference, rules) returns rating
      and rate(b, preference, rules) returns other
      and denominators.marks_denominator(a) is some(common) {
    spec sum = sums.score_sum(a, common)
    equal_quotients(rating.unaugmented, other.unaugmented, sum, common, sum, common)
  }
}

// Staff who write a weight as 30/100 get the same rating as those who write 3/10. One of them may
// be refused instead, but only for denominators that are too large.
pub proof fn spelling_is_ignored(a: [Part], b: [Part], preference: Points, rules: Rules) {
  require papers.differ_only_in_spelling(a, b)
  claim if rate(a, preference, rules) returns rating {
    rate(b, preference, rules) fails :denominator_too_large
      or (rate(b, preference, rules) fails :totals_too_varied
        and any part in b { part.marked is :out_of(_) })
      or rate(b, preference, rules) == rating
  }

  ratings_agree(a, b, preference, rules)
  if denominators.weights_denominator(a) is some(whole_a)
      and denominators.weights_denominator(b) is some(whole_b) {
    weights_ignore_spelling(a, b, whole_a, whole_b)
    if sums.weight_sum(a, whole_a) == whole_a {
      cancel(sums.weight_sum(b, whole_b), whole_b, whole_a)
    }
  }

  if denominators.marks_denominator(a) is some(common_a)
      and denominators.marks_denominator(b) is some(common_b) {
    reach_ignores_spelling(a, b, common_a, common_b, rules)
  }
}

// Only my share of the total counts, so 30 out of 40 is rated as 60 out of 80 is, and as 75 is in a
// part that states no total.
pub proof fn only_the_share_counts(a: [Part], b: [Part], preference: Points, rules: Rules) {
  require a.size == b.size,
    every at in 0..a.size {
      a[at].weight == b[at].weight
        and a[at].score.units * b[at].out_of() == b[at].score.units * a[at].out_of()
    }

  claim if rate(a, preference, rules) returns rating and rate(b, preference, rules) returns other {
    rating == other
  }

  ratings_agree(a, b, preference, rules)
}

// Stating, changing or dropping a maximum gives the same rating, so long as it admits the score.
// Someone who failed may be refused instead, if now nobody could pass.
pub proof fn a_maximum_is_only_a_limit(a: [Part], b: [Part], preference: Points, rules: Rules) {
  require a.size == b.size, ratings.are_within_maximums(b, rules.ceiling)
  require every at in 0..a.size { a[at] == Part { ..b[at], maximum: a[at].maximum } }
  claim if rate(a, preference, rules) returns rating {
    (not rating.passed and rate(b, preference, rules) fails :mark_out_of_reach)
      or rate(b, preference, rules) == rating
  }

  papers.denominator_ignores_scores(a, b)
  a_pass_keeps_the_mark_in_reach(a, b, preference, rules)
  ratings_agree(a, b, preference, rules)
}

// No preference within the limit decides who passes, or changes anything for a candidate who fails.
pub proof fn points_never_rescue(parts: [Part], preference: Points, rules: Rules) {
  require ratings.is_within_limit(preference, rules)
  claim if rate(parts, 0, rules) returns plain {
    rate(parts, preference, rules).passed == plain.passed
      and (plain.passed or rate(parts, preference, rules) == plain)
  }
}

// Nobody is worse off for having more preference points, up to the limit, whatever the rounding and
// the ceiling do.
pub proof fn points_never_hurt(parts: [Part], fewer: Points, more: Points, rules: Rules) {
  require fewer <= more, ratings.is_within_limit(more, rules)
  claim if rate(parts, fewer, rules) returns lower {
    lower.augmented <= rate(parts, more, rules).augmented
  }

  if rate(parts, fewer, rules) returns lower and rate(parts, more, rules) returns higher {
    spec divisor = lower.unaugmented.divisor
    spec low = lower.total(fewer, rules)
    spec high = higher.total(more, rules)
    mul_monotonic(fewer.units, more.units, divisor)
    rounding_keeps_order(rules.rounding, lower.augmented, higher.augmented, low, high, divisor)
  }
}

// Nobody is overtaken by a candidate with the same preference who did no better in any part. So
// winning an appeal on one score, up to its maximum, never costs a pass, or lowers a rating.
pub proof fn better_scores_never_hurt(
  worse: [Part],
  better: [Part],
  preference: Points,
  rules: Rules,
) {
  require papers.differ_only_in_raised_scores_and_maximums(worse, better),
    ratings.are_within_maximums(better, rules.ceiling)
  claim if rate(worse, preference, rules) returns lower {
    if rate(better, preference, rules) fails :mark_out_of_reach {
      // It takes a change of maximum as well, and doesn't cost a pass.
      not papers.differ_only_in_scores(worse, better) and not lower.passed
    } else {
      lower.augmented <= rate(better, preference, rules).augmented
        and (not lower.passed or rate(better, preference, rules).passed)
    }
  }

  papers.denominator_ignores_scores(worse, better)
  a_pass_keeps_the_mark_in_reach(worse, better, preference, rules)
  if papers.differ_only_in_scores(worse, better)
      and denominators.marks_denominator(worse) is some(common) {
    papers.highest_ignores_scores(worse, better, common, rules.ceiling)
  }

  unaugmented_keeps_order(worse, better, preference, preference, rules)
  if rate(worse, preference, rules) returns lower
      and rate(better, preference, rules) returns higher {
    augmented_keeps_order(lower, higher, preference, rules)
  }
}
