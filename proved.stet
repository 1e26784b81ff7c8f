// Laws that compare two ratings or lists, and harms that must never happen.
// This file is only for proofs.

part proofs/improving, proofs/laws, proofs/reaching, proofs/reordering

must be proved

import ./denominators
import ./eligible { Candidate, EligibleList, Entry, ExamPart, TieBreak, make_list }
import ./exact
import ./papers
import ./ranking
import ./ratings { ExactPoints, Part, Points, Rating, Rounding, Rules, Total, Weight, rate }
import ./roster { Rated }
import ./sums

// A valid exam is never turned away. Every other claim covers just the values that the types allow,
// so this one starts from plain numbers, and stops being true if a type or a `require` is narrowed.
pub proof fn a_valid_exam_is_rated(
  scores: (Int, Int),
  maximum: Int,
  share: Int,
  whole: Int,
  preference: Int,
  limit: Int?,
  passing_mark: Int,
  ceiling: Int,
  places: Int,
  mode: Round,
) {
  require every millionths in [scores.0, scores.1, maximum, preference, passing_mark, ceiling] {
    0 <= millionths <= Int.max_value()
  }

  require 0 <= share <= whole, 1 <= whole <= Int.max_value()
  require 0 <= places <= 6, ceiling % pow10(6 - places) == 0, passing_mark <= ceiling
  require scores.0 <= ceiling, scores.1 <= maximum
  require passing_mark * whole <= ceiling * share + maximum * (whole - share)
  require preference <= ceiling, if limit is some(most) { preference <= most <= Int.max_value() }

  spec parts = [
    Part { score: Points.units(scores.0), weight: Weight(share, whole) },
    Part {
      score: Points.units(scores.1),
      weight: Weight(whole - share, whole),
      maximum: Points.units(maximum),
    },
  ]

  spec rules = Rules {
    passing_mark: Points.units(passing_mark),
    ceiling: Points.units(ceiling),
    rounding: Rounding { places, mode },
    preference_limit: if limit is some(most) { :at_most(Points.units(most)) } else { :ceiling },
  }

  claim rate(parts, Points.units(preference), rules) returns _

  prove denominators.is_weights_denominator(parts, whole)
  denominators.without_totals_denominators_agree(parts)
}

// The same goes for parts that state totals, at least while those and the weights' denominator have
// a product that fits in an Int, as any three totals do with thirds.
pub proof fn a_valid_exam_with_totals_is_rated(
  scores: [Int; 3],
  totals: [Int; 3],
  shares: [Int; 3],
  preference: Points,
  rules: Rules,
) {
  spec whole = shares[0] + shares[1] + shares[2]

  require every at in 0..3 {
    1 <= totals[at] <= 1_000_000 and 0 <= scores[at] <= totals[at] * 1_000_000 and shares[at] >= 0
  }

  require 1 <= whole <= Int.max_value(),
    whole * totals[0] * totals[1] * totals[2] <= Int.max_value()
  require rules.ceiling.units % rules.rounding.step() == 0
  require rules.passing_mark <= 100 <= rules.ceiling
  require ratings.is_within_limit(preference, rules)

  spec parts = [
    Part {
      score: Points.units(scores[0]),
      weight: Weight(shares[0], whole),
      marked: :out_of(totals[0]),
    },
    Part {
      score: Points.units(scores[1]),
      weight: Weight(shares[1], whole),
      marked: :out_of(totals[1]),
    },
    Part {
      score: Points.units(scores[2]),
      weight: Weight(shares[2], whole),
      marked: :out_of(totals[2]),
    },
  ]

  claim rate(parts, preference, rules) returns _

  // The product is a multiple of each part's total times its weight's denominator.
  spec product = whole * totals[0] * totals[1] * totals[2]
  prove denominators.is_weights_denominator(parts, whole)
  prove denominators.is_marks_denominator(parts, product)
  if denominators.marks_denominator(parts) is some(common) {
    full_marks_are_highest(parts, common, rules.ceiling)
    mul_monotonic(rules.passing_mark.units, 100_000_000, common)
  }
}

// A total that's out of range is turned away, and any other is kept as it is.
pub proof fn just_valid_totals_are_taken(number: Int) {
  claim if 1 <= number <= 1_000_000 { Total.of(number) == number } else { Total.of(number) is none }
}

// Bad input is refused, and never crashes its reader or printer. A function's own claims cover just
// the calls that pass its `require`s, so this stops being true if one of these is given any.
pub proof fn any_input_is_answered(
  text: Str,
  numerator: Int,
  denominator: Int,
  points: Points,
  rule: Rounding,
) {
  claim ratings.read_points(text) returns _
  claim Weight.of(numerator, denominator) returns _
  claim rule.format(points) returns _
}

// A score or a mark that's too high never decides a result, even in a part that has no weight.
pub proof fn too_high_is_never_rated(parts: [Part], preference: Points, rules: Rules) {
  claim if rate(parts, preference, rules) returns _ {
    rules.passing_mark <= rules.ceiling and every part in parts {
      (if part.maximum is some(stated) { part.score <= stated }) and match part.marked {
        :in_points => part.score <= (part.maximum else rules.ceiling)
        :out_of(total) => part.score.units <= total * 1_000_000
      }
    }
  }
}

// Preference points that are too high never decide a rating, or anyone's place on a list.
pub proof fn too_many_points_are_never_rated(parts: [Part], preference: Points, rules: Rules) {
  claim if rate(parts, preference, rules) returns _ {
    preference <= rules.ceiling
      and if rules.preference_limit is :at_most(limit) { preference <= limit }
  }
}

pub proof fn too_many_points_are_never_listed(
  exam: [ExamPart],
  tie_breaks: [TieBreak],
  candidates: [Candidate],
  rules: Rules,
) {
  claim if make_list(exam, tie_breaks, candidates, rules) returns _ {
    every one in candidates {
      one.preference <= rules.ceiling
        and if rules.preference_limit is :at_most(limit) { one.preference <= limit }
    }
  }
}

// Nobody is rated in an exam that they'd have failed even with the best scores that it accepts.
pub proof fn a_rated_exam_can_be_passed(
  parts: [Part],
  best: [Part],
  preference: Points,
  rules: Rules,
) {
  require is_best_paper(best, parts, rules.ceiling)
  claim if rate(parts, preference, rules) returns _ { rate(best, 0, rules).passed }

  papers.denominator_ignores_scores(parts, best)
  if denominators.marks_denominator(parts) is some(common) {
    papers.highest_ignores_scores(parts, best, common, rules.ceiling)
    best_sum_is_highest(best, parts, common, rules.ceiling)
    if rate(best, 0, rules) returns rating {
      passing_goes_by_sum(rating, sums.score_sum(best, common), common, 0, rules)
    }
  }
}

// Nor is a list made for such an exam, even if nobody sat it.
pub proof fn a_listed_exam_can_be_passed(
  exam: [ExamPart],
  best: [Part],
  tie_breaks: [TieBreak],
  candidates: [Candidate],
  rules: Rules,
) {
  require is_best_paper(best, roster.blank_paper(exam), rules.ceiling)
  claim if make_list(exam, tie_breaks, candidates, rules) returns _ { rate(best, 0, rules).passed }

  a_rated_exam_can_be_passed(roster.blank_paper(exam), best, 0, rules)
}

// Whether `best` is a result of the same exam, in which each score is the highest that's accepted.
pub spec fn is_best_paper(best: [Part], parts: [Part], ceiling: Points) -> Bool {
  papers.differ_only_in_scores(best, parts)
    and ratings.are_within_maximums(best, ceiling)
    and every part in best {
      every score: Points {
        score <= part.score
          or not ratings.is_within_maximum(score, part.maximum, part.marked, ceiling)
      }
    }
}

// An exam is only refused as one that nobody could pass if all scores that it accepts fall short.
pub proof fn a_passable_exam_is_in_reach(
  parts: [Part],
  other: [Part],
  preference: Points,
  rules: Rules,
) {
  require papers.differ_only_in_scores(parts, other),
    ratings.are_within_maximums(other, rules.ceiling)
  claim if rate(parts, preference, rules) fails :mark_out_of_reach {
    denominators.marks_denominator(parts) is some(common)
      and sums.score_sum(other, common) < rules.passing_mark.units * common
  }

  if denominators.marks_denominator(parts) is some(common) {
    papers.highest_ignores_scores(parts, other, common, rules.ceiling)
    score_sum_is_within_highest(other, common, rules.ceiling)
  }
}

// Nobody fails whose rating reaches the ceiling before any points are added.
pub proof fn reaching_the_ceiling_passes(parts: [Part], preference: Points, rules: Rules) {
  claim if rate(parts, preference, rules) returns rating {
    rating.passed or rating.unaugmented.truncated < rules.ceiling
  }
}

// An unaugmented rating is only ever above the ceiling if a part with no total allows extra credit.
pub proof fn only_extra_credit_tops_the_ceiling(parts: [Part], preference: Points, rules: Rules) {
  require every part in parts {
    not (part.marked is :in_points and part.maximum is some(stated) and stated > rules.ceiling)
  }

  claim if rate(parts, preference, rules) returns rating {
    rating.unaugmented.dividend() <= rules.ceiling.units * rating.unaugmented.divisor
  }

  if rate(parts, preference, rules) returns _ {
    rating_is_among_the_scores(parts, 0, rules.ceiling, preference, rules)
  }
}

// Stating, changing or dropping a maximum gives the same rating, so long as it admits the score.
// Someone who failed may be refused instead, if now nobody could pass.
pub proof fn a_maximum_is_only_a_limit(a: [Part], b: [Part], preference: Points, rules: Rules) {
  require a.size == b.size, ratings.are_within_maximums(b, rules.ceiling)
  require every at in 0..a.size { a[at] == Part { ..b[at], maximum: a[at].maximum } }
  claim if rate(a, preference, rules) returns rating {
    (not rating.passed and rate(b, preference, rules) fails :mark_out_of_reach)
      or rate(b, preference, rules) == rating
  }

  papers.denominator_ignores_scores(a, b)
  a_pass_keeps_the_mark_in_reach(a, b, preference, rules)
  ratings_agree(a, b, preference, rules)
}

// Listing the parts in another order gives the same rating, or the same refusal.
pub proof fn order_is_ignored(a: [Part], b: [Part], preference: Points, rules: Rules) {
  require is_permutation(a, b)
  claim if rate(a, preference, rules) returns rating { rate(b, preference, rules) == rating }
  claim if rate(a, preference, rules) fails refusal { rate(b, preference, rules) fails refusal }

  sum_ignores_order(a, b, rules)
  if rate(a, preference, rules) returns rating
      and rate(b, preference, rules) returns other
      and denominators.marks_denominator(a) is some(common) {
    spec sum = sums.score_sum(a, common)
    equal_quotients(rating.unaugmented, other.unaugmented, sum, common, sum, common)
  }
}

// Staff who write a weight as 30/100 get the same rating as those who write 3/10. One of them may
// be refused instead, but only for denominators that are too large.
pub proof fn spelling_is_ignored(a: [Part], b: [Part], preference: Points, rules: Rules) {
  require papers.differ_only_in_spelling(a, b)
  claim if rate(a, preference, rules) returns rating {
    rate(b, preference, rules) fails :denominator_too_large
      or (rate(b, preference, rules) fails :totals_too_varied
        and any part in b { part.marked is :out_of(_) })
      or rate(b, preference, rules) == rating
  }

  ratings_agree(a, b, preference, rules)
  if denominators.weights_denominator(a) is some(whole_a)
      and denominators.weights_denominator(b) is some(whole_b) {
    weights_ignore_spelling(a, b, whole_a, whole_b)
    if sums.weight_sum(a, whole_a) == whole_a {
      cancel(sums.weight_sum(b, whole_b), whole_b, whole_a)
    }
  }

  denominators.without_totals_denominators_agree(b)

  if denominators.marks_denominator(a) is some(common_a)
      and denominators.marks_denominator(b) is some(common_b) {
    reach_ignores_spelling(a, b, common_a, common_b, rules)
  }
}

// Only my share of the total counts, so 30 out of 40 is rated as 60 out of 80 is, and as 75 is in a
// part that states no total.
pub proof fn only_the_share_counts(a: [Part], b: [Part], preference: Points, rules: Rules) {
  require a.size == b.size,
    every at in 0..a.size {
      a[at].weight == b[at].weight
        and a[at].score.units * b[at].out_of() == b[at].score.units * a[at].out_of()
    }

  claim if rate(a, preference, rules) returns rating and rate(b, preference, rules) returns other {
    rating == other
  }

  ratings_agree(a, b, preference, rules)
}

// An exam that states no total is rated and refused by just the rules that aren't about totals.
pub proof fn no_total_changes_nothing(parts: [Part], preference: Points, rules: Rules) {
  require every part in parts { part.marked is :in_points }
  claim if rules.ceiling.units % rules.rounding.step() != 0 {
    rate(parts, preference, rules) fails :ceiling_needs_rounding
  } else if denominators.weights_denominator(parts) is some(whole) {
    if sums.weight_sum(parts, whole) < whole {
      rate(parts, preference, rules) fails :weights_below_one
    } else if sums.weight_sum(parts, whole) > whole {
      rate(parts, preference, rules) fails :weights_above_one
    } else if rules.passing_mark > rules.ceiling {
      rate(parts, preference, rules) fails :mark_above_ceiling
    } else if parts.sum(part => (part.maximum else rules.ceiling).units * part.weight.over(whole))
        < rules.passing_mark.units * whole {
      rate(parts, preference, rules) fails :mark_out_of_reach
    } else if any part in parts { part.score > (part.maximum else rules.ceiling) } {
      rate(parts, preference, rules) fails :score_above_maximum
    } else if not ratings.is_within_limit(preference, rules) {
      rate(parts, preference, rules) fails :preference_above_limit
    } else {
      rate(parts, preference, rules) returns rating
        and rating.unaugmented.is_quotient(
          parts.sum(part => part.score.units * part.weight.over(whole)),
          whole,
        )
    }
  } else {
    rate(parts, preference, rules) fails :denominator_too_large
  }

  denominators.without_totals_denominators_agree(parts)
  if denominators.weights_denominator(parts) is some(whole) {
    sum_same(
      parts,
      part => part.score.units * part.mark_over(whole),
      part => part.score.units * part.weight.over(whole),
    )
    sum_same(
      parts,
      part => part.highest_score(rules.ceiling).units * part.mark_over(whole),
      part => (part.maximum else rules.ceiling).units * part.weight.over(whole),
    )
  }
}

// No preference within the limit decides who passes, or changes anything for a candidate who fails.
pub proof fn points_never_rescue(parts: [Part], preference: Points, rules: Rules) {
  require ratings.is_within_limit(preference, rules)
  claim if rate(parts, 0, rules) returns plain {
    rate(parts, preference, rules).passed == plain.passed
      and (plain.passed or rate(parts, preference, rules) == plain)
  }
}

// Nobody is worse off for having more preference points, up to the limit, whatever the rounding and
// the ceiling do.
pub proof fn points_never_hurt(parts: [Part], fewer: Points, more: Points, rules: Rules) {
  require fewer <= more, ratings.is_within_limit(more, rules)
  claim if rate(parts, fewer, rules) returns lower {
    lower.augmented <= rate(parts, more, rules).augmented
  }

  if rate(parts, fewer, rules) returns lower and rate(parts, more, rules) returns higher {
    spec divisor = lower.unaugmented.divisor
    spec low = lower.total(fewer, rules)
    spec high = higher.total(more, rules)
    mul_monotonic(fewer.units, more.units, divisor)
    rounding_keeps_order(rules.rounding, lower.augmented, higher.augmented, low, high, divisor)
  }
}

// A rating is an average, so it's never below what all of the scores count as, or above that. In
// particular, the same score in every part is that rating, whatever the weights are.
pub proof fn rating_is_among_the_scores(
  parts: [Part],
  lowest: Points,
  highest: Points,
  preference: Points,
  rules: Rules,
) {
  require every part in parts {
    lowest.units * part.out_of() <= 100 * part.score.units <= highest.units * part.out_of()
  }

  claim if rate(parts, preference, rules) returns rating {
    lowest.units * rating.unaugmented.divisor
      <= rating.unaugmented.dividend()
      <= highest.units * rating.unaugmented.divisor
  }

  rating_is_between(parts, lowest.units, highest.units, 1, preference, rules)
}

// Whoever's score counts as at least the mark in every part passes, and whoever's counts as less in
// every part fails.
pub proof fn a_clear_result_stands(parts: [Part], preference: Points, rules: Rules) {
  spec passing_mark = rules.passing_mark.units

  claim if rate(parts, preference, rules) returns rating {
    if every part in parts { 100 * part.score.units >= passing_mark * part.out_of() } {
      rating.passed
    }
  }

  claim if rate(parts, preference, rules) returns rating {
    if every part in parts { 100 * part.score.units < passing_mark * part.out_of() } {
      not rating.passed
    }
  }

  if every part in parts { 100 * part.score.units >= passing_mark * part.out_of() } {
    rating_is_between(parts, passing_mark, 100 * Int.max_value(), 1, preference, rules)
  }

  // A percentage that's under the mark is under it by at least a millionth of a millionth.
  if every part in parts { 100 * part.score.units < passing_mark * part.out_of() } {
    rating_is_between(parts, 0, passing_mark * 1_000_000 - 1, 1_000_000, preference, rules)
  }
}

// Nobody is overtaken by a candidate with the same preference who did no better in any part. So
// winning an appeal on one score, up to its maximum, never costs a pass, or lowers a rating.
pub proof fn better_scores_never_hurt(
  worse: [Part],
  better: [Part],
  preference: Points,
  rules: Rules,
) {
  require papers.differ_only_in_raised_scores_and_maximums(worse, better),
    ratings.are_within_maximums(better, rules.ceiling)
  claim if rate(worse, preference, rules) returns lower {
    if rate(better, preference, rules) fails :mark_out_of_reach {
      // It takes a change of maximum as well, and doesn't cost a pass.
      not papers.differ_only_in_scores(worse, better) and not lower.passed
    } else {
      lower.augmented <= rate(better, preference, rules).augmented
        and (not lower.passed or rate(better, preference, rules).passed)
    }
  }

  papers.denominator_ignores_scores(worse, better)
  a_pass_keeps_the_mark_in_reach(worse, better, preference, rules)
  if papers.differ_only_in_scores(worse, better)
      and denominators.marks_denominator(worse) is some(common) {
    papers.highest_ignores_scores(worse, better, common, rules.ceiling)
  }

  unaugmented_keeps_order(worse, better, preference, preference, rules)
  if rate(worse, preference, rules) returns lower
      and rate(better, preference, rules) returns higher {
    augmented_keeps_order(lower, higher, preference, rules)
  }
}

// Nobody is told that they passed and then given a rating below the mark, provided that the mark
// needs no rounding.
pub proof fn a_pass_reads_as_one(parts: [Part], preference: Points, rules: Rules) {
  require rules.passing_mark.units % rules.rounding.step() == 0
  claim if rate(parts, preference, rules) returns rating {
    not rating.passed or rating.augmented >= rules.passing_mark
  }
}

// The final rating that a candidate is shown is the one that they got, to just the rule's places.
pub proof fn a_rating_prints_as_it_is(parts: [Part], preference: Points, rules: Rules) {
  spec rule = rules.rounding

  claim if rate(parts, preference, rules) returns rating {
    rating.augmented.units % rule.step() == 0
      and rule.format(rating.augmented)
        == fixed_point_text(rating.augmented.units / rule.step(), rule.places)
  }
}

// A certificate that names someone names every available candidate ranked as high or higher, and
// never anyone who failed or is unavailable.
pub proof fn nobody_is_passed_over(list: EligibleList, number: Int, unavailable: [Text]) {
  claim if list.certify(number, unavailable) returns names {
    every named in names {
      list.ranked.has(named) and named.rating.passed and not unavailable.has(named.id)
    }
  }

  claim if list.certify(number, unavailable) returns names {
    every named in names {
      every entry in list.ranked {
        if entry.rank <= named.rank and not unavailable.has(entry.id) { names.has(entry) }
      }
    }
  }
}

// Giving the unavailable in another order, or one of them twice, changes no certificate or refusal.
pub proof fn unavailable_is_a_set(list: EligibleList, number: Int, a: [Text], b: [Text]) {
  require every id in a { b.has(id) }
  require every id in b { a.has(id) }
  claim if list.certify(number, a) returns names { list.certify(number, b) == names }
  claim if list.certify(number, a) fails refusal { list.certify(number, b) fails refusal }

  filter_same(list.ranked, entry => not a.has(entry.id), entry => not b.has(entry.id))
  if list.certify(number, a) fails :not_on_list(ids)
      and list.certify(number, b) fails :not_on_list(others) {
    same_members_sorted(ids, others, (x, y) => x < y)
  }
}

// Giving the candidates in another order gives the same list, and so the same certificates, or else
// the same refusal.
pub proof fn candidates_order_is_ignored(
  exam: [ExamPart],
  tie_breaks: [TieBreak],
  a: [Candidate],
  b: [Candidate],
  rules: Rules,
) {
  require is_permutation(a, b)
  claim if make_list(exam, tie_breaks, a, rules) returns list {
    make_list(exam, tie_breaks, b, rules) == list
  }

  claim if make_list(exam, tie_breaks, a, rules) fails refusal {
    make_list(exam, tie_breaks, b, rules) fails refusal
  }

  if roster.check_exam(exam, rules) returns _ { rating_all_ignores_order(exam, a, b, rules) }
}

// Better scores, up to their maximums, or more preference points, up to the limit, never get a list
// refused, worsen that candidate's rank or take them off a certificate.
pub proof fn doing_better_never_hurts(
  exam: [ExamPart],
  tie_breaks: [TieBreak],
  was: [Candidate],
  now: [Candidate],
  me: Int,
  rules: Rules,
  number: Int,
  unavailable: [Text],
) {
  require only_one_improved(was, now, me, exam, rules)

  claim if make_list(exam, tie_breaks, was, rules) returns list {
    every mine in list.ranked {
      if mine.id == was[me].id {
        any entry in make_list(exam, tie_breaks, now, rules).ranked {
          entry.id == mine.id and entry.rank <= mine.rank
        }
      }
    }
  }

  claim if make_list(exam, tie_breaks, was, rules) returns list
      and list.certify(number, unavailable) returns names {
    if eligible.is_listed(names, was[me].id) {
      eligible.is_listed(
        make_list(exam, tie_breaks, now, rules).certify(number, unavailable),
        was[me].id,
      )
    }
  }

  claim if make_list(exam, tie_breaks, was, rules) returns _ {
    make_list(exam, tie_breaks, now, rules) succeeds
  }

  if make_list(exam, tie_breaks, was, rules) returns old_list {
    improving_is_no_fault(was, now, me, exam, rules)
    if make_list(exam, tie_breaks, now, rules) returns new_list
        and roster.rate_all(exam, was, rules) returns x
        and roster.rate_all(exam, now, rules) returns y {
      ratings_improve(x, y, was, now, me, exam, tie_breaks, rules)
      lists_improve(old_list, new_list, x, y, was[me].id, tie_breaks)
      rank_is_kept(old_list, new_list, was[me].id)
      certificate_is_kept(old_list, new_list, was[me].id, number, unavailable)
    }
  }
}

// Whether the candidates are the same, except that the one at `me` may have more preference points
// up to the limit, and higher scores up to their maximums.
pub spec fn only_one_improved(
  was: [Candidate],
  now: [Candidate],
  me: Int,
  exam: [ExamPart],
  rules: Rules,
) -> Bool {
  0 <= me < was.size
    and was.size == now.size
    and (every at in 0..was.size { at == me or was[at] == now[at] })
    and is_improvement(was[me], now[me], exam, rules)
}

pub spec fn is_improvement(was: Candidate, now: Candidate, exam: [ExamPart], rules: Rules) -> Bool {
  was.id == now.id
    and was.preference <= now.preference
    and ratings.is_within_limit(now.preference, rules)
    and was.scores.size == exam.size
    and now.scores.size == exam.size
    and every at in 0..exam.size {
      was.scores[at] <= now.scores[at] and exam[at].admits(now.scores[at], rules.ceiling)
    }
}
