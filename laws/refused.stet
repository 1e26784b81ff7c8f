// Slips that never get as far as a rating.

part of proved

// A score or a mark that's too high never decides a result, even in a part that has no weight.
pub proof fn too_high_is_never_rated(parts: [Part], preference: Points, rules: Rules) {
  claim if rate(parts, preference, rules) returns _ {
    rules.passing_mark <= rules.ceiling and every part in parts {
      (if part.maximum is some(stated) { part.score <= stated }) and match part.marked {
        :in_points => part.score <= (part.maximum else rules.ceiling)
        :out_of(total) => part.score.units <= total * 1_000_000
      }
    }
  }
}

// Preference points that are too high never decide a rating.
pub proof fn too_many_points_are_never_rated(parts: [Part], preference: Points, rules: Rules) {
  claim if rate(parts, preference, rules) returns _ {
    preference <= rules.ceiling
      and if rules.preference_limit is :at_most(limit) { preference <= limit }
  }
}

// Nobody is rated in an exam that they'd have failed even with the best scores that it accepts.
pub proof fn a_rated_exam_can_be_passed(
  parts: [Part],
  best: [Part],
  preference: Points,
  rules: Rules,
) {
  require is_best_paper(best, parts, rules.ceiling)
  claim if rate(parts, preference, rules) returns _ { rate(best, 0, rules).passed }

  papers.denominator_ignores_scores(parts, best)
  if denominators.marks_denominator(parts) is some(common) {
    papers.highest_ignores_scores(parts, best, common, rules.ceiling)
    best_sum_is_highest(best, parts, common, rules.ceiling)
    if rate(best, 0, rules) returns rating {
      passing_goes_by_sum(rating, sums.score_sum(best, common), common, 0, rules)
    }
  }
}

// Whether `best` is a result of the same exam, in which each score is the highest that's accepted.
pub spec fn is_best_paper(best: [Part], parts: [Part], ceiling: Points) -> Bool {
  papers.differ_only_in_scores(best, parts)
    and ratings.are_within_maximums(best, ceiling)
    and every part in best {
      every score: Points {
        score <= part.score
          or not ratings.is_within_maximum(score, part.maximum, part.marked, ceiling)
      }
    }
}
