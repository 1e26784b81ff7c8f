// What's true of lists and certificates.

part of proved

// Preference points that are too high never decide anyone's place on a list.
pub proof fn too_many_points_are_never_listed(
  exam: [ExamPart],
  tie_breaks: [TieBreak],
  candidates: [Candidate],
  rules: Rules,
) {
  claim if make_list(exam, tie_breaks, candidates, rules) returns _ {
    every one in candidates {
      one.preference <= rules.ceiling
        and if rules.preference_limit is :at_most(limit) { one.preference <= limit }
    }
  }
}

// No list is made for an exam that nobody could pass, even if nobody sat it.
pub proof fn a_listed_exam_can_be_passed(
  exam: [ExamPart],
  best: [Part],
  tie_breaks: [TieBreak],
  candidates: [Candidate],
  rules: Rules,
) {
  require is_best_paper(best, roster.blank_paper(exam), rules.ceiling)
  claim if make_list(exam, tie_breaks, candidates, rules) returns _ { rate(best, 0, rules).passed }

  a_rated_exam_can_be_passed(roster.blank_paper(exam), best, 0, rules)
}

// A certificate that names someone names every available candidate ranked as high or higher, and
// never anyone who failed or is unavailable.
pub proof fn nobody_is_passed_over(list: EligibleList, number: Int, unavailable: [Text]) {
  claim if list.certify(number, unavailable) returns names {
    every named in names {
      list.ranked.has(named) and named.rating.passed and not unavailable.has(named.id)
    }
  }

  claim if list.certify(number, unavailable) returns names {
    every named in names {
      every entry in list.ranked {
        if entry.rank <= named.rank and not unavailable.has(entry.id) { names.has(entry) }
      }
    }
  }
}

// Giving the unavailable in another order, or one of them twice, changes no certificate or refusal.
pub proof fn unavailable_is_a_set(list: EligibleList, number: Int, a: [Text], b: [Text]) {
  require every id in a { b.has(id) }
  require every id in b { a.has(id) }
  claim if list.certify(number, a) returns names { list.certify(number, b) == names }
  claim if list.certify(number, a) fails refusal { list.certify(number, b) fails refusal }

  filter_same(list.ranked, entry => not a.has(entry.id), entry => not b.has(entry.id))
  if list.certify(number, a) fails :not_on_list(ids)
      and list.certify(number, b) fails :not_on_list(others) {
    same_members_sorted(ids, others, (x, y) => x < y)
  }
}

// Giving the candidates in another order gives the same list, and so the same certificates, or else
// the same refusal.
pub proof fn candidates_order_is_ignored(
  exam: [ExamPart],
  tie_breaks: [TieBreak],
  a: [Candidate],
  b: [Candidate],
  rules: Rules,
) {
  require is_permutation(a, b)
  claim if make_list(exam, tie_breaks, a, rules) returns list {
    make_list(exam, tie_breaks, b, rules) == list
  }

  claim if make_list(exam, tie_breaks, a, rules) fails refusal {
    make_list(exam, tie_breaks, b, rules) fails refusal
  }

  if roster.check_exam(exam, rules) returns _ { rating_all_ignores_order(exam, a, b, rules) }
}

// Better scores, up to their maximums, or more preference points, up to the limit, never get a list
// refused, worsen that candidate's rank or take them off a certificate.
pub proof fn doing_better_never_hurts(
  exam: [ExamPart],
  tie_breaks: [TieBreak],
  was: [Candidate],
  now: [Candidate],
  me: Int,
  rules: Rules,
  number: Int,
  unavailable: [Text],
) {
  require only_one_improved(was, now, me, exam, rules)

  claim if make_list(exam, tie_breaks, was, rules) returns list {
    every mine in list.ranked {
      if mine.id == was[me].id {
        any entry in make_list(exam, tie_breaks, now, rules).ranked {
          entry.id == mine.id and entry.rank <= mine.rank
        }
      }
    }
  }

  claim if make_list(exam, tie_breaks, was, rules) returns list
      and list.certify(number, unavailable) returns names {
    if eligible.is_listed(names, was[me].id) {
      eligible.is_listed(
        make_list(exam, tie_breaks, now, rules).certify(number, unavailable),
        was[me].id,
      )
    }
  }

  claim if make_list(exam, tie_breaks, was, rules) returns _ {
    make_list(exam, tie_breaks, now, rules) succeeds
  }

  if make_list(exam, tie_breaks, was, rules) returns old_list {
    improving_is_no_fault(was, now, me, exam, rules)
    if make_list(exam, tie_breaks, now, rules) returns new_list
        and roster.rate_all(exam, was, rules) returns x
        and roster.rate_all(exam, now, rules) returns y {
      ratings_improve(x, y, was, now, me, exam, tie_breaks, rules)
      lists_improve(old_list, new_list, x, y, was[me].id, tie_breaks)
      rank_is_kept(old_list, new_list, was[me].id)
      certificate_is_kept(old_list, new_list, was[me].id, number, unavailable)
    }
  }
}

// Whether the candidates are the same, except that the one at `me` may have more preference points
// up to the limit, and higher scores up to their maximums.
pub spec fn only_one_improved(
  was: [Candidate],
  now: [Candidate],
  me: Int,
  exam: [ExamPart],
  rules: Rules,
) -> Bool {
  0 <= me < was.size
    and was.size == now.size
    and (every at in 0..was.size { at == me or was[at] == now[at] })
    and is_improvement(was[me], now[me], exam, rules)
}

pub spec fn is_improvement(was: Candidate, now: Candidate, exam: [ExamPart], rules: Rules) -> Bool {
  was.id == now.id
    and was.preference <= now.preference
    and ratings.is_within_limit(now.preference, rules)
    and was.scores.size == exam.size
    and now.scores.size == exam.size
    and every at in 0..exam.size {
      was.scores[at] <= now.scores[at] and exam[at].admits(now.scores[at], rules.ceiling)
    }
}
