// Why doing better never costs a rank or a certificate: whoever is above me afterward already was.

part of proved

proof fn improving_is_no_fault(
  was: [Candidate],
  now: [Candidate],
  me: Int,
  exam: [ExamPart],
  rules: Rules,
) {
  require only_one_improved(was, now, me, exam, rules)
  require every one in was { roster.fault_of(one, exam, was, rules) is none }
  claim every one in now { roster.fault_of(one, exam, now, rules) is none }
}

spec fn is_no_worse(now: Rated, was: Rated, tie_breaks: [TieBreak]) -> Bool {
  now.candidate.id == was.candidate.id
    and (now.rating.passed or not was.rating.passed)
    and not ranking.ranks_above(was, now, tie_breaks)
}

proof fn rating_improves(
  was: Rated,
  now: Rated,
  exam: [ExamPart],
  tie_breaks: [TieBreak],
  rules: Rules,
) {
  require roster.is_rated_alone(was, exam, rules), roster.is_rated_alone(now, exam, rules)
  require is_improvement(was.candidate, now.candidate, exam, rules)
  claim is_no_worse(now, was, tie_breaks)

  spec worse = roster.paper(exam, was.candidate)
  spec better = roster.paper(exam, now.candidate)
  better_scores_never_hurt(worse, better, was.candidate.preference, rules)
  points_never_hurt(better, was.candidate.preference, now.candidate.preference, rules)
  unaugmented_keeps_order(worse, better, was.candidate.preference, now.candidate.preference, rules)
  no_amount_falls(was, now, tie_breaks)
}

proof fn no_amount_falls(was: Rated, now: Rated, tie_breaks: [TieBreak]) {
  require was.rating.augmented <= now.rating.augmented
  require not ranking.exceeds(was.rating.unaugmented, now.rating.unaugmented)
  require was.candidate.preference <= now.candidate.preference
  require was.candidate.scores.size == now.candidate.scores.size
  require every at, score in was.candidate.scores { score <= now.candidate.scores[at] }
  claim not ranking.ranks_above(was, now, tie_breaks)

  ranking.no_higher_never_leads(
    ranking.ranked_by(was, tie_breaks),
    ranking.ranked_by(now, tie_breaks),
  )
}

// Whether everyone else is just as they were, and the one with this identifier is no worse.
spec fn only_one_rose(x: [Rated], y: [Rated], id: Text, tie_breaks: [TieBreak]) -> Bool {
  (every now in y { now.candidate.id == id or x.has(now) })
    and (every was in x { was.candidate.id == id or y.has(was) })
    and every was in x {
      if was.candidate.id == id {
        any now in y { is_no_worse(now, was, tie_breaks) }
      }
    }
}

proof fn all_are_rated(everyone: [Rated], exam: [ExamPart], candidates: [Candidate], rules: Rules) {
  require roster.are_rated_alone(everyone, exam, candidates, rules), roster.is_in_order(everyone)
  claim every one in candidates {
    any rated in everyone { rated.candidate == one }
  }

  claim every rated in everyone { candidates.has(rated.candidate) }
  claim candidates.all_distinct(one => one.id)

  permutation_has_same_items(everyone.map(rated => rated.candidate), candidates)
}

proof fn ratings_improve(
  x: [Rated],
  y: [Rated],
  was: [Candidate],
  now: [Candidate],
  me: Int,
  exam: [ExamPart],
  tie_breaks: [TieBreak],
  rules: Rules,
) {
  require only_one_improved(was, now, me, exam, rules)
  require roster.are_rated_alone(x, exam, was, rules), roster.is_in_order(x)
  require roster.are_rated_alone(y, exam, now, rules), roster.is_in_order(y)
  claim only_one_rose(x, y, was[me].id, tie_breaks)

  all_are_rated(x, exam, was, rules)
  all_are_rated(y, exam, now, rules)
  prove every a in x {
    every b in y {
      if a.candidate == b.candidate { a == b }
    }
  }

  prove every b in y { b.candidate.id == was[me].id or was.has(b.candidate) }
  prove every a in x { a.candidate.id == was[me].id or now.has(a.candidate) }

  prove every a in x {
    every b in y {
      if a.candidate == was[me] and b.candidate == now[me] { is_no_worse(b, a, tie_breaks) }
    }
  } by {
    if a.candidate == was[me] and b.candidate == now[me] {
      rating_improves(a, b, exam, tie_breaks, rules)
    }
  }
}

// Whether nobody has left the list, and whoever is above this identifier now was above it before.
spec fn nobody_overtook(was: [Entry], now: [Entry], id: Text) -> Bool {
  (every entry in was { eligible.is_listed(now, entry.id) }) and every mine in was {
    every mine_now in now {
      every other in now {
        if mine.id == id and mine_now.id == id and other.rank < mine_now.rank {
          any earlier in was { earlier.id == other.id and earlier.rank < mine.rank }
        }
      }
    }
  }
}

proof fn lists_improve(
  was: EligibleList,
  now: EligibleList,
  x: [Rated],
  y: [Rated],
  id: Text,
  tie_breaks: [TieBreak],
) {
  require eligible.is_list_of(was, x, tie_breaks), eligible.is_list_of(now, y, tie_breaks)
  require only_one_rose(x, y, id, tie_breaks)
  claim nobody_overtook(was.ranked, now.ranked, id)

  spec passed = x.filter(rated => rated.rating.passed)
  spec passed_now = y.filter(rated => rated.rating.passed)
  filter_is(y, rated => rated.rating.passed)
  ranks_improve(was.ranked, now.ranked, passed, passed_now, id, tie_breaks)
}

proof fn ranks_improve(
  was: [Entry],
  now: [Entry],
  x: [Rated],
  y: [Rated],
  id: Text,
  tie_breaks: [TieBreak],
) {
  require ranking.are_ranks_of(was, x, tie_breaks), ranking.are_ranks_of(now, y, tie_breaks)
  require only_one_rose(x, y, id, tie_breaks), now.all_distinct(entry => entry.id)
  claim nobody_overtook(was, now, id)

  prove every entry in was { eligible.is_listed(now, entry.id) }
  prove every mine in was {
    every mine_now in now {
      every other in now {
        if mine.id == id and mine_now.id == id and other.rank < mine_now.rank {
          any earlier in was { earlier.id == other.id and earlier.rank < mine.rank }
        }
      }
    }
  } by {
    if x.first_where(rated => mine.is_for(rated)) is some(me)
        and y.first_where(rated => is_no_worse(rated, me, tie_breaks)) is some(me_now)
        and y.first_where(rated => other.is_for(rated)) is some(rival) {
      prove other.id != id
      prove x.has(rival)
      prove ranking.ranks_above(rival, me_now, tie_breaks)
      ranking.leading_splits(
        ranking.ranked_by(rival, tie_breaks),
        ranking.ranked_by(me, tie_breaks),
        ranking.ranked_by(me_now, tie_breaks),
      )
      prove ranking.ranks_above(rival, me, tie_breaks)
    }
  }
}

proof fn no_more_are_above(was: [Entry], now: [Entry], rank: Int, rank_now: Int) {
  require now.all_distinct(entry => entry.id)
  require every other in now {
    if other.rank < rank_now {
      any earlier in was { earlier.id == other.id and earlier.rank < rank }
    }
  }

  claim now.count(other => other.rank < rank_now) <= was.count(other => other.rank < rank)

  pigeonhole(
    now.filter(other => other.rank < rank_now),
    entry => entry.id,
    was.filter(other => other.rank < rank).map(entry => entry.id),
  )
}

proof fn rank_is_kept(was: EligibleList, now: EligibleList, id: Text) {
  require nobody_overtook(was.ranked, now.ranked, id)
  claim every mine in was.ranked {
    if mine.id == id {
      any entry in now.ranked { entry.id == mine.id and entry.rank <= mine.rank }
    }
  } by {
    if now.ranked.first_where(entry => entry.id == id) is some(mine_now) {
      no_more_are_above(was.ranked, now.ranked, mine.rank, mine_now.rank)
    }
  }
}

proof fn certificate_is_kept(
  was: EligibleList,
  now: EligibleList,
  id: Text,
  number: Int,
  unavailable: [Text],
) {
  require nobody_overtook(was.ranked, now.ranked, id)
  claim if was.certify(number, unavailable) returns names {
    if eligible.is_listed(names, id) { eligible.is_listed(now.certify(number, unavailable), id) }
  }

  spec left = was.ranked.filter(entry => not unavailable.has(entry.id))
  spec left_now = now.ranked.filter(entry => not unavailable.has(entry.id))
  if was.certify(number, unavailable) returns names
      and names.first_where(entry => entry.id == id) is some(mine)
      and now.ranked.first_where(entry => entry.id == id) is some(mine_now) {
    prove left.has(mine) and left.count(other => other.rank < mine.rank) < number
    no_more_are_above(left, left_now, mine.rank, mine_now.rank)
    prove left_now.has(mine_now)
  }
}
