// Why sorting the standings, and numbering them in one pass, gives the right ranks.

part of ranking

proof fn amounts_compare(a: ExactPoints, b: ExactPoints) {
  claim (a != b) == (exceeds(a, b) or exceeds(b, a))
  claim not (exceeds(a, b) and exceeds(b, a))

  if a.is_quotient(b.dividend(), b.divisor) { exact.equal_values_are_equal(a, b) }
}

proof fn leading_is_one_way(a: [ExactPoints], b: [ExactPoints]) {
  decreases a.size
  claim not (leads(a, b) and leads(b, a))

  if a.size > 0 and b.size > 0 { leading_is_one_way(a[1..], b[1..]) }
}

// Whoever has no higher amount than another can't lead them.
pub proof fn no_higher_never_leads(a: [ExactPoints], b: [ExactPoints]) {
  require a.size == b.size, every at in 0..a.size { not exceeds(a[at], b[at]) }
  decreases a.size
  claim not leads(a, b)

  if a.size > 0 { no_higher_never_leads(a[1..], b[1..]) }
}

// If `a` leads `c`, then anyone else is behind `a` or ahead of `c`.
pub proof fn leading_splits(a: [ExactPoints], b: [ExactPoints], c: [ExactPoints]) {
  decreases a.size
  claim if leads(a, c) { leads(a, b) or leads(b, c) }

  if a.size > 0 and b.size > 0 and c.size > 0 { leading_splits(a[1..], b[1..], c[1..]) }
}

proof fn leading_is_an_order(standings: [Standing]) {
  claim is_strict_weak_order(standings, (a, b) => leads(a.amounts, b.amounts))

  prove every a in standings {
    every b in standings {
      not (leads(a.amounts, b.amounts) and leads(b.amounts, a.amounts))
    }
  } by {
    leading_is_one_way(a.amounts, b.amounts)
  }

  prove every a in standings {
    every b in standings {
      every c in standings {
        not leads(a.amounts, c.amounts)
          or leads(a.amounts, b.amounts)
          or leads(b.amounts, c.amounts)
      }
    }
  } by {
    leading_splits(a.amounts, b.amounts, c.amounts)
  }
}

// Whether nobody leads anyone before them, and those who tie are in order of identifier.
spec fn is_best_first(standings: [Standing]) -> Bool {
  every j in 0..standings.size {
    every i in 0..j {
      not leads(standings[j].amounts, standings[i].amounts)
        and (leads(standings[i].amounts, standings[j].amounts)
          or standings[i].rated.candidate.id < standings[j].rated.candidate.id)
    }
  }
}

spec fn rank_at(standings: [Standing], at: Int) -> Int {
  decreases at
  claim 1 <= result <= max(at, 0) + 1

  if at <= 0 or at >= standings.size { return 1 }
  if leads(standings[at - 1].amounts, standings[at].amounts) {
    at + 1
  } else {
    rank_at(standings, at - 1)
  }
}

spec fn is_numbering(entries: [Entry], standings: [Standing]) -> Bool {
  entries.size == standings.size and every at in 0..entries.size {
    entries[at].is_for(standings[at].rated) and entries[at].rank == rank_at(standings, at)
  }
}

// Those who lead someone fill just the places before the first that has their rank.
proof fn leaders_come_first(standings: [Standing], i: Int, j: Int) {
  require is_best_first(standings), 0 <= i < standings.size, 0 <= j < standings.size
  decreases j
  claim leads(standings[i].amounts, standings[j].amounts) == (i < rank_at(standings, j) - 1)

  if i < j {
    leaders_come_first(standings, i, j - 1)
    leading_splits(standings[i].amounts, standings[j - 1].amounts, standings[j].amounts)
  }
}

proof fn ranks_follow_leads(standings: [Standing], i: Int, j: Int) {
  require is_best_first(standings), 0 <= i < standings.size, 0 <= j < standings.size
  claim (rank_at(standings, i) < rank_at(standings, j))
    == leads(standings[i].amounts, standings[j].amounts)

  leaders_come_first(standings, i, j)
}

proof fn count_is_a_prefix(entries: [Entry], rank: Int) {
  require 1 <= rank <= entries.size + 1
  require every i in 0..entries.size { (entries[i].rank < rank) == (i < rank - 1) }
  claim entries.count(other => other.rank < rank) == rank - 1
}

proof fn numbering_is_a_ranking(entries: [Entry], standings: [Standing]) {
  require is_best_first(standings), is_numbering(entries, standings)
  claim is_ranking(entries)

  prove every j in 0..entries.size {
    every i in 0..j {
      entries[i].rank < entries[j].rank
        or (entries[i].rank == entries[j].rank and entries[i].id < entries[j].id)
    }
  } by {
    ranks_follow_leads(standings, i, j)
  }

  prove every j in 0..entries.size {
    entries[j].rank == 1 + entries.count(other => other.rank < entries[j].rank)
  } by {
    count_is_a_prefix(entries, entries[j].rank)
  }
}

proof fn numbering_ranks_them(
  entries: [Entry],
  standings: [Standing],
  unsorted: [Standing],
  passed: [Rated],
  tie_breaks: [TieBreak],
) {
  require is_best_first(standings), is_numbering(entries, standings)
  require is_permutation(standings, unsorted),
    unsorted.size == passed.size,
    roster.is_in_order(passed)
  require every at in 0..passed.size {
    unsorted[at].rated == passed[at] and unsorted[at].amounts == ranked_by(passed[at], tie_breaks)
  }

  claim are_ranks_of(entries, passed, tie_breaks) and entries.all_distinct(entry => entry.id)

  prove every at in 0..entries.size {
    every rated in passed {
      if entries[at].id == rated.candidate.id {
        standings[at].amounts == ranked_by(rated, tie_breaks)
      }
    }
  }

  prove every i in 0..entries.size {
    every j in 0..entries.size {
      (entries[i].rank < entries[j].rank) == leads(standings[i].amounts, standings[j].amounts)
    }
  } by {
    ranks_follow_leads(standings, i, j)
  }
}
