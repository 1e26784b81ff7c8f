// Who ranks above whom.

part proofs/standings

import ./exact
import ./ratings { ExactPoints, Rating }
import ./roster { Rated }

// What decides between equal final ratings. The higher amount wins.
pub type TieBreak =
  // The points that the candidate is entitled to, whether or not they fit under the ceiling.
  | preference
  | unaugmented
  // The score in the part at this index, where the first part is 0.
  | score(Int)

// A place on the list. The rank is one more than the number who rank above, as in 1, 2, 2, 4.
pub data Entry { rank: Int, id: Text, rating: Rating }

// A candidate who passed, with the amounts that they're ranked by, most important first.
data Standing { rated: Rated, amounts: List<ExactPoints> }

// Whether an exam of this many parts has the part that's picked, if one is.
internal fn TieBreak.fits(self, part_count: Int) -> Bool {
  if self is :score(at) { 0 <= at < part_count } else { true }
}

pub spec fn has_picked_scores(rated: Rated, tie_breaks: [TieBreak]) -> Bool {
  every tie_break in tie_breaks { tie_break.fits(rated.candidate.scores.size) }
}

// Whether `a` has the higher final rating, or wins the first tie-break that tells the two apart.
pub spec fn ranks_above(a: Rated, b: Rated, tie_breaks: [TieBreak]) -> Bool {
  opaque

  leads(ranked_by(a, tie_breaks), ranked_by(b, tie_breaks))
}

// The final rating, and then the amount for each tie-break.
pub spec fn ranked_by(rated: Rated, tie_breaks: [TieBreak]) -> [ExactPoints] {
  [ExactPoints.of(rated.rating.augmented)] + tie_breaks.map(tie_break => match tie_break {
    :preference => ExactPoints.of(rated.candidate.preference)
    :unaugmented => rated.rating.unaugmented
    :score(at) => ExactPoints.of(rated.candidate.scores.get(at) else 0)
  })
}

// Whether `a` has the higher amount, where the two first differ in value.
pub spec fn leads(a: [ExactPoints], b: [ExactPoints]) -> Bool {
  decreases a.size

  if a.size == 0 or b.size == 0 { return a.size > 0 }
  if exceeds(a[0], b[0]) { return true }
  not exceeds(b[0], a[0]) and leads(a[1..], b[1..])
}

pub spec fn exceeds(a: ExactPoints, b: ExactPoints) -> Bool {
  opaque

  a.dividend() * b.divisor > b.dividend() * a.divisor
}

internal spec fn Entry.is_for(self, rated: Rated) -> Bool {
  @id == rated.candidate.id and @rating == rated.rating
}

// Whether the entries are in order of rank and then of identifier, and each rank is one more than
// the number who rank above.
pub spec fn is_ranking(entries: [Entry]) -> Bool {
  (every j in 0..entries.size {
    every i in 0..j {
      entries[i].rank < entries[j].rank
        or (entries[i].rank == entries[j].rank and entries[i].id < entries[j].id)
    }
  })
    and every entry in entries {
      entry.rank == 1 + entries.count(other => other.rank < entry.rank)
    }
}

// Whether the entries are for just these candidates, and one has a better rank than another exactly
// when the final ratings and the tie-breaks say so.
pub spec fn are_ranks_of(entries: [Entry], passed: [Rated], tie_breaks: [TieBreak]) -> Bool {
  (every rated in passed {
    any entry in entries { entry.is_for(rated) }
  })
    and (every entry in entries {
      any rated in passed { entry.is_for(rated) }
    })
    and every a in entries {
      every b in entries {
        every x in passed {
          every y in passed {
            if a.id == x.candidate.id and b.id == y.candidate.id {
              (a.rank < b.rank) == ranks_above(x, y, tie_breaks)
            }
          }
        }
      }
    }
}

// Returns the best first. The sort is stable, so those who share a rank keep their order.
pub fn rank(passed: [Rated], tie_breaks: [TieBreak]) -> List<Entry> {
  proved require every rated in passed { has_picked_scores(rated, tie_breaks) }
  proved require roster.is_in_order(passed)
  claim is_ranking(result) and result.all_distinct(entry => entry.id)
  claim are_ranks_of(result, passed, tie_breaks)

  unsorted = passed.map(rated => Standing { rated, amounts: amounts(rated, tie_breaks) })
  standings = best_first(unsorted)
  entries = number(standings)
  proof numbering_is_a_ranking(entries, standings)
  proof numbering_ranks_them(entries, standings, unsorted, passed, tie_breaks)
  entries
}

fn best_first(unsorted: [Standing]) -> List<Standing> {
  proved require every j in 0..unsorted.size {
    every i in 0..j {
      unsorted[i].rated.candidate.id < unsorted[j].rated.candidate.id
    }
  }

  claim is_permutation(result, unsorted) and is_best_first(result)

  var standings = copy unsorted
  proof leading_is_an_order(unsorted)
  standings.sort_with((a, b) => is_ahead(a.amounts, b.amounts))
  standings
}

fn number(standings: [Standing]) -> List<Entry> {
  claim is_numbering(result, standings)

  var entries = List<Entry>(), rank = 1
  for at, standing in standings {
    invariant entries.size == at and rank == rank_at(standings, at - 1)

    if at > 0 and is_ahead(standings[at - 1].amounts, standing.amounts) { rank = at + 1 }
    entries.push(Entry { rank, id: standing.rated.candidate.id, rating: standing.rated.rating })
  }

  entries
}

fn amounts(rated: Rated, tie_breaks: [TieBreak]) -> List<ExactPoints> {
  proved require has_picked_scores(rated, tie_breaks)
  claim result == ranked_by(rated, tie_breaks)

  [ExactPoints.of(rated.rating.augmented)] + tie_breaks.map(tie_break => match tie_break {
    :preference => ExactPoints.of(rated.candidate.preference)
    :unaugmented => rated.rating.unaugmented
    :score(at) => ExactPoints.of(rated.candidate.scores[at])
  })
}

// The first amount that differs decides, as letters do in a dictionary.
fn is_ahead(mine: [ExactPoints], theirs: [ExactPoints]) -> Bool {
  claim result == leads(mine, theirs)
  claim never panics
  claim terminates

  for at, amount in mine {
    // The amounts so far were equal, so the rest decide.
    invariant at <= theirs.size and leads(mine, theirs) == leads(mine[at..], theirs[at..])

    other = theirs.get(at) else return true
    proof amounts_compare(amount, other)
    if amount != other { return amount.is_above(other) }
  }

  false
}
