// Who ranks above whom.

import ./ratings { ExactPoints, Rating }
import ./roster { Rated }

// What decides between equal final ratings. The higher amount wins.
pub type TieBreak =
  // The points that the candidate is entitled to, whether or not they fit under the ceiling.
  | preference
  | unaugmented
  // The score in the part at this index, where the first part is 0.
  | score(Int)

// A place on the list. The rank is one more than the number who rank above, as in 1, 2, 2, 4.
pub data Entry { rank: Int, id: Text, rating: Rating }

// A candidate who passed, with the amounts that they're ranked by, most important first.
data Standing { rated: Rated, amounts: List<ExactPoints> }

// Whether an exam of this many parts has the part that's picked, if one is.
internal fn TieBreak.fits(self, parts: Int) -> Bool {
  if self is :score(at) { 0 <= at < parts } else { true }
}

pub spec fn has_picked_scores(rated: Rated, tie_breaks: [TieBreak]) -> Bool {
  every tie_break in tie_breaks { tie_break.fits(rated.candidate.scores.size) }
}

// Returns the best first. The sort is stable, so those who share a rank keep their order.
pub fn rank(passed: [Rated], tie_breaks: [TieBreak]) -> List<Entry> {
  proved require every rated in passed { has_picked_scores(rated, tie_breaks) }

  var standings = passed.map(rated => Standing { rated, amounts: amounts(rated, tie_breaks) })
  standings.sort_with((a, b) => is_ahead(a.amounts, b.amounts))

  var entries = List<Entry>(), rank = 1
  for at, standing in standings {
    if at > 0 and is_ahead(standings[at - 1].amounts, standing.amounts) { rank = at + 1 }
    entries.push(Entry { rank, id: standing.rated.candidate.id, rating: standing.rated.rating })
  }

  entries
}

fn amounts(rated: Rated, tie_breaks: [TieBreak]) -> List<ExactPoints> {
  proved require has_picked_scores(rated, tie_breaks)

  [ExactPoints.of(rated.rating.augmented)] + tie_breaks.map(tie_break => match tie_break {
    :preference => ExactPoints.of(rated.candidate.preference)
    :unaugmented => rated.rating.unaugmented
    :score(at) => ExactPoints.of(rated.candidate.scores[at])
  })
}

// The first amount that differs decides, as letters do in a dictionary.
fn is_ahead(mine: [ExactPoints], theirs: [ExactPoints]) -> Bool {
  for at, amount in mine {
    other = theirs.get(at) else return true
    if amount != other { return amount.is_above(other) }
  }

  false
}
