// Who ranks above whom.

import ./ratings { ExactPoints, Rating }
import ./roster { Rated }

// What decides between equal final ratings. The higher amount wins.
pub type TieBreak =
  // The points that the candidate is entitled to, whether or not they fit under the ceiling.
  | preference
  | unaugmented
  // The score in the part at this index, where the first part is 0.
  | score(Int)

// A place on the list. The rank is one more than the number who rank above, as in 1, 2, 2, 4.
pub data Entry { rank: Int, id: Text, rating: Rating }

// Whether an exam of this many parts has every part that's picked.
pub fn are_usable(tie_breaks: [TieBreak], parts: Int) -> Bool {
  not tie_breaks.any(tie_break => tie_break is :score(at) and not (0 <= at < parts))
}

// Returns the best first. The sort is stable, so those who share a rank keep their order.
pub fn rank(take passed: List<Rated>, tie_breaks: [TieBreak]) -> List<Entry> {
  passed.sort_with((a, b) => ranks_above(a, b, tie_breaks))

  var entries = List<Entry>(), rank = 1
  for at, rated in passed {
    if at > 0 and ranks_above(passed[at - 1], rated, tie_breaks) { rank = at + 1 }
    entries.push(Entry { rank, id: rated.candidate.id, rating: rated.rating })
  }

  entries
}

fn ranks_above(a: Rated, b: Rated, tie_breaks: [TieBreak]) -> Bool {
  if a.rating.augmented != b.rating.augmented { return a.rating.augmented > b.rating.augmented }

  for tie_break in tie_breaks {
    (mine, theirs) = (amount(a, tie_break), amount(b, tie_break))
    if mine != theirs { return mine.is_above(theirs) }
  }

  false
}

fn amount(rated: Rated, tie_break: TieBreak) -> ExactPoints {
  match tie_break {
    :preference => ExactPoints.of(rated.candidate.preference)
    :unaugmented => rated.rating.unaugmented
    :score(at) => ExactPoints.of(rated.candidate.scores[at])
  }
}
