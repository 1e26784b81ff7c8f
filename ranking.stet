// Who ranks above whom.

import ./ratings { Rating }
import ./roster { Rated }

// A place on the list. The rank is one more than the number who rank above, as in 1, 2, 2, 4.
pub data Entry { rank: Int, id: Text, rating: Rating }

// Returns the best first. The sort is stable, so those who share a rank keep their order.
pub fn rank(take passed: List<Rated>) -> List<Entry> {
  passed.sort_with(ranks_above)

  var entries = List<Entry>(), rank = 1
  for at, rated in passed {
    if at > 0 and ranks_above(passed[at - 1], rated) { rank = at + 1 }
    entries.push(Entry { rank, id: rated.candidate.id, rating: rated.rating })
  }

  entries
}

fn ranks_above(a: Rated, b: Rated) -> Bool { a.rating.augmented > b.rating.augmented }
