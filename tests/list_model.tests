// Compares lists and certificates with README.md's rules for them, worked by counting and with no
// sorting.

import eligible {
  Candidate, CertificateProblem, EligibleList, Entry, ExamPart, Fault, ListProblem, Reason,
  TieBreak, Unranked,
}
import ratings { Part, Points, Rating, Rounding, Rules, Weight }

// With so few values, and whole ratings, there are ties of every kind, and ratings at the ceiling.
const rules = Rules {
  passing_mark: 1,
  ceiling: 4,
  rounding: Rounding { places: 0, mode: :half_up },
}

const exam = [ExamPart { weight: Weight(2, 3) }, ExamPart { weight: Weight(1, 3), maximum: 5 }]

// These are in order of character code.
const ids: List<Text> = ["", "A", "A ", "B10", "B9", "C", "Z", "a", "b", "\u{e9}"]

type IdAt = Int where 0 <= it < 10
type Few = Int where 0 <= it <= 4
type Pick = preference | unaugmented | written | oral
data Draw { id: IdAt, written: Few, oral: Few, preference: Few }

fn points(whole: Int) -> Points { Points.units(whole * 1_000_000) }

fn Draw.candidate(self) -> Candidate {
  scores = [points(@written), points(@oral)]
  Candidate { id: ids[@id], preference: points(@preference), scores }
}

fn Draw.rating(self) -> Rating {
  parts = [
    Part { score: points(@written), weight: Weight(2, 3) },
    Part { score: points(@oral), weight: Weight(1, 3), maximum: 5 },
  ]

  ratings.rate(parts, points(@preference), rules)
}

// Of two candidates, the one whose amounts are greater, from first to last, ranks above.
fn Draw.amounts(self, picks: [Pick]) -> List<Int> {
  [@rating().augmented.units] + picks.map(pick => match pick {
    :preference => Int(@preference)
    :unaugmented => 2 * @written + @oral
    :written => Int(@written)
    :oral => Int(@oral)
  })
}

fn tie_breaks(picks: [Pick]) -> List<TieBreak> {
  picks.map(pick => match pick {
    :preference => TieBreak.preference
    :unaugmented => TieBreak.unaugmented
    :written => TieBreak.score(0)
    :oral => TieBreak.score(1)
  })
}

fn list_of(draws: [Draw], picks: [Pick]) -> EligibleList {
  eligible.make_list(exam, tie_breaks(picks), draws.map(draw => draw.candidate()), rules)
}

fn first_of_each_id(draws: [Draw]) -> List<Draw> {
  var kept = List<Draw>()
  for draw in draws {
    if not kept.any(other => other.id == draw.id) { kept.push(draw) }
  }

  kept
}

fn with_id(draws: [Draw], id: Str) -> List<Draw> { draws.filter(draw => ids[draw.id] == id) }

test "a list matches the model" (drawn: List<Draw>, picks: List<Pick>) {
  draws = first_of_each_id(drawn)
  in_order = ids.flat_map(id => with_id(draws, id))
  passed = in_order.filter(draw => draw.rating().passed)
  entries = passed.map(draw => Entry {
    rank: 1 + passed.count(other => other.amounts(picks) > draw.amounts(picks)),
    id: ids[draw.id],
    rating: draw.rating(),
  })

  var ranked = List<Entry>()
  for rank in 1..=entries.size { ranked.append(entries.filter(entry => entry.rank == rank)) }

  failed = in_order.filter(draw => not draw.rating().passed)
  list = list_of(draws, picks)
  expect list.ranked == ranked
  expect list.failed == failed.map(draw => Unranked { id: ids[draw.id], rating: draw.rating() })
  expect list_of(draws.reversed(), picks) == list
}

test "a list from scores out of totals is the list from their percentages" (
  drawn: List<Draw>,
  picks: List<Pick>,
) {
  with_totals = [
    ExamPart { ..exam[0], marked: :out_of(4) },
    ExamPart { ..exam[1], marked: :out_of(8) },
  ]
  as_marked = first_of_each_id(drawn).map(draw => draw.candidate())
  percentages = as_marked.map(one => Candidate {
    ..one,
    scores: [
      Points.units(one.scores[0].units * 100 / 4),
      Points.units(one.scores[1].units * 100 / 8),
    ],
  })

  out_of_100 = Rules { ..rules, passing_mark: 25, ceiling: 100 }
  plain = exam.map(part => ExamPart { weight: part.weight })
  expect eligible.make_list(with_totals, tie_breaks(picks), as_marked, out_of_100)
    == eligible.make_list(plain, tie_breaks(picks), percentages, out_of_100)
}

test "a certificate matches the model" (
  drawn: List<Draw>,
  picks: List<Pick>,
  number: Few,
  away: List<IdAt>,
) {
  list = list_of(first_of_each_id(drawn), picks)
  given = away.map(at => ids[at])
  strangers = ids.filter(id => given.has(id) and not list.ranked.any(entry => entry.id == id))
  if number < 1 {
    expect list.certify(number, given) fails :number_below_one
    return
  }

  if not strangers.is_empty() {
    expect list.certify(number, given) fails CertificateProblem.not_on_list(strangers)
  }

  available = list.ranked.filter(entry => not given.has(entry.id))
  expect list.certify(number, given.filter(id => not strangers.has(id)))
    == available.filter(entry => available.count(other => other.rank < entry.rank) < number)
}

test "doing better never costs a rank or a certificate" (
  me: Draw,
  raise: Draw,
  others: List<Draw>,
  picks: List<Pick>,
  number: Few,
) {
  better = Draw {
    id: me.id,
    written: max(me.written, raise.written),
    oral: max(me.oral, raise.oral),
    preference: max(me.preference, raise.preference),
  }

  before = list_of(first_of_each_id([me] + others), picks)
  after = list_of(first_of_each_id([better] + others), picks)
  if before.ranked.first_where(entry => entry.id == ids[me.id]) is some(mine) {
    expect after.ranked.any(entry => entry.id == mine.id and entry.rank <= mine.rank)
    if before.certify(number + 1, []).has(mine) {
      expect after.certify(number + 1, []).any(entry => entry.id == mine.id)
    }
  }
}

// The written test's maximum is 4, and the oral's 5.
type Score = Int where 3 <= it <= 6

// The limit that's stated is 3.
type Preference = Int where 2 <= it <= 4

data Row { id: IdAt, scores: List<Score>, preference: Preference }

fn reason(rows: [Row]) -> Reason? {
  if rows.size > 1 { return :repeated_id }
  row = try rows.first()
  [written, oral] = row.scores else return :wrong_number_of_scores
  if written > 4 or oral > 5 { return :score_above_maximum }
  if row.preference > 3 { :preference_above_limit } else { none }
}

test "a refusal matches the model" (drawn: List<(IdAt, Score, Score, List<Score>?, Preference)>) {
  rows = drawn.map(((id, written, oral, odd, preference)) => {
    Row { id, scores: odd else [written, oral], preference }
  })

  faults = ids.filter_map(id => {
    Fault { id, reason: try reason(rows.filter(row => ids[row.id] == id)) }
  })

  given = rows.map(row => Candidate {
    id: ids[row.id],
    preference: points(row.preference),
    scores: row.scores.map(score => points(score)),
  })

  limited = Rules { ..rules, preference_limit: :at_most(3) }
  for order in [given, given.reversed()] {
    if faults.is_empty() {
      expect eligible.make_list(exam, [], order, limited) succeeds
    } else {
      expect eligible.make_list(exam, [], order, limited) fails ListProblem.candidates_at_fault(
        faults
      )
    }
  }
}
