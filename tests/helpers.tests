// The rules, exams and helpers that more than one file of tests uses.

import eligible { Candidate, EligibleList, Entry, ExamPart, Reason }
import ratings { ExactPoints, Part, Points, Rating, Rounding, Rules, Weight }

pub const usual = Rules {
  passing_mark: 70,
  ceiling: 100,
  rounding: Rounding { places: 2, mode: :half_up },
}

pub const up_to_ten = Rules { ..usual, preference_limit: :at_most(10) }

// A written test and an oral, with no maximums or totals.
pub const in_points = [ExamPart { weight: Weight(2, 3) }, ExamPart { weight: Weight(1, 3) }]

pub const with_totals = [
  ExamPart { ..in_points[0], marked: :out_of(80) },
  ExamPart { ..in_points[1], marked: :out_of(25) },
]

// Those totals were given as maximums, so the highest rating is 61.666666...
pub const with_maximums = [
  ExamPart { ..in_points[0], maximum: 80 },
  ExamPart { ..in_points[1], maximum: 25 },
]

// The exam's parts with these scores, as `rate` takes them.
pub fn scored(exam: [ExamPart], scores: [Points]) -> List<Part> {
  List.filled_by(exam.size, at => Part {
    score: scores[at],
    weight: exam[at].weight,
    maximum: exam[at].maximum,
    marked: exam[at].marked,
  })
}

pub fn equal_parts(scores: [Points]) -> List<Part> {
  scores.map(score => Part { score, weight: Weight(1, scores.size) })
}

pub fn sat(id: Str, scores: [Points], preference: Points = 0) -> Candidate {
  Candidate { id, preference, scores }
}

// Nine candidates for `in_points`, with ties of each kind. Only E fails.
pub const nine: List<Candidate> = [
  sat("A", [90, 90]),
  sat("B", [85, 85], 5),
  sat("C", [96, 78]),
  sat("D", [90, 89.99]),
  sat("E", [70, 69.99], 10),
  sat("F", [70, 70]),
  sat("G", [99, 99], 5),
  sat("H", [95, 95], 5),
  sat("I", [98, 98], 10),
]

// A, J and K are at fault, each for another reason.
pub const with_faults: List<Candidate> =
  nine + [sat("K", [650, 60]), sat("J", [80]), sat("A", [90, 900])]

pub fn by_preference() -> EligibleList {
  eligible.make_list(in_points, [:preference, :unaugmented], nine, usual)
}

// Why each identifier is at fault, or nothing if the list is made.
pub fn faults_of(exam: [ExamPart], candidates: [Candidate], rules: Rules) -> List<(Text, Reason)> {
  _ = eligible.make_list(exam, [], candidates, rules) catch :candidates_at_fault(faults) {
    return faults.map(fault => (fault.id, fault.reason))
  }

  []
}

// The unaugmented rating, under rules that refuse nothing themselves.
pub fn sum_of(parts: [Part]) -> ExactPoints {
  rounding = Rounding { places: 6, mode: :down }
  rules = Rules { passing_mark: 0, ceiling: Points.units(Int.max_value()), rounding }
  ratings.rate(parts, 0, rules).unaugmented
}

// All of a rating, as in "98 passed, +2, 100".
pub fn summary(rating: Rating) -> Text {
  outcome = if rating.passed { "passed" } else { "failed" }
  "{rating.unaugmented} {outcome}, +{rating.points_applied}, {ExactPoints.of(rating.augmented)}"
}

// A candidate with their unaugmented and final ratings, as in "B 85 90.00".
pub fn list_row(id: Str, rating: Rating) -> Text {
  "{id} {rating.unaugmented} {usual.rounding.format(rating.augmented)}"
}

pub fn ranks(entries: [Entry]) -> Text {
  entries.map(entry => "{entry.rank} {entry.id}").join(", ")
}

// Starts from the mistake, so that a refusal's words are checked against what really caused them.
pub fn words_of<T, E: Shown>(mistake: fn() -> T fails E) -> Text {
  _ = mistake() catch refusal { return "{refusal}" }
  "not refused"
}
