// Rates five candidates on an exam of three parts, and prints the results.

import ratings { Part, Points, Rounding, Rules, Weight }
import unicode

data Candidate {
  name: Str,
  written: Points,
  interview: Points,
  practical: Points,
  preference: Points,
}

const rules = Rules {
  passing_mark: 70,
  ceiling: 100,
  rounding: Rounding { places: 2, mode: :half_up },
}

fn result_row(candidate: Candidate) -> List<Text> {
  parts = [
    Part { score: candidate.written, weight: Weight(1, 2) },
    Part { score: candidate.interview, weight: Weight(1, 3) },
    Part { score: candidate.practical, weight: Weight(1, 6) },
  ]

  rating = ratings.rate(parts, candidate.preference, rules)
  [
    candidate.name,
    "{rating.unaugmented}",
    if rating.passed { "passed" } else { "failed" },
    "{rating.points_applied}",
    rules.rounding.format(rating.augmented),
  ]
}

fn main() {
  candidates = [
    Candidate { name: "Amara", written: 82, interview: 91, practical: 75.5, preference: 5 },
    // Exactly on the mark, though neither a third nor a sixth ends in decimals.
    Candidate { name: "Bo", written: 70, interview: 70, practical: 70, preference: 10 },
    // So close that the final rating rounds to the mark, but it isn't a pass.
    Candidate { name: "Chen", written: 70, interview: 70, practical: 69.98, preference: 10 },
    // Only some of these points fit under the ceiling.
    Candidate { name: "Dara", written: 98, interview: 96, practical: 99, preference: 5 },
    Candidate { name: "Eli", written: 88, interview: 79, practical: 93, preference: 0 },
  ]

  var rows: List<List<Text>> = [["Candidate", "Unaugmented", "Result", "Points", "Final"]]
  for candidate in candidates { rows.push(result_row(candidate)) }
  Console.print(unicode.format_table(rows, [:left, :left, :left, :left, :right]).trim_end())
}
