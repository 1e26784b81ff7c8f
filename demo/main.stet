// Rates seven candidates on an exam of three parts, makes the eligible list, and certifies names.

import eligible { Candidate, Entry, ExamPart }
import ratings { Part, Rounding, Rules, Weight }
import unicode

const rules = Rules {
  passing_mark: 70,
  ceiling: 100,
  rounding: Rounding { places: 2, mode: :half_up },
}

// A written test, an interview and a practical.
const exam = [
  ExamPart { weight: Weight(1, 2) },
  ExamPart { weight: Weight(1, 3) },
  ExamPart { weight: Weight(1, 6) },
]

fn result_row(candidate: Candidate) -> List<Text> {
  parts =
    List.filled_by(exam.size, at => Part { score: candidate.scores[at], weight: exam[at].weight })
  rating = ratings.rate(parts, candidate.preference, rules)
  [
    candidate.id,
    "{rating.unaugmented}",
    if rating.passed { "passed" } else { "failed" },
    "{rating.points_applied}",
    rules.rounding.format(rating.augmented),
  ]
}

fn print_entries(title: Str, entries: [Entry]) {
  rows: List<List<Text>> =
    entries.map(entry => ["{entry.rank}", entry.id, rules.rounding.format(entry.rating.augmented)])
  Console.print("\n{title}")
  Console.print(unicode.format_table(rows, [:right, :left, :right]).trim_end())
}

fn main() {
  candidates = [
    Candidate { id: "Amara", scores: [82, 91, 75.5], preference: 5 },
    // Exactly on the mark, though neither a third nor a sixth ends in decimals.
    Candidate { id: "Bo", scores: [70, 70, 70], preference: 10 },
    // So close that the final rating rounds to the mark, but it isn't a pass.
    Candidate { id: "Chen", scores: [70, 70, 69.98], preference: 10 },
    // Only some of these points fit under the ceiling.
    Candidate { id: "Dara", scores: [98, 96, 99], preference: 5 },
    Candidate { id: "Eli", scores: [88, 79, 93], preference: 0 },
    // The same final rating as Amara's, but with no preference.
    Candidate { id: "Farah", scores: [87, 96, 80.5], preference: 0 },
    // Level with Eli in everything but the interview and the practical, which aren't tie-breaks.
    Candidate { id: "Gus", scores: [88, 82, 87], preference: 0 },
  ]

  var rows: List<List<Text>> = [["Candidate", "Unaugmented", "Result", "Points", "Final"]]
  for candidate in candidates { rows.push(result_row(candidate)) }
  Console.print(unicode.format_table(rows, [:left, :left, :left, :left, :right]).trim_end())

  // Ties are broken by preference, and then by the written test.
  list = eligible.make_list(exam, [:preference, :score(0)], candidates, rules)
  print_entries("The eligible list", list.ranked)
  Console.print("Failed: {list.failed.map(one => one.id).join(", ")}")
  print_entries("Three names", list.certify(3, []))
  print_entries("Three names once Dara is hired, which takes in a tie", list.certify(3, ["Dara"]))
}
