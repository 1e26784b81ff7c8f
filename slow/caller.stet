// Gives each public function any input, and relies on its claims. caller.sh releases this from a
// separate project.

import eligible { Candidate, EligibleList, Entry, ExamPart, TieBreak }
import ratings { ExactPoints, Part, Points, Rating, Rounding, Rules, Total, Weight }

fn read(text: Str) -> Points? {
  claim if text == fixed_point_text(87_250_000, 6) { result == 87.25 }
  claim never panics
  claim terminates

  ratings.read_points(text)
}

fn weigh(numerator: Int, denominator: Int) -> Weight? {
  claim if result is some(weight) { weight.numerator == numerator }
  claim never panics
  claim terminates

  Weight.of(numerator, denominator)
}

fn rate(parts: [Part], preference: Points, rules: Rules) -> Rating {
  claim if succeeds { ratings.are_within_maximums(parts, rules.ceiling) }
  claim if succeeds { preference <= rules.ceiling }
  claim if succeeds {
    result.follows(preference, rules) and result.augmented <= rules.ceiling
  }

  claim never panics
  claim terminates

  ratings.rate(parts, preference, rules)
}

fn show(rating: Rating, rule: Rounding) -> (Text, Text) {
  claim never panics

  ("{rating.unaugmented}", rule.format(rating.augmented))
}

fn make_list(
  exam: [ExamPart],
  tie_breaks: [TieBreak],
  candidates: [Candidate],
  rules: Rules,
) -> EligibleList {
  claim if fails :exam(problem) { problem is not :score_above_maximum }
  claim if succeeds {
    every one in result.failed { not one.rating.passed }
  }

  claim never panics
  claim terminates

  eligible.make_list(exam, tie_breaks, candidates, rules)
}

fn certify(list: EligibleList, number: Int, unavailable: [Text]) -> List<Entry> {
  claim if succeeds {
    every named in result { named.rating.passed and not unavailable.has(named.id) }
  }

  claim never panics
  claim terminates

  list.certify(number, unavailable)
}

fn main() {
  rules = Rules { passing_mark: 70, ceiling: 100, rounding: Rounding { places: 2, mode: :half_up } }
  score = read("60") else panic("it's a number")
  weight = weigh(1, 1) else panic("it's a share")
  marked = ratings.Marking.out_of(Total.of(80) else panic("it's a total"))
  Console.print(show(rate([Part { score, weight, marked }], 5, rules), rules.rounding).1)

  candidates = [Candidate { id: "A", preference: 5, scores: [score] }]
  list = make_list([ExamPart { weight, marked }], [:preference], candidates, rules)
  Console.print(certify(list, 1, [])[0].id)
}
