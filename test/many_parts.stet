// Rates an exam of ten million parts. The claims say nothing of time or memory, nor of a call that
// a new `require` would turn away, and generated exams are short.

import ratings { Part, Points, Rounding, Rules, Weight }

const count = 10_000_000

fn main() -> u8 {
  rules = Rules { passing_mark: 70, ceiling: 100, rounding: Rounding { places: 2, mode: :half_up } }

  // The scores rise from 65 by a millionth each, so their mean is half a millionth under the mark.
  var parts = List.filled_by(count, at => Part {
    score: Points.units(65_000_000 + at),
    weight: Weight(1, count),
  })

  rating = ratings.rate(parts, 5, rules)
  found = "{rating.unaugmented} {rating.passed} {rules.rounding.format(rating.augmented)}"
  Console.print(found)
  if found != "69.999999... false 70.00" { return 1 }

  if not finds_a_slip(edit parts, rules) { return 1 }

  // Twice those scores, out of 200, are the same percentages.
  for at in 0..count {
    parts[at].score = Points.units(2 * (65_000_000 + at))
    parts[at].marked = :out_of(200)
  }

  if ratings.rate(parts, 5, rules) == rating and finds_a_slip(edit parts, rules) { 0 } else { 1 }
}

// A slip is found even in the very last part.
fn finds_a_slip(edit parts: [Part], rules: Rules) -> Bool {
  parts[count - 1].score = 750
  _ = ratings.rate(parts, 5, rules) catch problem { return problem is :score_above_maximum }
  false
}
