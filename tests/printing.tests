// What a candidate is shown. A rating that's right but misprinted is appealed like a wrong one.

import eligible { Candidate, ExamPart }
import json
import ratings {
  ExactPoints, Part, Points, Problem, Rounding, Rules, Total, Weight, rate, read_points,
}
import ./helpers { sat, usual, words_of }

fn places_in(printed: Str) -> Int { (printed.cut('.').1 else "").size }

test "every rule pads a rating to its own number of places" {
  rule = Rounding { places: each(0..=6), mode: each(Round.all) }
  whole = ["80", "80.0", "80.00", "80.000", "80.0000", "80.00000", "80.000000"]
  cents = ["0.05", "0.05", "0.05", "0.050", "0.0500", "0.05000", "0.050000"]
  expect rule.format(80) == whole[rule.places]
  expect rule.format(0.05) == cents[rule.places]
  expect rule.format(Points.units(Int.max_value())) == "9223372036854.775807"
}

// Generated Points seldom end in zeros, so this puts some there.
fn ending_in_zeros(points: Points, zeros: Int) -> Points {
  Points.units(points.units - points.units % 10.pow(zeros))
}

type Zeros = Int where 0 <= it <= 8

test "a printed rating reads back, and has extra places only if it needs them" (
  drawn: Points,
  zeros: Zeros,
  rule: Rounding,
) {
  rating = ending_in_zeros(drawn, zeros)
  printed = rule.format(rating)
  expect read_points(printed) == rating
  expect places_in(printed) >= rule.places
  expect places_in(printed) == rule.places or not printed.ends_with("0")
  expect not printed.ends_with(".")
}

test "an amount that ends within six places prints in full, with no padding" (
  drawn: Points,
  zeros: Zeros,
) {
  amount = ending_in_zeros(drawn, zeros)
  printed = "{ExactPoints.of(amount)}"
  expect read_points(printed) == amount
  expect not printed.has('.') or not (printed.ends_with("0") or printed.ends_with("."))
}

test "an amount that's a hair off the mark doesn't print as the mark" {
  denominator = each(2, 3, 1000, Int.max_value())
  (score, expected) = each((Points(69.999999), "69.999999..."), (Points(70.000001), "70.000000..."))
  parts = [
    Part { score, weight: Weight(1, denominator) },
    Part { score: 70, weight: Weight(denominator - 1, denominator) },
  ]

  expect "{ratings.rate(parts, 0, usual).unaugmented}" == expected
}

fn weighted(weights: [Weight]) -> List<Part> { weights.map(weight => Part { score: 80, weight }) }

test "a refusal says what was wrong" {
  expect words_of(() => rate(weighted([Weight(99, 100)]), 0, usual))
    == "the weights add up to less than 1"
  expect words_of(() => rate(weighted([Weight(1, 1), Weight(1, 100)]), 0, usual))
    == "the weights add up to more than 1"
  expect words_of(() => rate(weighted([Weight(1, 2), Weight(1, Int.max_value())]), 0, usual))
    == "the weights have no common denominator below 2^63"
  expect words_of(() => rate(weighted([Weight(1, 1)]), 0, Rules { ..usual, ceiling: 99.995 }))
    == "the ceiling has more decimal places than the rounding rule keeps"
  expect words_of(() => rate(weighted([Weight(1, 1)]), 0, Rules { ..usual, passing_mark: 700 }))
    == "the passing mark is above the ceiling"
  expect words_of(() => rate(weighted([Weight(1, 1)]), 0, Rules { ..usual, ceiling: 79 }))
    == "a score is above its part's maximum or total, or above the ceiling if the part states neither"
  expect words_of(() => rate(weighted([Weight(1, 1)]), 500, usual))
    == "the preference points are above the stated limit or the ceiling"
}

fn out_of(totals: [Total]) -> List<Part> {
  totals.map(total => Part { score: 80, weight: Weight(1, totals.size), marked: :out_of(total) })
}

test "a refusal that comes of a total says what was wrong" {
  expect words_of(() => rate(out_of([79]), 0, usual))
    == "a score is above its part's maximum or total, or above the ceiling if the part states neither"
  expect words_of(() => rate(out_of([80]), 0, Rules { ..usual, ceiling: 99 }))
    == "the ceiling is below 100, which full marks count as in a part that states a total"
  expect words_of(() => rate(out_of([80]), 0, Rules { ..usual, passing_mark: 700, ceiling: 1000 }))
    == "nobody could pass, even with every score at its part's maximum"
  expect words_of(() => rate(out_of([999_983, 999_979, 999_961, 999_959]), 0, usual))
    == "the totals are too varied: what their marks are worth has no common denominator below 2^63"
}

test "no two problems have the same words" {
  expect Set.of(Problem.all.map(problem => "{problem}")).size == Problem.all.size
}

// The words of each refusal that can name this identifier.
fn refusals_naming(id: Str) -> List<Text> {
  exam = [ExamPart { weight: Weight(1, 1) }]
  at_fault: List<List<Candidate>> = [
    [sat(id, [80]), sat(id, [80])],
    [sat(id, [])],
    [sat(id, [800])],
    [sat(id, [80], 500)],
  ]

  at_fault.map(candidates => words_of(() => eligible.make_list(exam, [], candidates, usual)))
    + [words_of(() => eligible.make_list(exam, [], [], usual).certify(1, [id]))]
}

// Reads the codes that follow an identifier back into its characters.
fn characters_after(quoted: Str, words: Str) -> List<Char> {
  rest = words.cut_text(quoted).1 else panic("the words have to quote the identifier")
  if rest.is_empty() or rest.starts_with(": ") { return [] }

  codes = rest.strip_prefix(" (with ") else panic("only codes may follow it")
  codes.cut(')').0.split(' ').map(code => {
    digits = code.strip_prefix("U+") else panic("a code begins with U+")
    expect digits == digits.upper_ascii() and digits.size >= 4
    expect digits.size == 4 or not digits.starts_with("0")
    Char.of(u32(digits.parse_digits(16) else panic("it's in hex"))) else panic("it's a character")
  })
}

test "whatever an identifier has past U+007E can be read from any refusal that names it" (
  characters: List<Char>,
) {
  var id = ""
  for character in characters { id.push_char(character) }

  for words in refusals_naming(id) {
    expect characters_after(json.quote(id), words) == characters.filter(one => Int(one) > 0x7e)
  }
}
