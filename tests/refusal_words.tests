// The words of each refusal, and how they show an identifier.

import eligible { Candidate, ExamPart, make_list }
import json
import ratings { Part, Problem, Rules, Total, Weight, rate }
import ./helpers { by_preference, in_points, sat, up_to_ten, usual, with_faults, words_of }

fn weighted(weights: [Weight]) -> List<Part> { weights.map(weight => Part { score: 80, weight }) }

test "a refusal says what was wrong" {
  expect words_of(() => rate(weighted([Weight(99, 100)]), 0, usual))
    == "the weights add up to less than 1"
  expect words_of(() => rate(weighted([Weight(1, 1), Weight(1, 100)]), 0, usual))
    == "the weights add up to more than 1"
  expect words_of(() => rate(weighted([Weight(1, 2), Weight(1, Int.max_value())]), 0, usual))
    == "the weights have no common denominator below 2^63"
  expect words_of(() => rate(weighted([Weight(1, 1)]), 0, Rules { ..usual, ceiling: 99.995 }))
    == "the ceiling has more decimal places than the rounding rule keeps"
  expect words_of(() => rate(weighted([Weight(1, 1)]), 0, Rules { ..usual, passing_mark: 700 }))
    == "the passing mark is above the ceiling"
  expect words_of(() => rate(weighted([Weight(1, 1)]), 0, Rules { ..usual, ceiling: 79 }))
    == "a score is above its part's maximum or total, or above the ceiling if the part states neither"
  expect words_of(() => rate(weighted([Weight(1, 1)]), 500, usual))
    == "the preference points are above the stated limit or the ceiling"
}

fn out_of(totals: [Total]) -> List<Part> {
  totals.map(total => Part { score: 80, weight: Weight(1, totals.size), marked: :out_of(total) })
}

test "a refusal that comes of a total says what was wrong" {
  expect words_of(() => rate(out_of([79]), 0, usual))
    == "a score is above its part's maximum or total, or above the ceiling if the part states neither"
  expect words_of(() => rate(out_of([80]), 0, Rules { ..usual, ceiling: 99 }))
    == "the ceiling is below 100, which full marks count as in a part that states a total"
  expect words_of(() => rate(out_of([80]), 0, Rules { ..usual, passing_mark: 700, ceiling: 1000 }))
    == "nobody could pass, even with every score at its part's maximum"
  expect words_of(() => rate(out_of([999_983, 999_979, 999_961, 999_959]), 0, usual))
    == "the totals are too varied: what their marks are worth has no common denominator below 2^63"
}

test "no two problems have the same words" {
  expect Set.of(Problem.all.map(problem => "{problem}")).size == Problem.all.size
}

test "a list's refusal says what was wrong" {
  expect words_of(() => make_list(in_points, [], [], Rules { ..usual, passing_mark: 700 }))
    == "the passing mark is above the ceiling"
  expect words_of(() => make_list(in_points, [:score(2)], [], usual))
    == "a tie-break picks a part that the exam doesn't have"
  expect words_of(() => make_list(in_points, [], with_faults, usual)).split_text("; ").list() == [
    `candidate "A": the identifier is used more than once`,
    `candidate "J": the number of scores isn't the number of parts`,
    `candidate "K": a score is above its part's maximum or total, or above the ceiling if the part states neither`,
  ]
}

test "a fault in the preference points says what was wrong" {
  expect words_of(() => make_list(in_points, [], [sat("C", [70, 70], 50)], up_to_ten))
    == `candidate "C": the preference points are above the stated limit or the ceiling`
}

test "a certificate's refusal says what was wrong" {
  expect words_of(() => by_preference().certify(0, [])) == "the number of names is below 1"
  expect words_of(() => by_preference().certify(3, ["i", "I ", ""]))
    == `given as unavailable, but not on the list: "", "I ", "i"`
}

test "a refusal's words show an identifier that's blank, or has a line break" {
  words = words_of(() => make_list(in_points, [], [sat("A\n", [80]), sat("", [80])], usual))
  expect words.split(';').list() == [
    `candidate "": the number of scores isn't the number of parts`,
    ` candidate "A\n": the number of scores isn't the number of parts`,
  ]
}

test "a refusal gives the codes of an identifier's characters past U+007E" {
  expect words_of(() => by_preference().certify(3, ["\u{feff}A"]))
    .ends_with("\"\u{feff}A\" (with U+FEFF)")
  expect words_of(() => by_preference().certify(3, ["A\u{a0}\u{1f600}"]))
    .ends_with(`" (with U+00A0 U+1F600)`)
  expect words_of(() => by_preference().certify(3, ["Q"])).ends_with(`"Q"`)
  expect words_of(() => by_preference().certify(3, ["~", "A\u{7f}"]))
    .ends_with(`" (with U+007F), "~"`)
  expect words_of(() => make_list(in_points, [], [sat("Jos\u{e9}", [80])], usual))
    == "candidate \"Jos\u{e9}\" (with U+00E9): the number of scores isn't the number of parts"
}

// The words of each refusal that can name this identifier.
fn refusals_naming(id: Str) -> List<Text> {
  exam = [ExamPart { weight: Weight(1, 1) }]
  at_fault: List<List<Candidate>> = [
    [sat(id, [80]), sat(id, [80])],
    [sat(id, [])],
    [sat(id, [800])],
    [sat(id, [80], 500)],
  ]

  at_fault.map(candidates => words_of(() => make_list(exam, [], candidates, usual)))
    + [words_of(() => make_list(exam, [], [], usual).certify(1, [id]))]
}

// Reads the codes that follow an identifier back into its characters.
fn characters_after(quoted: Str, words: Str) -> List<Char> {
  rest = words.cut_text(quoted).1 else panic("the words have to quote the identifier")
  if rest.is_empty() or rest.starts_with(": ") { return [] }

  codes = rest.strip_prefix(" (with ") else panic("only codes may follow it")
  codes.cut(')').0.split(' ').map(code => {
    digits = code.strip_prefix("U+") else panic("a code begins with U+")
    expect digits == digits.upper_ascii() and digits.size >= 4
    expect digits.size == 4 or not digits.starts_with("0")
    Char.of(u32(digits.parse_digits(16) else panic("it's in hex"))) else panic("it's a character")
  })
}

test "whatever an identifier has past U+007E can be read from any refusal that names it" (
  characters: List<Char>,
) {
  var id = ""
  for character in characters { id.push_char(character) }

  for words in refusals_naming(id) {
    expect characters_after(json.quote(id), words) == characters.filter(one => Int(one) > 0x7e)
  }
}
