// Makes lists of 100,000 and certificates from them, which have to take seconds at most. The claims
// say nothing of time, and generated lists are short.

import eligible { Candidate, CertificateProblem, EligibleList, ExamPart, TieBreak }
import ratings { Points, Rounding, Rules, Weight }

const count = 100_000

const rules = Rules {
  passing_mark: 70,
  ceiling: 100,
  rounding: Rounding { places: 2, mode: :half_up },
}

const exam = [ExamPart { weight: Weight(2, 3) }, ExamPart { weight: Weight(1, 3) }]
const tie_breaks: List<TieBreak> = [:preference, :unaugmented, :score(0), :score(1)]

fn id(number: Int) -> Text { "candidate-{number.zero_pad(6)}" }

// The candidates are given out of order, each with an oral of 80 and so many millionths.
fn list_with(millionths: fn(Int) -> Int) -> EligibleList {
  candidates = List.filled_by(count, at => {
    number = at * 7919 % count
    oral = Points.units(80_000_000 + millionths(number))
    Candidate { id: id(number), preference: 5, scores: [80, oral] }
  })

  eligible.make_list(exam, tie_breaks, candidates, rules)
}

fn all_tie() -> Bool {
  list = list_with(_ => 0)
  certificate = list.certify(1, List.filled_by(count / 2, at => id(2 * at)))
  list.ranked.map(entry => (entry.rank, entry.id)) == List.filled_by(count, at => (1, id(at)))
    and certificate.map(entry => entry.id) == List.filled_by(count / 2, at => id(2 * at + 1))
}

fn none_tie() -> Bool {
  list = list_with(number => count - number)
  certificate = list.certify(count / 4, List.filled_by(count / 2, at => id(at)))
  list.ranked.map(entry => (entry.rank, entry.id)) == List.filled_by(count, at => (at + 1, id(at)))
    and certificate == list.ranked[count / 2..count / 2 + count / 4]
}

fn all_are_at_fault() -> Bool {
  _ = list_with(_ => 720_000_000) catch :candidates_at_fault(faults) {
    return faults.map(fault => fault.id) == List.filled_by(count, at => id(at))
  }

  false
}

fn all_are_strangers() -> Bool {
  strangers = List.filled_by(count, at => id(count + at))
  _ = list_with(_ => 0).certify(1, strangers.reversed()) catch CertificateProblem.not_on_list(ids) {
    return ids == strangers
  }

  false
}

fn is_right_and_quick<E>(name: Str, run: fn() -> Bool fails E) -> Bool {
  start = Clock.monotonic()
  is_right = run()
  taken = Clock.monotonic() - start
  Console.print("{name}: {if is_right { "right" } else { "wrong" }}, in {taken}")
  is_right and taken < 10s
}

fn main() -> u8 {
  results = [
    is_right_and_quick("all tie", all_tie),
    is_right_and_quick("none tie", none_tie),
    is_right_and_quick("all are at fault", all_are_at_fault),
    is_right_and_quick("all are strangers", all_are_strangers),
  ]

  if results.has(false) { 1 } else { 0 }
}
