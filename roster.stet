// Rates all of the candidates who sat an exam, or none of them.

import ./ratings { Part, Points, Rating, Rules, Weight }
import ./refusals { Fault, ListProblem, Reason }

// What's the same about a part for every candidate. The fields mean what they do in a Part.
pub data ExamPart { weight: Weight, maximum: Points? = none }

pub data Candidate {
  id: Text,
  // What they're entitled to if they pass, which may be 0.
  preference: Points,
  // A score for each of the exam's parts, in the same order.
  scores: List<Points>,
}

pub data Rated { candidate: Candidate, rating: Rating }

internal fn ExamPart.scored(self, score: Points) -> Part {
  Part { score, weight: @weight, maximum: @maximum }
}

// Whether the identifiers rise, so that none is there twice.
pub spec fn is_in_order(everyone: [Rated]) -> Bool {
  every j in 0..everyone.size {
    every i in 0..j { everyone[i].candidate.id < everyone[j].candidate.id }
  }
}

// Refuses rules or weights that `rate` would. No score of 0 is above its maximum, so whatever is
// wrong with a blank paper is wrong with the exam.
pub fn check_exam(exam: [ExamPart], rules: Rules) fails ListProblem {
  _ = ratings.rate(exam.map(part => part.scored(0)), 0, rules) catch problem { fail :exam(problem) }
}

// Returns the candidates in order of identifier, each with the rating that they'd get alone.
pub fn rate_all(exam: [ExamPart], candidates: [Candidate], rules: Rules) -> List<Rated>
    fails ListProblem {
  claim if succeeds { is_in_order(result) }
  claim if succeeds {
    every rated in result { rated.candidate.scores.size == exam.size }
  }

  faults = find_faults(exam, candidates, rules.ceiling)
  if not faults.is_empty() { fail :candidates_at_fault(faults) }

  sorted = in_order(candidates)
  var rated = List<Rated>()
  for at, candidate in sorted {
    invariant rated.size == at and every i in 0..at { rated[i].candidate == sorted[i] }

    rating = ratings.rate(paper(exam, candidate), candidate.preference, rules) catch problem {
      fail :exam(problem)
    }

    rated.push(Rated { candidate, rating })
  }

  rated
}

fn in_order(candidates: [Candidate]) -> List<Candidate> {
  proved require candidates.all_distinct(candidate => candidate.id)
  claim is_permutation(result, candidates) and result.strictly_sorted((a, b) => a.id < b.id)

  candidates.sorted_by(candidate => candidate.id[..])
}

// The candidate's scores with their weights and maximums, as `rate` takes them.
pub fn paper(exam: [ExamPart], candidate: Candidate) -> List<Part> {
  proved require candidate.scores.size == exam.size

  List.filled_by(exam.size, at => exam[at].scored(candidate.scores[at]))
}

// Returns each identifier that's at fault once, in order.
fn find_faults(exam: [ExamPart], candidates: [Candidate], ceiling: Points) -> List<Fault> {
  claim if result.is_empty() { candidates.all_distinct(candidate => candidate.id) }
  claim if result.is_empty() {
    every candidate in candidates { candidate.scores.size == exam.size }
  }

  uses = count_uses(candidates)
  var faults = candidates.filter_map(candidate => {
    reason = try first_reason(exam, candidate, uses.get(candidate.id) != 1, ceiling)
    Fault { id: candidate.id, reason }
  })

  faults.sort_by(fault => fault.id[..])
  faults.dedup()
  faults
}

fn count_uses(candidates: [Candidate]) -> Map<Text, Int> {
  claim every id: Text {
    (result.get(id) else 0) == candidates.count(candidate => candidate.id == id)
  }

  var uses = Map<Text, Int>()
  for at, candidate in candidates {
    invariant every id: Text {
      (uses.get(id) else 0) == candidates[..at].count(other => other.id == id)
    }

    uses.increment(candidate.id)
  }

  uses
}

fn first_reason(
  exam: [ExamPart],
  candidate: Candidate,
  is_repeated: Bool,
  ceiling: Points,
) -> Reason? {
  if is_repeated { return :repeated_id }
  if candidate.scores.size != exam.size { return :wrong_number_of_scores }
  if paper(exam, candidate).any(part => part.is_above_maximum(ceiling)) {
    return :score_above_maximum
  }

  none
}
