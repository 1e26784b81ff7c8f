// Rates all of the candidates who sat an exam, or none of them.

part proofs/faults

import ./papers
import ./ratings { Marking, Part, Points, Rating, Rules, Weight }
import ./refusals { Fault, ListProblem, Reason }

// What's the same about a part for every candidate. The fields mean what they do in a Part.
pub data ExamPart { weight: Weight, maximum: Points? = none, marked: Marking = :in_points }

pub data Candidate {
  id: Text,
  // What they're entitled to if they pass, which may be 0.
  preference: Points,
  // A score for each of the exam's parts, in the same order.
  scores: List<Points>,
}

pub data Rated { candidate: Candidate, rating: Rating }

internal fn ExamPart.scored(self, score: Points) -> Part {
  Part { score, weight: @weight, maximum: @maximum, marked: @marked }
}

internal spec fn ExamPart.admits(self, score: Points, ceiling: Points) -> Bool {
  ratings.is_within_maximum(score, @maximum, @marked, ceiling)
}

// Whether the identifiers rise, so that none is there twice.
pub spec fn is_in_order(everyone: [Rated]) -> Bool {
  every j in 0..everyone.size {
    every i in 0..j { everyone[i].candidate.id < everyone[j].candidate.id }
  }
}

// Whether these are just the candidates who were given, each with the rating that they'd get alone.
pub spec fn are_rated_alone(
  everyone: [Rated],
  exam: [ExamPart],
  candidates: [Candidate],
  rules: Rules,
) -> Bool {
  is_permutation(everyone.map(rated => rated.candidate), candidates)
    and every rated in everyone { is_rated_alone(rated, exam, rules) }
}

pub spec fn is_rated_alone(rated: Rated, exam: [ExamPart], rules: Rules) -> Bool {
  opaque

  rated.candidate.scores.size == exam.size
    and paper(exam, rated.candidate) returns _
    and ratings.rate(paper(exam, rated.candidate), rated.candidate.preference, rules) returns rating
    and rating == rated.rating
}

// The first thing that's wrong with one of the candidates, if anything is.
pub spec fn fault_of(
  one: Candidate,
  exam: [ExamPart],
  candidates: [Candidate],
  rules: Rules,
) -> Reason? {
  if candidates.count(other => other.id == one.id) > 1 {
    :repeated_id
  } else if one.scores.size != exam.size {
    :wrong_number_of_scores
  } else if any at in 0..exam.size { not exam[at].admits(one.scores[at], rules.ceiling) } {
    :score_above_maximum
  } else if not ratings.is_within_limit(one.preference, rules) {
    :preference_above_limit
  } else {
    none
  }
}

// Whether these name just the identifiers at fault, each once and in order, with the first reason.
pub spec fn are_the_faults(
  faults: [Fault],
  exam: [ExamPart],
  candidates: [Candidate],
  rules: Rules,
) -> Bool {
  faults.strictly_sorted((a, b) => a.id < b.id)
    and (every fault in faults {
      any one in candidates {
        one.id == fault.id and fault_of(one, exam, candidates, rules) == fault.reason
      }
    })
    and every one in candidates {
      if fault_of(one, exam, candidates, rules) is some(reason) {
        faults.has(Fault { id: one.id, reason })
      }
    }
}

// Refuses the rules, weights, maximums or totals that `rate` would, whoever the candidates are.
pub fn check_exam(exam: [ExamPart], rules: Rules) fails ListProblem {
  claim if ratings.rate(blank_paper(exam), 0, rules) fails problem {
    fails :exam(given)
      and given == problem
      and problem is not :score_above_maximum
      and problem is not :preference_above_limit
  } else {
    succeeds
  }

  _ = ratings.check_exam(blank_paper(exam), rules) catch problem { fail :exam(problem) }
}

pub fn blank_paper(exam: [ExamPart]) -> List<Part> { exam.map(part => part.scored(0)) }

// Returns the candidates in order of identifier, each with the rating that they'd get alone. If the
// exam has passed `check_exam`, only the candidates' faults can make this fail.
pub fn rate_all(exam: [ExamPart], candidates: [Candidate], rules: Rules) -> List<Rated>
    fails ListProblem {
  claim if any one in candidates { fault_of(one, exam, candidates, rules) is not none } {
    fails :candidates_at_fault(faults) and are_the_faults(faults, exam, candidates, rules)
  } else if check_exam(exam, rules) returns _ {
    succeeds
  }

  claim if succeeds {
    is_in_order(result) and are_rated_alone(result, exam, candidates, rules)
  }

  faults = find_faults(exam, candidates, rules)
  if not faults.is_empty() { fail :candidates_at_fault(faults) }

  sorted = in_order(candidates)
  var rated = List<Rated>()
  for at, candidate in sorted {
    invariant rated.size == at and every i in 0..at { rated[i].candidate == sorted[i] }

    scored = paper(exam, candidate)
    proof papers.scores_decide_no_other_refusal(
      blank_paper(exam),
      scored,
      candidate.preference,
      rules,
    )

    // No candidate is at fault, so whatever `rate` refuses here is wrong with the exam itself. That
    // never happens in `make_list`, which has called `check_exam` first.
    rating = ratings.rate(scored, candidate.preference, rules) catch problem { fail :exam(problem) }

    rated.push(Rated { candidate, rating })
  }

  prove rated.map(one => one.candidate) == sorted
  rated
}

fn in_order(candidates: [Candidate]) -> List<Candidate> {
  proved require candidates.all_distinct(candidate => candidate.id)
  claim is_permutation(result, candidates) and result.strictly_sorted((a, b) => a.id < b.id)

  candidates.sorted_by(candidate => candidate.id[..])
}

// The candidate's scores with their weights, maximums and totals, as `rate` takes them.
pub fn paper(exam: [ExamPart], candidate: Candidate) -> List<Part> {
  proved require candidate.scores.size == exam.size
  claim result.size == exam.size and every at in 0..exam.size {
    result[at] == Part {
      score: candidate.scores[at],
      weight: exam[at].weight,
      maximum: exam[at].maximum,
      marked: exam[at].marked,
    }
  }

  List.filled_by(exam.size, at => exam[at].scored(candidate.scores[at]))
}

fn find_faults(exam: [ExamPart], candidates: [Candidate], rules: Rules) -> List<Fault> {
  claim are_the_faults(result, exam, candidates, rules)

  uses = count_uses(candidates)
  faults = candidates.filter_map(candidate => {
    reason = try first_reason(exam, candidate, uses.get(candidate.id) != 1, rules)
    Fault { id: candidate.id, reason }
  })

  prove every fault in faults {
    any one in candidates {
      one.id == fault.id and fault_of(one, exam, candidates, rules) == fault.reason
    }
  }

  prove every one in candidates {
    if fault_of(one, exam, candidates, rules) is some(reason) {
      faults.has(Fault { id: one.id, reason })
    }
  }

  proof an_id_has_one_reason(exam, candidates, rules)
  each_once(faults)
}

fn each_once(faults: [Fault]) -> List<Fault> {
  proved require every a in faults {
    every b in faults { a.id != b.id or a == b }
  }

  claim result.strictly_sorted((a, b) => a.id < b.id)
  claim (every fault in faults { result.has(fault) })
    and every fault in result { faults.has(fault) }

  var sorted = faults.sorted_by(fault => fault.id[..])
  sorted.dedup()
  sorted
}

fn count_uses(candidates: [Candidate]) -> Map<Text, Int> {
  claim every id: Text {
    (result.get(id) else 0) == candidates.count(candidate => candidate.id == id)
  }

  var uses = Map<Text, Int>()
  for candidate in candidates { uses.increment(candidate.id) }

  uses
}

fn first_reason(
  exam: [ExamPart],
  candidate: Candidate,
  is_repeated: Bool,
  rules: Rules,
) -> Reason? {
  if is_repeated { return :repeated_id }
  if candidate.scores.size != exam.size { return :wrong_number_of_scores }
  if paper(exam, candidate).any(part => part.is_above_maximum(rules.ceiling)) {
    return :score_above_maximum
  }

  if candidate.preference > rules.most_preference() { :preference_above_limit } else { none }
}
