// Ranks the candidates who passed an exam.

pub module

must be proved
must not panic

import ./ranking
import ./ratings { Rating, Rules }
import ./refusals
import ./roster

pub type ExamPart = roster.ExamPart
pub type Candidate = roster.Candidate
pub type TieBreak = ranking.TieBreak
pub type Entry = ranking.Entry
pub type ListProblem = refusals.ListProblem
pub type Fault = refusals.Fault
pub type Reason = refusals.Reason

// A candidate who failed, and so has no rank.
pub data Unranked { id: Text, rating: Rating }

pub type EligibleList {
  // Those who passed, in order of rank and then of identifier.
  pub readonly ranked: List<Entry>,
  // Those who failed, in order of identifier.
  pub readonly failed: List<Unranked>,
}

EligibleList is Equal

// Makes the list whole or not at all, since leaving someone out would make other ranks wrong.
pub fn make_list(
  exam: [ExamPart],
  tie_breaks: [TieBreak],
  candidates: [Candidate],
  rules: Rules,
) -> EligibleList fails ListProblem {
  roster.check_exam(exam, rules)
  if not ranking.are_usable(tie_breaks, exam.size) { fail :no_such_part }

  everyone = roster.rate_all(exam, candidates, rules)
  failed = everyone.filter(rated => not rated.rating.passed)
  EligibleList {
    ranked: ranking.rank(everyone.filter(rated => rated.rating.passed), tie_breaks),
    failed: failed.map(rated => Unranked { id: rated.candidate.id, rating: rated.rating }),
  }
}
