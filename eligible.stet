// Ranks the candidates who passed an exam, and certifies names from that list.

pub module

must be proved
must not panic

import ./ranking
import ./ratings { Rating, Rules }
import ./refusals
import ./roster

pub type ExamPart = roster.ExamPart
pub type Candidate = roster.Candidate
pub type TieBreak = ranking.TieBreak
pub type Entry = ranking.Entry
pub type ListProblem = refusals.ListProblem
pub type Fault = refusals.Fault
pub type Reason = refusals.Reason
pub type CertificateProblem = refusals.CertificateProblem

// A candidate who failed, and so has no rank.
pub data Unranked { id: Text, rating: Rating }

pub type EligibleList {
  // Those who passed, in order of rank and then of identifier.
  pub readonly ranked: List<Entry>,
  // Those who failed, in order of identifier.
  pub readonly failed: List<Unranked>,
}

EligibleList is Equal

// Makes the list whole or not at all, since leaving someone out would make other ranks wrong.
pub fn make_list(
  exam: [ExamPart],
  tie_breaks: [TieBreak],
  candidates: [Candidate],
  rules: Rules,
) -> EligibleList fails ListProblem {
  roster.check_exam(exam, rules)
  if not tie_breaks.all(tie_break => tie_break.fits(exam.size)) { fail :no_such_part }

  everyone = roster.rate_all(exam, candidates, rules)
  failed = everyone.filter(rated => not rated.rating.passed)
  EligibleList {
    ranked: ranking.rank(everyone.filter(rated => rated.rating.passed), tie_breaks),
    failed: failed.map(rated => Unranked { id: rated.candidate.id, rating: rated.rating }),
  }
}

// Returns each available candidate who has fewer than `number` available candidates ranked above
// them. A tie is never split, so there may be more names than that, or fewer if the list runs out.
pub fn EligibleList.certify(self, number: Int, unavailable: [Text]) -> List<Entry>
    fails CertificateProblem {
  if number < 1 { fail :number_below_one }

  // With an identifier mistyped, someone who has been hired would be certified again.
  strangers = not_listed(@ranked, unavailable)
  if not strangers.is_empty() { fail :not_on_list(strangers) }

  gone = Set.of(unavailable)
  available = @ranked.filter(entry => not gone.has(entry.id))
  last = available.get(number - 1) else return available
  available.filter(entry => entry.rank <= last.rank)
}

// Returns each of the identifiers that no entry has once, in order.
fn not_listed(entries: [Entry], ids: [Text]) -> List<Text> {
  listed = Set.of(entries.map(entry => entry.id))
  var strangers = ids.filter(id => not listed.has(id))
  strangers.sort()
  strangers.dedup()
  strangers
}
