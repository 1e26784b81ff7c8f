// Ranks the candidates who passed an exam, and certifies names from that list.

pub module

part proofs/certificates

must be proved
must not panic

import ./ranking
import ./ratings { Rating, Rules }
import ./refusals
import ./roster

pub type ExamPart = roster.ExamPart
pub type Candidate = roster.Candidate
pub type TieBreak = ranking.TieBreak
pub type Entry = ranking.Entry
pub type ListProblem = refusals.ListProblem
pub type Fault = refusals.Fault
pub type Reason = refusals.Reason
pub type CertificateProblem = refusals.CertificateProblem

// A candidate who failed, and so has no rank.
pub data Unranked { id: Text, rating: Rating }

pub type EligibleList {
  // Those who passed, in order of rank and then of identifier.
  pub readonly ranked: List<Entry>,
  // Those who failed, in order of identifier.
  pub readonly failed: List<Unranked>,
}
  claim ranking.is_ranking(@ranked) and @ranked.all_distinct(entry => entry.id)
  claim every entry in @ranked { entry.rating.passed }

EligibleList is Equal

// Makes the list whole or not at all, since leaving someone out would make other ranks wrong.
pub fn make_list(
  exam: [ExamPart],
  tie_breaks: [TieBreak],
  candidates: [Candidate],
  rules: Rules,
) -> EligibleList fails ListProblem {
  // These are the only refusals, and the first that applies is the one that's given.
  claim if roster.check_exam(exam, rules) fails refusal {
    fails refusal
  } else if any tie_break in tie_breaks {
    tie_break is :score(at) and (at < 0 or at >= exam.size)
  } {
    fails :no_such_part
  } else if roster.rate_all(exam, candidates, rules) fails refusal {
    fails refusal
  } else {
    succeeds and is_list_of(result, roster.rate_all(exam, candidates, rules), tie_breaks)
  }

  claim never panics
  claim terminates

  roster.check_exam(exam, rules)
  if not tie_breaks.all(tie_break => tie_break.fits(exam.size)) { fail :no_such_part }

  everyone = roster.rate_all(exam, candidates, rules)
  failed = everyone.filter(rated => not rated.rating.passed)
  EligibleList {
    ranked: ranking.rank(everyone.filter(rated => rated.rating.passed), tie_breaks),
    failed: failed.map(rated => Unranked { id: rated.candidate.id, rating: rated.rating }),
  }
}

// Whether those who passed are ranked by the rules, and the rest are given apart, in their order.
internal spec fn is_list_of(
  list: EligibleList,
  everyone: [roster.Rated],
  tie_breaks: [TieBreak],
) -> Bool {
  failed = everyone.filter(rated => not rated.rating.passed)

  ranking.are_ranks_of(list.ranked, everyone.filter(rated => rated.rating.passed), tie_breaks)
    and list.failed
      == failed.map(rated => Unranked { id: rated.candidate.id, rating: rated.rating })
}

// Returns each available candidate who has fewer than `number` available candidates ranked above
// them. A tie is never split, so there may be more names than that, or fewer if the list runs out.
pub fn EligibleList.certify(self, number: Int, unavailable: [Text]) -> List<Entry>
    fails CertificateProblem {
  spec left = @ranked.filter(entry => not unavailable.has(entry.id))

  claim if number < 1 {
    fails :number_below_one
  } else if any id in unavailable { not is_listed(@ranked, id) } {
    fails :not_on_list(ids) and are_the_strangers(ids, @ranked, unavailable)
  } else {
    succeeds
      and result == left.filter(entry => left.count(other => other.rank < entry.rank) < number)
  }

  claim never panics
  claim terminates

  if number < 1 { fail :number_below_one }

  // With an identifier mistyped, someone who has been hired would be certified again.
  strangers = not_listed(@ranked, unavailable)
  if not strangers.is_empty() { fail :not_on_list(strangers) }

  gone = Set.of(unavailable)
  available = @ranked.filter(entry => not gone.has(entry.id))
  first_names(available, number)
}

// Returns the first `number` entries, and any more that share the last one's rank.
fn first_names(entries: [Entry], number: Int) -> List<Entry> {
  proved require number >= 1, entries.sorted((a, b) => a.rank < b.rank)
  claim result == entries.filter(entry => entries.count(other => other.rank < entry.rank) < number)

  proof few_rank_above(entries, number)
  last = entries.get(number - 1) else return entries
  entries.filter(entry => entry.rank <= last.rank)
}

internal spec fn is_listed(entries: [Entry], id: Text) -> Bool {
  any entry in entries { entry.id == id }
}

// Whether `ids` has just the given identifiers that no entry has, each once and in order.
internal spec fn are_the_strangers(ids: [Text], entries: [Entry], given: [Text]) -> Bool {
  ids.strictly_sorted((a, b) => a < b)
    and (every id in ids { given.has(id) and not is_listed(entries, id) })
    and every id in given { is_listed(entries, id) or ids.has(id) }
}

fn not_listed(entries: [Entry], ids: [Text]) -> List<Text> {
  claim are_the_strangers(result, entries, ids)

  listed = Set.of(entries.map(entry => entry.id))
  var strangers = ids.filter(id => not listed.has(id))
  strangers.sort()
  strangers.dedup()
  strangers
}
