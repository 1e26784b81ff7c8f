// Why an exam can be checked once, apart from its candidates, and each identifier named once.

part of roster

spec fn have_same_weights(a: [Part], b: [Part]) -> Bool {
  a.size == b.size and every at in 0..a.size { a[at].weight == b[at].weight }
}

proof fn total_weights_agree(a: [Part], b: [Part], common: Int) {
  require common >= 1, have_same_weights(a, b)
  claim parts.total_weight(a, common) == parts.total_weight(b, common)
}

proof fn scores_decide_no_other_refusal(
  blank: [Part],
  scored: [Part],
  preference: Points,
  rules: Rules,
) {
  require have_same_weights(blank, scored), ratings.are_within_maximums(scored, rules.ceiling)
  claim if ratings.rate(blank, 0, rules) returns _ {
    ratings.rate(scored, preference, rules) returns _
  }

  if parts.common_denominator(blank) is some(common) {
    prove parts.is_common_denominator(scored, common)
    total_weights_agree(blank, scored, common)
  }

  if parts.common_denominator(scored) is some(common) {
    prove parts.is_common_denominator(blank, common)
  }
}

proof fn an_id_has_one_reason(exam: [ExamPart], candidates: [Candidate], ceiling: Points) {
  claim every a in candidates {
    every b in candidates {
      if a.id == b.id {
        fault_of(a, exam, candidates, ceiling) == fault_of(b, exam, candidates, ceiling)
      }
    }
  }
}
