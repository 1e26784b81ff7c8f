// Why an exam can be checked once, apart from its candidates, and each identifier named once.

part of roster

proof fn scores_decide_no_other_refusal(
  blank: [Part],
  scored: [Part],
  preference: Points,
  rules: Rules,
) {
  require blank.size <= Size.max_items()
  require rescoring.is_same_but_for_scores(blank, scored),
    ratings.are_within_maximums(scored, rules.ceiling)
  require ratings.is_within_limit(preference, rules)
  claim if ratings.rate(blank, 0, rules) returns _ {
    ratings.rate(scored, preference, rules) returns _
  }

  rescoring.denominator_ignores_scores(blank, scored)
  if denominators.marks_denominator(blank) is some(common) {
    rescoring.highest_ignores_scores(blank, scored, common, rules.ceiling)
  }
}

proof fn an_id_has_one_reason(exam: [ExamPart], candidates: [Candidate], rules: Rules) {
  claim every a in candidates {
    every b in candidates {
      if a.id == b.id {
        fault_of(a, exam, candidates, rules) == fault_of(b, exam, candidates, rules)
      }
    }
  }
}
