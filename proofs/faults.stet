// Why a refusal can name each identifier just once.

part of roster

proof fn an_id_has_one_reason(exam: [ExamPart], candidates: [Candidate], rules: Rules) {
  claim every a in candidates {
    every b in candidates {
      if a.id == b.id {
        fault_of(a, exam, candidates, rules) == fault_of(b, exam, candidates, rules)
      }
    }
  }
}
