// Why the order in which candidates are given changes nothing.

part of proved

proof fn rating_all_ignores_order(exam: [ExamPart], a: [Candidate], b: [Candidate], rules: Rules) {
  require is_permutation(a, b), roster.check_exam(exam, rules) returns _
  claim if roster.rate_all(exam, a, rules) returns everyone {
    roster.rate_all(exam, b, rules) == everyone
  }

  claim if roster.rate_all(exam, a, rules) fails refusal {
    roster.rate_all(exam, b, rules) fails refusal
  }

  faults_ignore_order(exam, a, b, rules)
  permutation_has_same_items(a, b)
  if roster.rate_all(exam, a, rules) returns x and roster.rate_all(exam, b, rules) returns y {
    ratings_are_unique(x, y, exam, a, b, rules)
  }

  if roster.rate_all(exam, a, rules) fails :candidates_at_fault(x)
      and roster.rate_all(exam, b, rules) fails :candidates_at_fault(y) {
    same_members_sorted(x, y, (p, q) => p.id < q.id)
  }
}

proof fn faults_ignore_order(exam: [ExamPart], a: [Candidate], b: [Candidate], rules: Rules) {
  require is_permutation(a, b)
  claim every one in a {
    roster.fault_of(one, exam, a, rules) == roster.fault_of(one, exam, b, rules)
  }
}

proof fn ratings_are_unique(
  x: [Rated],
  y: [Rated],
  exam: [ExamPart],
  a: [Candidate],
  b: [Candidate],
  rules: Rules,
) {
  require is_permutation(a, b), roster.is_in_order(x), roster.is_in_order(y)
  require roster.are_rated_alone(x, exam, a, rules), roster.are_rated_alone(y, exam, b, rules)
  claim x == y

  spec first = x.map(rated => rated.candidate)
  spec second = y.map(rated => rated.candidate)
  permutation_sorted(first, second, (p, q) => p.id < q.id)
}
