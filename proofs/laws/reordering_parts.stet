// Why the order in which parts are listed changes nothing.

part of proved

proof fn sum_ignores_order(a: [Part], b: [Part], rules: Rules) {
  require is_permutation(a, b)
  claim if ratings.check_exam(a, rules) returns common {
    ratings.check_exam(b, rules) == common
      and sums.score_sum(a, common) == sums.score_sum(b, common)
  }

  claim if ratings.check_exam(a, rules) fails refusal { ratings.check_exam(b, rules) fails refusal }

  denominator_ignores_order(a, b)
  if denominators.marks_denominator(a) is some(common) {
    permutation_sum(a, b, part => part.score.units * part.mark_over(common))
    permutation_sum(a, b, part => part.highest_score(rules.ceiling).units * part.mark_over(common))
  }
}

proof fn denominator_ignores_order(a: [Part], b: [Part]) {
  require is_permutation(a, b)
  claim denominators.weights_denominator(a) == denominators.weights_denominator(b)
  claim denominators.marks_denominator(a) == denominators.marks_denominator(b)

  // Whatever suits one order suits the other, so the least is the same.
  if denominators.marks_denominator(a) is some(common) {
    prove denominators.is_marks_denominator(b, common)
  }

  if denominators.marks_denominator(b) is some(common) {
    prove denominators.is_marks_denominator(a, common)
  }

  if denominators.weights_denominator(a) is some(whole) {
    prove denominators.is_weights_denominator(b, whole)
  }

  if denominators.weights_denominator(b) is some(whole) {
    prove denominators.is_weights_denominator(a, whole)
  }
}
