// Why the same weights and percentages give the same rating, however they're written.

part of proved

proof fn ratings_agree(a: [Part], b: [Part], preference: Points, rules: Rules) {
  require papers.differ_only_in_spelling_scale_and_maximums(a, b)
  claim if rate(a, preference, rules) returns rating and rate(b, preference, rules) returns other {
    rating == other
  }

  if rate(a, preference, rules) returns rating
      and rate(b, preference, rules) returns other
      and denominators.marks_denominator(a) is some(common_a)
      and denominators.marks_denominator(b) is some(common_b) {
    scores_agree(a, b, common_a, common_b)
    equal_quotients(
      rating.unaugmented,
      other.unaugmented,
      sums.score_sum(a, common_a),
      common_a,
      sums.score_sum(b, common_b),
      common_b,
    )
  }
}

proof fn scores_agree(a: [Part], b: [Part], common_a: Int, common_b: Int) {
  require papers.differ_only_in_spelling_scale_and_maximums(a, b),
    denominators.is_marks_denominator(a, common_a),
    denominators.is_marks_denominator(b, common_b)
  decreases a.size
  claim sums.score_sum(a, common_a) * common_b == sums.score_sum(b, common_b) * common_a

  if a.size > 0 {
    spec last = a.size - 1
    scores_agree(a[..last], b[..last], common_a, common_b)
    parts_agree(a[last], b[last], common_a, common_b)
    prove sums.score_sum(a, common_a)
      == sums.score_sum(a[..last], common_a) + a[last].score.units * a[last].mark_over(common_a)
    prove sums.score_sum(b, common_b)
      == sums.score_sum(b[..last], common_b) + b[last].score.units * b[last].mark_over(common_b)
  }
}

proof fn parts_agree(a: Part, b: Part, common_a: Int, common_b: Int) {
  require a.score.units * b.out_of() == b.score.units * a.out_of()
  require a.weight.numerator * b.weight.denominator == b.weight.numerator * a.weight.denominator
  require common_a >= 1, common_b >= 1, a.suits(common_a), b.suits(common_b)
  claim a.score.units * a.mark_over(common_a) * common_b
    == b.score.units * b.mark_over(common_b) * common_a

  sums.mark_is_a_percentage(a, common_a)
  sums.mark_is_a_percentage(b, common_b)
  spec under = a.out_of() * a.weight.denominator * b.out_of() * b.weight.denominator
  spec over = 100 * common_a * common_b
  prove a.score.units * a.mark_over(common_a) * common_b * under
    == over * (a.score.units * b.out_of()) * (a.weight.numerator * b.weight.denominator)
  prove b.score.units * b.mark_over(common_b) * common_a * under
    == over * (b.score.units * a.out_of()) * (b.weight.numerator * a.weight.denominator)
  cancel(
    a.score.units * a.mark_over(common_a) * common_b,
    b.score.units * b.mark_over(common_b) * common_a,
    under,
  )
}

proof fn cancel(a: Int, b: Int, factor: Int) {
  require factor >= 1, a * factor == b * factor
  claim a == b
}

proof fn equal_quotients(x: ExactPoints, y: ExactPoints, a: Int, b: Int, c: Int, d: Int) {
  require b >= 1, d >= 1, x.is_quotient(a, b), y.is_quotient(c, d), a * d == c * b
  claim x == y

  exact.equal_values_are_equal(x, y)
}

proof fn weights_ignore_spelling(a: [Part], b: [Part], whole_a: Int, whole_b: Int) {
  require papers.differ_only_in_spelling(a, b)
  require denominators.is_weights_denominator(a, whole_a),
    denominators.is_weights_denominator(b, whole_b)
  decreases a.size
  claim sums.weight_sum(a, whole_a) * whole_b == sums.weight_sum(b, whole_b) * whole_a

  if a.size > 0 {
    spec last = a.size - 1
    weights_ignore_spelling(a[..last], b[..last], whole_a, whole_b)
    share_ignores_spelling(a[last].weight, b[last].weight, whole_a, whole_b)
    prove sums.weight_sum(a, whole_a)
      == sums.weight_sum(a[..last], whole_a) + a[last].weight.over(whole_a)
    prove sums.weight_sum(b, whole_b)
      == sums.weight_sum(b[..last], whole_b) + b[last].weight.over(whole_b)
  }
}

proof fn share_ignores_spelling(a: Weight, b: Weight, whole_a: Int, whole_b: Int) {
  require a.numerator * b.denominator == b.numerator * a.denominator
  require whole_a % a.denominator == 0, whole_b % b.denominator == 0
  claim a.over(whole_a) * whole_b == b.over(whole_b) * whole_a
}
