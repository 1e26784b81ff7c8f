// Why the running sums fit in 128 bits, and `can_be_passed` may stop early.

part of sums

proof fn first_weights_are_no_more(parts: [Part], count: Int, whole: Int) {
  require 0 <= count <= parts.size, whole >= 1
  decreases parts.size
  claim weight_sum(parts[..count], whole) <= weight_sum(parts, whole)

  if count < parts.size {
    first_weights_are_no_more(parts[..parts.size - 1], count, whole)
  }
}

proof fn sum_fits(parts: [Part], at: Int, common: Int, ceiling: Points) {
  require weights_denominator(parts) is some(whole) and weight_sum(parts, whole) == whole
  require is_marks_denominator(parts, common), 0 <= at < parts.size
  require every part in parts[..at + 1] { not part.is_above_maximum(ceiling) }
  claim score_sum(parts[..at], common) >= 0
  claim score_sum(parts[..at], common) + parts[at].score.units * parts[at].mark_over(common)
    <= Int.max_value() * common

  if weights_denominator(parts) is some(whole) {
    spec done = parts[..at + 1]
    prove every part in done { part.counts_between(0, Int.max_value(), 1) }
    score_sum_is_between(parts[..at], 0, Int.max_value(), 1, common, whole)
    score_sum_is_between(done, 0, Int.max_value(), 1, common, whole)
    first_weights_are_no_more(parts, at + 1, whole)
    prove score_sum(done, common)
      == score_sum(parts[..at], common) + parts[at].score.units * parts[at].mark_over(common)
    prove score_sum(done, common) <= Int.max_value() * common
  }
}

proof fn highest_fits(part: Part, common: Int, ceiling: Points) {
  require common >= 1, part.suits(common)
  claim 0 <= part.highest_score(ceiling).units * part.mark_over(common) <= Int.max_value() * common

  prove part.mark_over(common) * part.out_of() <= 100 * common

  // The highest score counts as no more than the largest Points.
  spec highest = part.highest_score(ceiling).units
  prove 0 <= 100 * highest <= Int.max_value() * part.out_of()
}

proof fn later_parts_only_add(parts: [Part], count: Int, common: Int, ceiling: Points) {
  require 0 <= count <= parts.size, is_marks_denominator(parts, common)
  decreases parts.size
  claim highest_sum(parts[..count], common, ceiling) <= highest_sum(parts, common, ceiling)

  if count < parts.size {
    later_parts_only_add(parts[..parts.size - 1], count, common, ceiling)
    highest_fits(parts[parts.size - 1], common, ceiling)
  }
}
