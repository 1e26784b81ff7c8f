// Why a weighted sum stays between the lowest and the highest of the percentages in it.

part of sums

// A mark is worth the weight times 100 over the total.
pub proof fn mark_is_a_percentage(part: Part, common: Int) {
  require common >= 1, part.suits(common)
  claim part.mark_over(common) >= 0
  claim part.mark_over(common) * part.out_of() * part.weight.denominator
    == 100 * part.weight.numerator * common
}

proof fn mark_is_a_share(part: Part, common: Int, whole: Int) {
  require common >= 1, part.suits(common), whole >= 1, whole % part.weight.denominator == 0
  claim part.mark_over(common) * part.out_of() * whole == 100 * part.weight.over(whole) * common
}

proof fn part_is_between(
  part: Part,
  lowest: Int,
  highest: Int,
  scale: Int,
  common: Int,
  whole: Int,
) {
  require common >= 1, part.suits(common), whole >= 1, whole % part.weight.denominator == 0
  require part.counts_between(lowest, highest, scale)
  claim lowest * part.weight.over(whole) * common
    <= part.score.units * part.mark_over(common) * scale * whole
    <= highest * part.weight.over(whole) * common

  spec share = part.weight.over(whole) * common
  spec added = part.score.units * part.mark_over(common) * scale * whole
  mark_is_a_share(part, common, whole)
  prove added * part.out_of() == 100 * part.score.units * scale * share
  mul_monotonic(lowest * part.out_of(), 100 * part.score.units * scale, share)
  mul_monotonic(100 * part.score.units * scale, highest * part.out_of(), share)
}

pub proof fn score_sum_is_between(
  parts: [Part],
  lowest: Int,
  highest: Int,
  scale: Int,
  common: Int,
  whole: Int,
) {
  require is_marks_denominator(parts, common), is_weights_denominator(parts, whole)
  require every part in parts { part.counts_between(lowest, highest, scale) }
  decreases parts.size
  claim lowest * weight_sum(parts, whole) * common
    <= score_sum(parts, common) * scale * whole
    <= highest * weight_sum(parts, whole) * common

  if parts.size > 0 {
    spec last = parts.size - 1
    score_sum_is_between(parts[..last], lowest, highest, scale, common, whole)
    part_is_between(parts[last], lowest, highest, scale, common, whole)
    prove weight_sum(parts, whole)
      == weight_sum(parts[..last], whole) + parts[last].weight.over(whole)
    prove score_sum(parts, common)
      == score_sum(parts[..last], common) + parts[last].score.units * parts[last].mark_over(common)
  }
}
