// Why a sum of percentages stays among them, and the scores don't decide its denominator.

part of parts

// A mark is worth the weight times 100 over the total.
pub proof fn mark_is_a_percentage(part: Part, common: Int) {
  require common >= 1, part.suits(common)
  claim part.mark_over(common) >= 0
  claim part.mark_over(common) * part.out_of() * part.weight.denominator
    == 100 * part.weight.numerator * common
}

proof fn mark_is_a_share(part: Part, common: Int, whole: Int) {
  require common >= 1, part.suits(common), whole >= 1, whole % part.weight.denominator == 0
  claim part.mark_over(common) * part.out_of() * whole == 100 * part.weight.over(whole) * common
}

// Whether the score counts as at least `lowest / scale` millionths, and at most `highest / scale`.
pub spec fn Part.counts_between(self, lowest: Int, highest: Int, scale: Int) -> Bool {
  lowest * @out_of() <= 100 * @score.units * scale <= highest * @out_of()
}

proof fn part_is_between(
  part: Part,
  lowest: Int,
  highest: Int,
  scale: Int,
  common: Int,
  whole: Int,
) {
  require common >= 1, part.suits(common), whole >= 1, whole % part.weight.denominator == 0
  require part.counts_between(lowest, highest, scale)
  claim lowest * part.weight.over(whole) * common
    <= part.score.units * part.mark_over(common) * scale * whole
    <= highest * part.weight.over(whole) * common

  spec share = part.weight.over(whole) * common
  spec added = part.score.units * part.mark_over(common) * scale * whole
  mark_is_a_share(part, common, whole)
  prove added * part.out_of() == 100 * part.score.units * scale * share
  mul_monotonic(lowest * part.out_of(), 100 * part.score.units * scale, share)
  mul_monotonic(100 * part.score.units * scale, highest * part.out_of(), share)
}

pub proof fn total_is_between(
  parts: [Part],
  lowest: Int,
  highest: Int,
  scale: Int,
  common: Int,
  whole: Int,
) {
  require suits_all(parts, common), is_common_denominator(parts, whole)
  require every part in parts { part.counts_between(lowest, highest, scale) }
  decreases parts.size
  claim lowest * total_weight(parts, whole) * common
    <= total_score(parts, common) * scale * whole
    <= highest * total_weight(parts, whole) * common

  if parts.size > 0 {
    spec last = parts.size - 1
    total_is_between(parts[..last], lowest, highest, scale, common, whole)
    part_is_between(parts[last], lowest, highest, scale, common, whole)
    prove total_weight(parts, whole)
      == total_weight(parts[..last], whole) + parts[last].weight.over(whole)
    prove total_score(parts, common)
      == total_score(parts[..last], common)
        + parts[last].score.units * parts[last].mark_over(common)
  }
}

proof fn first_weights_are_no_more(parts: [Part], count: Int, whole: Int) {
  require 0 <= count <= parts.size, whole >= 1
  decreases parts.size
  claim total_weight(parts[..count], whole) <= total_weight(parts, whole)

  if count < parts.size {
    first_weights_are_no_more(parts[..parts.size - 1], count, whole)
  }
}

proof fn sum_fits(parts: [Part], at: Int, common: Int, ceiling: Points) {
  require common_denominator(parts) is some(whole) and total_weight(parts, whole) == whole
  require suits_all(parts, common), 0 <= at < parts.size
  require every part in parts[..at + 1] { not part.is_above_maximum(ceiling) }
  claim total_score(parts[..at], common) >= 0
  claim total_score(parts[..at], common) + parts[at].score.units * parts[at].mark_over(common)
    <= Int.max_value() * common

  if common_denominator(parts) is some(whole) {
    spec done = parts[..at + 1]
    prove every part in done { part.counts_between(0, Int.max_value(), 1) }
    total_is_between(parts[..at], 0, Int.max_value(), 1, common, whole)
    total_is_between(done, 0, Int.max_value(), 1, common, whole)
    first_weights_are_no_more(parts, at + 1, whole)
    prove total_score(done, common)
      == total_score(parts[..at], common) + parts[at].score.units * parts[at].mark_over(common)
    prove total_score(done, common) <= Int.max_value() * common
  }
}

proof fn highest_fits(part: Part, common: Int, ceiling: Points) {
  require common >= 1, part.suits(common)
  claim 0 <= part.highest_score(ceiling).units * part.mark_over(common) <= Int.max_value() * common

  prove part.mark_over(common) * part.out_of() <= 100 * common

  // The highest score counts as no more than the largest Points.
  spec highest = part.highest_score(ceiling).units
  prove 0 <= 100 * highest <= Int.max_value() * part.out_of()
}

proof fn later_parts_only_add(parts: [Part], count: Int, common: Int, ceiling: Points) {
  require 0 <= count <= parts.size, suits_all(parts, common)
  decreases parts.size
  claim highest_total(parts[..count], common, ceiling) <= highest_total(parts, common, ceiling)

  if count < parts.size {
    later_parts_only_add(parts[..parts.size - 1], count, common, ceiling)
    highest_fits(parts[parts.size - 1], common, ceiling)
  }
}

// Whether the parts have the same weights and totals.
pub spec fn are_set_alike(a: [Part], b: [Part]) -> Bool {
  a.size == b.size and every at in 0..a.size {
    a[at].weight == b[at].weight and a[at].marked == b[at].marked
  }
}

// A proof's lists have no limit and code's do, so a lemma that gives one to code has to require its
// size. This package's own proof passes without that, but a caller's doesn't.
pub proof fn denominator_ignores_scores(a: [Part], b: [Part]) {
  require a.size <= Size.max_items(), are_set_alike(a, b)
  claim marks_denominator(a) == marks_denominator(b)
  claim common_denominator(a) == common_denominator(b)
  claim if common_denominator(a) is some(common) {
    total_weight(a, common) == total_weight(b, common)
  }

  if common_denominator(a) is some(common) { prove is_common_denominator(b, common) }
  if common_denominator(b) is some(common) { prove is_common_denominator(a, common) }
}

// Whether the parts have the same weights, totals and maximums.
pub spec fn is_same_but_for_scores(a: [Part], b: [Part]) -> Bool {
  are_set_alike(a, b) and every at in 0..a.size { a[at].maximum == b[at].maximum }
}

pub proof fn highest_ignores_scores(a: [Part], b: [Part], common: Int, ceiling: Points) {
  require common >= 1, is_same_but_for_scores(a, b)
  claim highest_total(a, common, ceiling) == highest_total(b, common, ceiling)
}

// In a part with no total, a mark is worth just the part's weight.
pub proof fn without_totals_denominators_agree(parts: [Part]) {
  require parts.size <= Size.max_items()
  claim if every part in parts { part.marked is :in_points } {
    marks_denominator(parts) == common_denominator(parts)
  }

  if every part in parts { part.marked is :in_points } {
    if common_denominator(parts) is some(whole) { prove suits_all(parts, whole) }
    if marks_denominator(parts) is some(common) { prove is_common_denominator(parts, common) }
  }
}
