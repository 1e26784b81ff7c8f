// Why an exam with no totals needs only the weights' denominator.

part of denominators

// In a part with no total, a mark is worth just the part's weight.
pub proof fn without_totals_denominators_agree(parts: [Part]) {
  require parts.size <= Size.max_items()
  claim if every part in parts { part.marked is :in_points } {
    marks_denominator(parts) == common_denominator(parts)
  }

  if every part in parts { part.marked is :in_points } {
    if common_denominator(parts) is some(whole) { prove suits_all(parts, whole) }
    if marks_denominator(parts) is some(common) { prove is_common_denominator(parts, common) }
  }
}
