// Why an exam with no totals needs only the weights' denominator.

part of denominators

// In a part with no total, a mark is worth just the part's weight.
pub proof fn without_totals_denominators_agree(parts: [Part]) {
  // A caller can't be released without this, as proofs/rescoring.stet explains.
  require parts.size <= Size.max_items()
  claim if every part in parts { part.marked is :in_points } {
    marks_denominator(parts) == weights_denominator(parts)
  }

  if every part in parts { part.marked is :in_points } {
    if weights_denominator(parts) is some(whole) { prove is_marks_denominator(parts, whole) }
    if marks_denominator(parts) is some(common) { prove is_weights_denominator(parts, common) }
  }
}
