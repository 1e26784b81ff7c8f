// Why a rating is between the lowest and the highest of its scores.

part of proved

proof fn rating_is_between(
  parts: [Part],
  lowest: Int,
  highest: Int,
  scale: Int,
  preference: Points,
  rules: Rules,
) {
  require every part in parts { part.counts_between(lowest, highest, scale) }
  claim if rate(parts, preference, rules) returns rating {
    lowest * rating.unaugmented.divisor
      <= rating.unaugmented.dividend() * scale
      <= highest * rating.unaugmented.divisor
  }

  if rate(parts, preference, rules) returns rating
      and denominators.weights_denominator(parts) is some(whole)
      and denominators.marks_denominator(parts) is some(common) {
    sums.score_sum_is_between(parts, lowest, highest, scale, common, whole)
    quotient_is_between(
      rating.unaugmented,
      sums.score_sum(parts, common),
      common,
      lowest,
      highest,
      scale,
    )
  }
}

proof fn quotient_is_between(
  amount: ExactPoints,
  dividend: Int,
  divisor: Int,
  lowest: Int,
  highest: Int,
  scale: Int,
) {
  require divisor >= 1, amount.is_quotient(dividend, divisor)
  require lowest * divisor <= dividend * scale <= highest * divisor
  claim lowest * amount.divisor <= amount.dividend() * scale <= highest * amount.divisor
}
