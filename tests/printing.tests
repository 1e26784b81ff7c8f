// What a candidate is shown. A rating that's right but misprinted is appealed like a wrong one.

import ratings { ExactPoints, Part, Points, Rounding, Weight, read_points }
import ./helpers { usual }

fn places_in(printed: Str) -> Int { (printed.cut('.').1 else "").size }

test "a rating prints with the rule's places, and loses no digit" {
  expect Rounding { places: 2, mode: :half_up }.format(88.3) == "88.30"
  expect Rounding { places: 2, mode: :half_up }.format(0) == "0.00"
  expect Rounding { places: 0, mode: :half_up }.format(100) == "100"
  expect Rounding { places: 6, mode: :half_up }.format(0.05) == "0.050000"
  expect Rounding { places: 1, mode: :half_up }.format(88.375) == "88.375"
}

test "every rule pads a rating to its own number of places" {
  rule = Rounding { places: each(0..=6), mode: each(Round.all) }
  whole = ["80", "80.0", "80.00", "80.000", "80.0000", "80.00000", "80.000000"]
  cents = ["0.05", "0.05", "0.05", "0.050", "0.0500", "0.05000", "0.050000"]
  expect rule.format(80) == whole[rule.places]
  expect rule.format(0.05) == cents[rule.places]
  expect rule.format(Points.units(Int.max_value())) == "9223372036854.775807"
}

// Generated Points seldom end in zeros, so this puts some there.
fn ending_in_zeros(points: Points, zeros: Int) -> Points {
  Points.units(points.units - points.units % 10.pow(zeros))
}

type Zeros = Int where 0 <= it <= 8

test "a printed rating reads back, and has extra places only if it needs them" (
  drawn: Points,
  zeros: Zeros,
  rule: Rounding,
) {
  rating = ending_in_zeros(drawn, zeros)
  printed = rule.format(rating)
  expect read_points(printed) == rating
  expect places_in(printed) >= rule.places
  expect places_in(printed) == rule.places or not printed.ends_with("0")
  expect not printed.ends_with(".")
}

test "an amount that ends within six places prints in full, with no padding" (
  drawn: Points,
  zeros: Zeros,
) {
  amount = ending_in_zeros(drawn, zeros)
  printed = "{ExactPoints.of(amount)}"
  expect read_points(printed) == amount
  expect not printed.has('.') or not (printed.ends_with("0") or printed.ends_with("."))
}

test "an amount that's a hair off the mark doesn't print as the mark" {
  denominator = each(2, 3, 1000, Int.max_value())
  (score, expected) = each((Points(69.999999), "69.999999..."), (Points(70.000001), "70.000000..."))
  parts = [
    Part { score, weight: Weight(1, denominator) },
    Part { score: 70, weight: Weight(denominator - 1, denominator) },
  ]

  expect "{ratings.rate(parts, 0, usual).unaugmented}" == expected
}
