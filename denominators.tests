import ./ratings { Weight }

fn weighted_by(denominators: [Int]) -> List<Part> {
  denominators.map(denominator => Part { score: 0, weight: Weight(1, denominator) })
}

test "the common denominator is the least one" {
  expect weights_denominator([]) == 1
  expect weights_denominator(weighted_by([4, 6, 10])) == 60
  expect weights_denominator(weighted_by(List.filled(1000, 1000))) == 1000
}

test "a common denominator may be as large as an Int, and no larger" {
  most = Int.max_value()
  expect weights_denominator(weighted_by([7, most, 73])) == most
  expect weights_denominator(weighted_by([most, 2])) is none
}
