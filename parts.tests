fn weighted_by(denominators: [Int]) -> List<Part> {
  denominators.map(denominator => Part { score: 0, weight: Weight(1, denominator) })
}

test "a weight is a fraction from 0 to 1" {
  expect Weight.of(1, 3) == Weight(1, 3)
  expect Weight.of(each(0, 7), 7) is not none
  expect Weight.of(each(-1, 8), 7) is none
  expect Weight.of(each(-1, 0, 1), each(0, -1)) is none
}

test "the common denominator is the least one" {
  expect common_denominator([]) == 1
  expect common_denominator(weighted_by([4, 6, 10])) == 60
  expect common_denominator(weighted_by(List.filled(1000, 1000))) == 1000
}

test "a common denominator may be as large as an Int, and no larger" {
  most = Int.max_value()
  expect common_denominator(weighted_by([7, most, 73])) == most
  expect common_denominator(weighted_by([most, 2])) is none
}
