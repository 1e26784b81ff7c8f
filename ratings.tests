test "points are read exactly, or not at all" {
  expect read_points("87.25") == 87.25
  expect read_points("0.000001") == 0.000001
  expect read_points("9223372036854.775807") == Points.units(Int.max_value())
  expect read_points(each("", "high", "-1", "0.0000001", "9223372036854.775808")) is none
}
