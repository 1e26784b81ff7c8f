// Ranks, ties and certificates.

import ./ratings { Rounding, Weight }
import ./tests/helpers { by_preference, in_points, list_row, nine, ranks, sat, usual, with_faults }

test "equal final ratings share a rank, and whoever failed has none" {
  list = make_list(in_points, [], nine, usual)
  expect ranks(list.ranked) == "1 G, 1 H, 1 I, 4 A, 4 B, 4 C, 4 D, 8 F"
  expect list.failed.map(one => list_row(one.id, one.rating)) == ["E 69.996666... 70.00"]
  expect make_list(in_points, [], nine.reversed(), usual) == list
}

test "each entry has the candidate's own rating" {
  expect make_list(in_points, [], nine, usual).ranked.map(entry => list_row(entry.id, entry.rating))
    == [
      "G 99 100.00",
      "H 95 100.00",
      "I 98 100.00",
      "A 90 90.00",
      "B 85 90.00",
      "C 90 90.00",
      "D 89.996666... 90.00",
      "F 70 70.00",
    ]
}

test "ties are broken in the order stated" {
  given = each(nine, nine.reversed())
  expect ranks(make_list(in_points, [:preference, :unaugmented], given, usual).ranked)
    == "1 I, 2 G, 3 H, 4 B, 5 A, 5 C, 7 D, 8 F"

  expect ranks(make_list(in_points, [:unaugmented, :score(0)], given, usual).ranked)
    == "1 G, 2 I, 3 H, 4 C, 5 A, 6 D, 7 B, 8 F"
}

test "a third of a millionth breaks a tie, and equal sums of different scores don't" {
  three = [sat("B9", [80, 80]), sat("B10", [80.000001, 79.999998]), sat("Z", [80, 80.000001])]
  list = make_list(in_points, [:unaugmented], three, usual)
  expect ranks(list.ranked) == "1 Z, 2 B10, 2 B9"
  expect list.ranked.all(entry => entry.rating.augmented == 80)
}

test "several parts may be picked, even twice or with no weight" {
  parts = [ExamPart { weight: Weight(0, 1) }, in_points[0], in_points[1]]
  given = [sat("A", [1, 80, 80]), sat("B", [2, 80, 80]), sat("C", [0, 79, 82])]
  list = make_list(parts, [:score(2), :score(2), :score(0)], given, usual)
  expect ranks(list.ranked) == "1 C, 2 B, 3 A"
}

test "those who are held to the ceiling tie, unless a tie-break tells them apart" {
  extra_credit = in_points.map(part => ExamPart { ..part, maximum: 110 })
  three = [sat("A", [105, 105]), sat("B", [102, 102], 5), sat("C", [95, 95], 10)]
  list = make_list(extra_credit, [], three, usual)
  expect list.ranked.all(entry => entry.rating.augmented == 100)
  expect list.ranked.map(entry => "{entry.rating.points_applied}") == ["0", "0", "5"]
  expect ranks(list.ranked) == "1 A, 1 B, 1 C"
  expect list.certify(1, []) == list.ranked
  expect ranks(make_list(extra_credit, [:unaugmented], three, usual).ranked) == "1 A, 2 B, 3 C"
  expect ranks(make_list(extra_credit, [:preference], three, usual).ranked) == "1 C, 2 B, 3 A"
}

test "whoever failed is off the list, even with the same final rating as those on it" {
  rules = Rules { ..usual, passing_mark: 69.5, rounding: Rounding { places: 0, mode: :down } }
  three = [sat("A", [69.5, 69.5]), sat("B", [69.4, 69.4], 10), sat("C", [69.9, 69.9])]
  list = make_list(in_points, [], three, rules)
  expect ranks(list.ranked) == "1 A, 1 C"
  expect list.ranked.all(entry => entry.rating.augmented == 69)
  expect list.failed.map(one => one.id) == ["B"] and list.failed[0].rating.augmented == 69
  expect list.certify(1, []) == list.ranked

  strangers: List<Text> = ["B"]
  expect list.certify(1, ["B"]) fails CertificateProblem.not_on_list(strangers)
}

test "with no passes the list is empty, and those who failed are in order of identifier" {
  list = make_list(
    in_points,
    [],
    [sat("B9", [69, 69], 10), sat("C", [60, 60]), sat("B10", [0, 0])],
    usual,
  )
  expect list.ranked.is_empty()
  expect list.failed.map(one => one.id) == ["B10", "B9", "C"]
}

test "with no candidates the list is empty, but the exam is still checked" {
  list = make_list(in_points, [], [], usual)
  expect list.ranked.is_empty() and list.failed.is_empty()
  expect list.certify(3, []).is_empty()
  expect make_list([in_points[1], in_points[1]], [], [], usual) fails :exam(:weights_below_one)
}

test "a refusal names everyone at fault, each with their first reason" {
  given = each(with_faults, with_faults.reversed())
  faults: List<Fault> = [
    Fault { id: "A", reason: :repeated_id },
    Fault { id: "J", reason: :wrong_number_of_scores },
    Fault { id: "K", reason: :score_above_maximum },
  ]

  expect make_list(in_points, [], given, usual) fails ListProblem.candidates_at_fault(faults)
}

test "a tie-break can't pick a missing part, even if it would never be needed" {
  at = each(Int.min_value(), -1, 2, Int.max_value())
  expect make_list(in_points, [:score(0), :score(at)], [], usual) fails :no_such_part
}

test "a certificate never splits a tie, and stops where the list does" {
  list = by_preference()
  expect ranks(list.certify(3, [])) == "1 I, 2 G, 3 H"
  expect ranks(list.certify(each(5, 6), [])) == "1 I, 2 G, 3 H, 4 B, 5 A, 5 C"
  expect list.certify(each(8, 20, Int.max_value()), []) == list.ranked
}

test "whoever is unavailable makes room, and the rest keep their ranks" {
  list = by_preference()
  unavailable = each<List<Text>>(["I", "B"], ["B", "I", "B"])
  expect ranks(list.certify(3, unavailable)) == "2 G, 3 H, 5 A, 5 C"
  expect ranks(list.certify(6, ["A"])) == "1 I, 2 G, 3 H, 4 B, 5 C, 7 D"
  expect list.certify(1, list.ranked.map(entry => entry.id)).is_empty()
}

test "an unavailable identifier that isn't on the list is named once, even if it failed" {
  strangers: List<Text> = ["E", "Q"]
  expect by_preference().certify(3, ["Q", "I", "E", "Q"]) fails CertificateProblem.not_on_list(
    strangers
  )
}
