// What becomes of rules and exams that an office keeps as JSON.

import eligible { ExamPart }
import json { Json }
import ratings { Rules }

data Stored { rules: Rules }

Stored is Json

fn stored_rules(more: Str) -> Rules {
  start = `{"rules":{"passing_mark":70,"ceiling":100,"rounding":{"places":2,"mode":"half_up"}`
  json.decode<Stored>(start + more + "}}").rules
}

test "stored rules may state a limit on preference points, or leave it out" {
  expect stored_rules(`,"preference_limit":{"at_most":10}`).preference_limit == :at_most(10)
  expect stored_rules("").preference_limit == :ceiling
}

test "a stored limit that can't be read doesn't pass for none" {
  limit = each("null", `""`, `{}`, `{"at_most":null}`, `{"at_most":"10,0"}`, `{"at_most":-1}`)
  expect stored_rules(`,"preference_limit":` + limit) fails json.Error { .. }
}

data StoredPart { part: ExamPart }

StoredPart is Json

test "a total under the wrong name is dropped, unless it's read strictly" {
  right = `{"part":{"weight":{"numerator":1,"denominator":1},"marked":{"out_of":80}}}`
  wrong = right.replace("marked", "total")
  expect json.decode_strict<StoredPart>(right).part.marked == :out_of(80)
  expect json.decode<StoredPart>(wrong).part.marked == :in_points
  expect json.decode_strict<StoredPart>(wrong) fails json.Error { .. }
}
