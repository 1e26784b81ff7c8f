// What becomes of rules and exams that an office keeps as JSON.

import eligible { Candidate, ExamPart, TieBreak }
import json { Json }
import ratings { Rules }
import ./helpers { ranks }

data Stored { rules: Rules }

Stored is Json

fn stored_rules(more: Str) -> Rules {
  start = `{"rules":{"passing_mark":70,"ceiling":100,"rounding":{"places":2,"mode":"half_up"}`
  json.decode<Stored>(start + more + "}}").rules
}

test "stored rules may state a limit on preference points, or leave it out" {
  expect stored_rules(`,"preference_limit":{"at_most":10}`).preference_limit == :at_most(10)
  expect stored_rules("").preference_limit == :ceiling
}

test "a stored limit that can't be read doesn't pass for none" {
  limit = each("null", `""`, `{}`, `{"at_most":null}`, `{"at_most":"10,0"}`, `{"at_most":-1}`)
  expect stored_rules(`,"preference_limit":` + limit) fails json.Error { .. }
}

data StoredPart { part: ExamPart }

StoredPart is Json

test "a total under the wrong name is dropped, unless it's read strictly" {
  right = `{"part":{"weight":{"numerator":1,"denominator":1},"marked":{"out_of":80}}}`
  wrong = right.replace("marked", "total")
  expect json.decode_strict<StoredPart>(right).part.marked == :out_of(80)
  expect json.decode<StoredPart>(wrong).part.marked == :in_points
  expect json.decode_strict<StoredPart>(wrong) fails json.Error { .. }
}

// All that an office needs to make a list again.
data Sitting {
  exam: List<ExamPart>,
  tie_breaks: List<TieBreak>,
  candidates: List<Candidate>,
  rules: Rules,
}

Sitting is Json

const kept = concat([
  `{"exam":[{"weight":{"numerator":2,"denominator":3},"marked":{"out_of":80}},`,
  `{"weight":{"numerator":1,"denominator":3},"marked":{"out_of":25}}],`,
  `"tie_breaks":["preference",{"score":0}],`,
  `"candidates":[{"id":"A","preference":0,"scores":[60,21]},`,
  `{"id":"B","preference":0,"scores":[64,18.5]},`,
  `{"id":"C","preference":5,"scores":[52,22.25]},`,
  `{"id":"D","preference":10,"scores":[48,20]}],`,
  `"rules":{"passing_mark":70,"ceiling":100,"rounding":{"places":2,"mode":"half_up"},`,
  `"preference_limit":{"at_most":10}}}`,
]).utf8_lossy()

test "a list is made again from what an office has kept" {
  sitting = json.decode_strict<Sitting>(kept)
  list = eligible.make_list(sitting.exam, sitting.tie_breaks, sitting.candidates, sitting.rules)
  expect ranks(list.ranked) == "1 C, 2 B, 3 A"
  expect list.ranked.all(entry => entry.rating.augmented == 78)
  expect list.failed.map(one => one.id) == ["D"] and list.failed[0].rating.augmented == 66.67
  expect ranks(list.certify(1, ["C"])) == "2 B"
}

test "a limit under the wrong name is dropped, unless it's read strictly" {
  wrong = kept.replace("preference_limit", "limit")
  expect json.decode<Sitting>(wrong).rules.preference_limit == :ceiling
  expect json.decode_strict<Sitting>(wrong) fails json.Error { .. }
}

test "a stored total, weight, number of places or score that's out of range is refused" {
  wrong = each(
    kept.replace(`"out_of":80`, `"out_of":0`),
    kept.replace(`"numerator":2`, `"numerator":4`),
    kept.replace(`"places":2`, `"places":7`),
    kept.replace("22.25", "22.2500001"),
  )

  expect json.decode<Sitting>(wrong) fails json.Error { .. }
  expect json.decode_strict<Sitting>(wrong) fails json.Error { .. }
}
