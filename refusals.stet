// Why a list or a certificate was refused.

import json
import ./problem { Problem }

pub type ListProblem =
  // The rules, the weights, the maximums or the totals are wrong, whoever the candidates are.
  | exam(Problem)
  | no_such_part
  // Each identifier that's at fault is here once, in order.
  | candidates_at_fault(List<Fault>)

pub data Fault { id: Text, reason: Reason }

pub type Reason =
  | repeated_id
  | wrong_number_of_scores
  | score_above_maximum
  | preference_above_limit

pub type CertificateProblem =
  | number_below_one
  // Each identifier that was given as unavailable, and isn't on the list, is here once, in order.
  | not_on_list(List<Text>)

pub ListProblem is Shown {
  fn text(self) -> Text {
    match self {
      :exam(problem) => "{problem}"
      :no_such_part => "a tie-break picks a part that the exam doesn't have"
      :candidates_at_fault(faults) => faults.map(fault => "{fault}").join("; ")
    }
  }
}

pub Fault is Shown {
  fn text(self) -> Text { "candidate {show_id(@id)}: {@reason}" }
}

pub Reason is Shown {
  fn text(self) -> Text {
    match self {
      :repeated_id => "the identifier is used more than once"
      :wrong_number_of_scores => "the number of scores isn't the number of parts"
      :score_above_maximum => "{Problem.score_above_maximum}"
      :preference_above_limit => "{Problem.preference_above_limit}"
    }
  }
}

pub CertificateProblem is Shown {
  fn text(self) -> Text {
    match self {
      :number_below_one => "the number of names is below 1"
      :not_on_list(ids) => {
        shown = ids.map(id => show_id(id)).join(", ")
        "given as unavailable, but not on the list: {shown}"
      }
    }
  }
}

// An identifier is any text. Without quotes, a blank one or a stray space couldn't be seen, and
// without the codes, nor could a byte-order mark or a letter that looks like another.
fn show_id(id: Str) -> Text {
  unusual = id.chars.filter(character => character > '~')
  if unusual.is_empty() { return json.quote(id) }

  codes = unusual.map(character => "U+{Int(character).hex(4).upper_ascii()}").join(" ")
  "{json.quote(id)} (with {codes})"
}
