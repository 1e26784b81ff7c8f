# ratings
This Stet package rates candidates from weighted exam parts, for hiring and admissions offices. Its arithmetic is exact, it adds preference points only if the unaugmented rating already passes, and it rounds only the final rating. So everyone who works out a rating gets the same one. It can also rank those who passed on an eligible list, and certify the top names from that list.

## Rating a candidate
Add the package to your program with `stet add DIR exams/ratings`, where DIR is this folder. Then put this in src/main.stet, and run it with `stet run`.

```stet
import exams/ratings { Part, Rounding, Rules, Weight }

fn main() {
  rules = Rules {
    passing_mark: 70,
    ceiling: 100,
    rounding: Rounding { places: 2, mode: :half_up },
    preference_limit: :at_most(10),  // Nobody is entitled to more preference points than this.
  }

  parts = [
    Part { score: 82, weight: Weight(2, 3) },
    Part { score: 91.5, weight: Weight(1, 3), maximum: 110 },  // This part has extra credit.
  ]

  rating = ratings.rate(parts, 5, rules)  // This candidate has 5 preference points.
  Console.print("{rating.unaugmented}")  // 85.166666...
  Console.print("{rating.passed}")  // true
  Console.print("{rating.points_applied}")  // 5
  Console.print(rules.rounding.format(rating.augmented))  // 90.17
}
```

Read the [warnings](#warnings) before you rate a real exam. For a longer example, run `stet run demo/main.stet` in this folder.

## What's proved
These hold for all inputs, assuming the claims of Stet's standard library, and that time and memory don't run out. A score "counts as" its percentage if its part is marked out of a total, and otherwise as itself.

**The rating**
- The unaugmented rating is exactly the sum of what each score counts as times its weight, so it's between the lowest and the highest of them. Only extra credit, in a part with no total, can take it above the ceiling.
- A candidate passes exactly when that rating meets the mark. They then get all of their preference points that fit under the ceiling, and otherwise none.
- The final rating is the unaugmented rating plus those points, held to the ceiling and rounded once by the stated rule. It's never above the ceiling. For someone who passed it's never below the mark, unless the mark has more places than the rounding keeps.
- No rating or list is ever given from a score or preference points that are too high, against a mark above the ceiling, or for an exam that nobody could pass.
- `rate`, `make_list` and `certify` fail in just the cases under [Refusals](#refusals), and never panic. A refusal holds each identifier that's at fault once, and no other.

**Fairness**
- The order in which parts or candidates are given changes no rating, list, certificate or refusal. Nor does the order of those unavailable, or giving one of them twice.
- A weight of 30/100 never gives a different rating from 3/10, nor 30 out of 40 from 60 out of 80. But one way of writing an exam may be refused where another isn't.
- Changing a maximum never changes a rating, so long as the score is still within it. But if nobody could then pass, a candidate who failed is refused instead.
- With all else the same, better scores up to their maximums, or more preference points up to the limit, never cost a pass, lower a final rating, worsen a rank, take someone off a certificate or get a list refused.

**Lists and certificates**
- Every candidate is given once, on the list if they passed and apart from it if they didn't, with just the rating that they'd get alone.
- Ranks and certificates are just as [described below](#lists-and-certificates). So nobody is passed over: a certificate that names someone names every available candidate ranked as high or higher, and never anyone who failed or is unavailable.

**Reading and printing**
- `Weight.of` and `Total.of` accept exactly the values in their ranges, and keep them as they're written.
- `read_points` gives the answer of Stet's own `decimal.read`, or none if that's negative. Any `Points` that's written with its six places reads back.
- `Rounding.format` prints exactly the number that it's given, and a final rating with just its rule's places. An `ExactPoints` prints in full, or else as its first six places and `...`, and two of the same value are `==`.
- `Weight.of`, `read_points` and `Rounding.format` never panic.

## What's only tested
- How `read_points` reads other spellings, and that it refuses "87,5" or a nonzero seventh place, is compared with a separate reader. Printed ratings are read back.
- The words of each refusal are tested against the mistake that causes it, including how they show each identifier.
- Identifiers are proved to be in the order of Stet's `<`. That this is the order of character codes is tested.
- Reading exams, candidates and rules from JSON is tested. So is that a preference limit that couldn't be read never passes for none, in code or in JSON.
- Ratings, lists, certificates and their refusals are also compared with slow, plain models.
- An exam of ten million parts is rated. Lists of 100,000 have to take under 10 seconds, and take about a tenth of a second.
- Each example here is released and run from a separate project, and the demo's output is tested.

To check all of this, run `stet prove --thorough` and then `stet test --thorough --scripts`. `slow/caller.sh` also releases a program that relies on each public function's claims.

## Warnings
- **Go by `passed`, and not by the final rating.** The mark is compared with the exact rating, so 69.996 fails a mark of 70 although it rounds to 70.00.
- **State a part's `maximum` if it isn't the ceiling.** It may be lower, as when preference points can lift a rating to 110, or higher, for extra credit. A slip that stays within it, such as 6.5 for 65, isn't noticed.
- **A maximum doesn't scale the score.** In a part with no total, a score has to be on the passing mark's scale, and 18 with a maximum of 20 counts as 18. To have it count as 90, state a total.
- **State a `preference_limit`.** With only the ceiling as a limit, 50 typed for 5.0 is accepted. A slip that stays within the limit, such as 10 for 1.0, isn't noticed.
- **Check the mark and the totals yourself.** A mark that's too low, such as 56 for 70% of 80, isn't noticed, and nor is a missing total that leaves the mark within reach.
- **Twelve parts with ordinary totals can be too varied to rate,** such as equal parts out of 23, 29, 31, 37, 41, 43, 47, 53, 59, 61, 67 and 71. The scores make no difference, so make a list with no candidates to find out before the exam is sat.
- **A value that's out of range panics** if your own code builds it as a `Weight`, a `Total`, a `Points` or a `places`. For input, use `Weight.of`, `Total.of` and `ratings.read_points`, which return none instead.
- **A maximum that couldn't be read passes for none.** `maximum: ratings.read_points("50,0")` builds, and states no maximum. Check the reading first, as in `maximum = ratings.read_points(text) else fail BadMaximum {}`.
- **Read stored data with `json.decode_strict`.** `json.decode` drops a total, a maximum or a preference limit that's under the wrong name, such as `"total"` for `"marked"`.
- **A list can't be saved.** Keep the exam, tie-breaks, candidates and rules, and make it again to certify later.
- **A list doesn't remember its certificates.** Give everyone who has been hired or has declined as unavailable each time.
- **A caller that says `must not panic` can't be released,** since that line doesn't go by this package's proofs. Write `must only panic explicitly` instead, or put `claim never panics` on your own functions that call the package.

## Parts that are marked out of their own totals
```stet
import exams/ratings { Part, Rounding, Rules, Weight }

fn main() {
  rules = Rules { passing_mark: 70, ceiling: 100, rounding: Rounding { places: 2, mode: :half_up } }
  parts = [
    Part { score: 60, weight: Weight(2, 3), marked: :out_of(80) },  // This counts as 75.
    Part { score: 21, weight: Weight(1, 3), marked: :out_of(25) },  // This counts as 84.
  ]

  rating = ratings.rate(parts, 5, rules)
  Console.print("{rating.unaugmented}")  // 78
  Console.print(rules.rounding.format(rating.augmented))  // 83.00
}
```

Give the scores just as they were marked. Full marks count as 100, whatever the ceiling is. An exam may have parts with and without totals, and an `ExamPart` for a list states one in the same way.

## Lists and certificates
```stet
import exams/ratings { Rounding, Rules, Weight }
import exams/ratings/eligible { Candidate, Entry, ExamPart }

fn ranks(entries: [Entry]) -> Text { entries.map(entry => "{entry.rank} {entry.id}").join(", ") }

fn main() {
  rules = Rules { passing_mark: 70, ceiling: 100, rounding: Rounding { places: 2, mode: :half_up } }
  exam = [ExamPart { weight: Weight(2, 3) }, ExamPart { weight: Weight(1, 3), maximum: 110 }]
  candidates = [
    Candidate { id: "A", preference: 0, scores: [90, 90] },
    Candidate { id: "B", preference: 5, scores: [85, 85] },
    Candidate { id: "C", preference: 0, scores: [96, 78] },
    Candidate { id: "D", preference: 0, scores: [90, 89.99] },
    Candidate { id: "E", preference: 10, scores: [70, 69.99] },
  ]

  // All but E have a final rating of 90.00, so the tie-breaks decide.
  list = eligible.make_list(exam, [:preference, :unaugmented], candidates, rules)
  Console.print(ranks(list.ranked))  // 1 B, 2 A, 2 C, 4 D
  Console.print(rules.rounding.format(list.ranked[0].rating.augmented))  // 90.00
  Console.print(list.failed[0].id)  // E

  // Two names are asked for, but a tie is never split. Then B is hired and C declines.
  Console.print(ranks(list.certify(2, [])))  // 1 B, 2 A, 2 C
  Console.print(ranks(list.certify(2, ["B", "C"])))  // 2 A, 4 D
}
```

`list.ranked` has those who passed, each with a `rank`, an `id` and a `rating`, and `list.failed` has the rest. A higher final rating ranks first, and then the tie-breaks apply in the order stated. Candidates who are still equal share a rank, which is one more than the number who rank above.

| `TieBreak` | What wins |
|-|-|
| `:preference` | More preference points, whether or not they fit under the ceiling. |
| `:unaugmented` | A higher exact unaugmented rating, however small the difference. |
| `:score(0)` | A higher score in the part at that index. The first part is 0. |

Within a rank, among those who failed and in a refusal, candidates are in order of identifier. Identifiers are compared exactly, by character code. So B10 comes before B9, and case, spaces and how an accent is encoded all count: "a", "A" and "A " are three candidates.

`list.certify(number, unavailable)` gives each available candidate who has fewer than `number` available candidates ranked above them, with their order, rank and rating from the list. So it may give more names than were asked for, or fewer if the list runs out.

## Types
| Type | What it holds |
|-|-|
| `Points` | A score, a mark, preference points or a final rating, with six decimal places, from 0 to about 9 trillion. |
| `Part` | A `score` and a `weight`, and optionally a `maximum` and a total. The highest score that's accepted is the lower of those two, in the part's own marks, or the ceiling if it states neither. |
| `Total` | What a part is marked out of, which is a whole number from 1 to 1,000,000. |
| `Weight` | A fraction from 0 to 1. Write 30% as `Weight(30, 100)`. |
| `PreferenceLimit` | The most preference points that are accepted. It's `:ceiling` unless the rules state `:at_most(points)`, and then the lower of that and the ceiling applies. |
| `Rounding` | 0 to 6 `places`, and a `mode`: `:half_up`, `:half_down`, `:half_even`, `:up` (or `:ceiling`) or `:down` (or `:floor`). |
| `ExactPoints` | The unaugmented rating, or the points applied, which are those that fit under the ceiling before any rounding. It's `truncated`, plus `remainder / divisor` of a millionth. |

## Refusals
Each call gives the first refusal in its table that applies, and that prints as words that say what's wrong.

| `Problem`, from `rate` | Why |
|-|-|
| `:ceiling_needs_rounding` | The ceiling has more places than the rule keeps, as 99.95 does with one place. |
| `:denominator_too_large` | The weights' denominators, as written and not reduced, have no common multiple below 2^63. |
| `:weights_below_one`, `:weights_above_one` | The weights don't add up to exactly 1, or there are no parts. |
| `:totals_too_varied` | Some part states a total, and what the parts' marks are worth has no common denominator below 2^63. |
| `:mark_above_ceiling` | The passing mark is above the ceiling, as with 700 typed for 70.0. |
| `:ceiling_below_full_marks` | Some part states a total, even one whose weight is 0, and the ceiling is below 100. |
| `:mark_out_of_reach` | A candidate with the highest accepted score in every part would fail, as when totals of 80 and 25 are stated as maximums. |
| `:score_above_maximum` | A score is above the highest that its part accepts, even if that part's weight is 0. |
| `:preference_above_limit` | The preference points are above the stated limit or the ceiling, even if the candidate fails. |

One mark is worth its part's weight times 100 over the total, in lowest terms, or the weight as it's written if there's no total. Three parts with totals are never too varied if their weights have one denominator, and that times the three totals is below 2^63, as it always is with thirds. Four equal parts out of 999,983, 999,979, 999,961 and 999,959 are too varied.

| `ListProblem`, from `make_list` | Why |
|-|-|
| `:exam(problem)` | `rate` would refuse the exam whatever the scores and preference points are. This applies even with no candidates. |
| `:no_such_part` | A tie-break picks a part that the exam doesn't have. |
| `:candidates_at_fault(faults)` | Each `Fault` has an `id` and the first `reason` that applies to it: `:repeated_id`, `:wrong_number_of_scores`, `:score_above_maximum` or `:preference_above_limit`. |

| `CertificateProblem`, from `certify` | Why |
|-|-|
| `:number_below_one` | The number of names is below 1. |
| `:not_on_list(ids)` | These were given as unavailable, but failed or never sat the exam. |

A refusal's words quote an identifier, and follow it with the code of each character past U+007E, as in `"José" (with U+00E9)`. That shows up a character that can't be seen, such as the byte-order mark that a spreadsheet's export can put before its first identifier.
