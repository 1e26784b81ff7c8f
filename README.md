# ratings
A Stet package that rates a candidate from weighted exam parts. The arithmetic is exact, preference points are added only if the unaugmented rating already passes, and only the final rating is rounded. So everyone who works out a rating gets the same one. It also ranks an exam's candidates on an eligible list, and certifies names from that list.

## Using it
Add it to your program with `stet add DIR exams/ratings`, where DIR is this folder.

```stet
import exams/ratings { Part, Rounding, Rules, Weight }

fn main() {
  rules = Rules {
    passing_mark: 70,
    ceiling: 100,
    rounding: Rounding { places: 2, mode: :half_up },
    preference_limit: :at_most(10),  // Nobody is entitled to more preference points than this.
  }

  parts = [
    Part { score: 82, weight: Weight(2, 3) },
    Part { score: 91.5, weight: Weight(1, 3), maximum: 110 },  // This part has extra credit.
  ]

  rating = ratings.rate(parts, 5, rules)  // This candidate has 5 preference points.
  Console.print("{rating.unaugmented}")  // 85.166666...
  Console.print("{rating.passed}")  // true
  Console.print("{rating.points_applied}")  // 5
  Console.print(rules.rounding.format(rating.augmented))  // 90.17
}
```

demo/main.stet rates seven candidates, some of them at the mark and the ceiling, and then makes a list and two certificates. Build it with `stet build demo/main.stet -o tmp/demo`, and run tmp/demo.

| Type | What it holds |
|-|-|
| `Points` | A score, a mark or a final rating, with six decimal places, from 0 to about 9 trillion. Read one from input with `ratings.read_points("87.25")`, which returns none if it can't do so exactly. |
| `Part` | A `score`, a `weight` and an optional `maximum`, which is the highest score that's accepted. It may also state a total, as in `marked: :out_of(80)`. A part that states neither has the ceiling as its maximum. |
| `Total` | What a part is marked out of, a whole number from 1 to 1,000,000. `:out_of(n)` panics if it's out of range, so for input use `Total.of(n)`, which returns none instead. |
| `Weight` | A fraction from 0 to 1. Write 30% as `Weight(30, 100)`. That call panics if the fraction is out of range, so for input use `Weight.of`, which returns none instead. |
| `PreferenceLimit` | The most preference points that are accepted. It's `:ceiling` unless the rules state `:at_most(points)`, and then the lower of that and the ceiling applies. |
| `Rounding` | 0 to 6 `places`, and a `mode`: `:half_up`, `:half_down`, `:half_even`, `:up` (or `:ceiling`) or `:down` (or `:floor`). |
| `ExactPoints` | The unaugmented rating, or the points applied, which are never rounded. It's `truncated`, plus `remainder / divisor` of a millionth. It prints with `...` if it goes on past six places. |

**Go by `passed`, and not by the final rating.** The mark is compared with the exact rating, so 69.996 fails a mark of 70 although it rounds to 70.00. `points_applied` counts only the points that fit under the ceiling, before any rounding.

**State a part's `maximum` if it isn't the ceiling.** It may be lower, as when parts are marked out of 100 and preference points can lift a rating to 110, or higher, for extra credit. It's only a limit, and doesn't scale the score: 18 with a maximum of 20 counts as 18. To have it count as 90, state a total instead. A slip that stays within the maximum, such as 6.5 for 65, isn't noticed.

**State a `preference_limit`.** With only the ceiling as a limit, 50 typed for 5.0 is accepted. A slip that stays within the limit, such as 10 for 1.0, isn't noticed.

**Check the mark and the totals yourself.** An exam that nobody could pass is refused. But a mark that's too low, such as 56 for 70% of 80, isn't noticed, and nor is a missing total that leaves the mark within reach.

`rate` fails with a `Problem` in these cases. If several apply, it gives the first.

| Problem | Why |
|-|-|
| `:ceiling_needs_rounding` | The ceiling has more places than the rule keeps, as 99.95 does with one place. |
| `:denominator_too_large` | The weights' denominators, as written, have no common multiple below 2^63, so the sum might not fit in 128 bits. |
| `:weights_below_one`, `:weights_above_one` | The weights don't add up to exactly 1, or there are no parts. |
| `:totals_too_varied` | Some part states a total, and what the parts' marks are worth has no common denominator below 2^63, so a rating might not fit in an `ExactPoints`. See below. |
| `:mark_above_ceiling` | The passing mark is above the ceiling, as with 700 typed for 70.0. |
| `:ceiling_below_full_marks` | Some part states a total, and the ceiling is below 100. |
| `:mark_out_of_reach` | Nobody could pass: a candidate with every score at its part's maximum would fail, as when totals of 80 and 25 are stated as maximums. |
| `:score_above_maximum` | A score is above its part's maximum or total, as with 650 typed for 65.0, even if that part's weight is 0. |
| `:preference_above_limit` | The preference points are above the stated limit or the ceiling, even if the candidate fails. |

## Parts that are marked out of their own totals
```stet
import exams/ratings { Part, Rounding, Rules, Weight }

fn main() {
  rules = Rules { passing_mark: 70, ceiling: 100, rounding: Rounding { places: 2, mode: :half_up } }
  parts = [
    Part { score: 60, weight: Weight(2, 3), marked: :out_of(80) },  // This counts as 75.
    Part { score: 21, weight: Weight(1, 3), marked: :out_of(25) },  // This counts as 84.
  ]

  rating = ratings.rate(parts, 5, rules)
  Console.print("{rating.unaugmented}")  // 78
  Console.print(rules.rounding.format(rating.augmented))  // 83.00
}
```

Give the scores just as they were marked. Each counts as its exact percentage of the total, so full marks count as 100, whatever the ceiling is. **In a part that states no total, a score counts as it is,** and has to be on the same scale as the passing mark. An exam may have both kinds, and an `ExamPart` for a list states a total in the same way.

The total is the part's maximum, in place of the ceiling. If the part states a `maximum` too, that's in its own marks, and the lower of the two applies.

A mark is worth its part's weight times 100 over the total, in lowest terms, or the weight as it's written if there's no total. These fractions are refused as `:totals_too_varied` if they have too little in common. Three parts at a third each never are, whatever their totals, but four equal parts out of 999,983, 999,979, 999,961 and 999,959 are. **Twelve parts with ordinary totals can be enough,** such as equal parts out of 23, 29, 31, 37, 41, 43, 47, 53, 59, 61, 67 and 71. The scores make no difference to this, so making a list with no candidates finds it before the exam is sat.

## Lists and certificates
```stet
import exams/ratings { Rounding, Rules, Weight }
import exams/ratings/eligible { Candidate, Entry, ExamPart }

fn ranks(entries: [Entry]) -> Text { entries.map(entry => "{entry.rank} {entry.id}").join(", ") }

fn main() {
  rules = Rules { passing_mark: 70, ceiling: 100, rounding: Rounding { places: 2, mode: :half_up } }
  exam = [ExamPart { weight: Weight(2, 3) }, ExamPart { weight: Weight(1, 3), maximum: 110 }]
  candidates = [
    Candidate { id: "A", preference: 0, scores: [90, 90] },
    Candidate { id: "B", preference: 5, scores: [85, 85] },
    Candidate { id: "C", preference: 0, scores: [96, 78] },
    Candidate { id: "D", preference: 0, scores: [90, 89.99] },
    Candidate { id: "E", preference: 10, scores: [70, 69.99] },
  ]

  // All but E have a final rating of 90.00, so the tie-breaks decide.
  list = eligible.make_list(exam, [:preference, :unaugmented], candidates, rules)
  Console.print(ranks(list.ranked))  // 1 B, 2 A, 2 C, 4 D
  Console.print(rules.rounding.format(list.ranked[0].rating.augmented))  // 90.00
  Console.print(list.failed[0].id)  // E

  // Two names are asked for, but a tie is never split. Then B is hired and C declines.
  Console.print(ranks(list.certify(2, [])))  // 1 B, 2 A, 2 C
  Console.print(ranks(list.certify(2, ["B", "C"])))  // 2 A, 4 D
}
```

Everyone gets the rating that `rate` gives them alone. `list.ranked` has those who passed, each with a `rank`, an `id` and a `rating`, and `list.failed` has the rest, with no rank. A higher final rating ranks first, and then the tie-breaks apply in the order stated. Candidates who are still equal share a rank, which is one more than the number who rank above.

| `TieBreak` | What wins |
|-|-|
| `:preference` | More preference points, whether or not they fit under the ceiling. |
| `:unaugmented` | A higher exact unaugmented rating, however small the difference. |
| `:score(0)` | A higher score in the part at that index. **The first part is 0.** |

Within a rank, among those who failed and in a refusal, candidates are in order of identifier. Identifiers are compared exactly, by character code, so B10 comes before B9, and "A" and "A " are two candidates.

`list.certify(number, unavailable)` gives each available candidate who has fewer than `number` available candidates ranked above them, with their order, rank and rating from the list. So it may give more names than were asked for, or fewer if the list runs out. The list doesn't change, so pass everyone who has been hired or has declined each time.

A list can't be saved. Keep the exam, tie-breaks, candidates and rules that it was made from, and make it again to certify later.

`make_list` fails with a `ListProblem`, and `certify` with a `CertificateProblem`. Each gives the first that applies, and prints as words that say what's wrong. Those quote an identifier, and follow it with the code of each character that it has past U+007E, as in `"José" (with U+00E9)`. That shows up a character that can't be seen, such as the byte-order mark that a spreadsheet's export can put before its first identifier.

| ListProblem | Why |
|-|-|
| `:exam(problem)` | `rate` would refuse the ceiling, the denominators, the weights, the totals or the mark, including a mark that's out of reach. This applies even with no candidates. |
| `:no_such_part` | A tie-break picks a part that the exam doesn't have. |
| `:candidates_at_fault(faults)` | Each `Fault` has an `id` and the first `reason` that applies to it: `:repeated_id`, `:wrong_number_of_scores`, `:score_above_maximum` or `:preference_above_limit`. Every identifier that's at fault is named once. |

| CertificateProblem | Why |
|-|-|
| `:number_below_one` | The number of names is below 1. |
| `:not_on_list(ids)` | These were given as unavailable, but failed or never sat the exam. Each is named once. |

## What to watch for
- **A maximum that couldn't be read passes for none.** `maximum: ratings.read_points("50,0")` builds, and means that the part states no maximum. Check the reading first, as in `maximum = ratings.read_points(text) else fail BadMaximum {}`.
- **A total under the wrong name in stored data is dropped.** With `"total"` written for `"marked"`, `json.decode` reads a part that states no total. A maximum or a preference limit is dropped in the same way. Read stored data with `json.decode_strict`, which refuses a name that it doesn't know.
- **A caller that says `must not panic` can't be released.** That line forbids every panic in all that the program calls, and doesn't go by this package's proofs that there's none. Write `must only panic explicitly` instead, or put `claim never panics` on your own functions that call the package.

## What's proved
For all inputs, assuming the claims of Stet's standard library, and that time and memory don't run out:

**The rating**
- The unaugmented rating is exactly the sum of each score times its weight, where a score in a part that states a total counts as its percentage of that total.
- A candidate passes exactly when that rating meets the mark. They then get all of their preference points that fit under the ceiling, and otherwise none.
- The final rating is the unaugmented rating plus those points, held to the ceiling and rounded once by the stated rule. It's never above the ceiling.
- `rate` fails in just the cases above, in that order, and never panics.
- No rating is ever given from a score above its part's maximum or total, or against a mark above the ceiling.
- No rating or list is ever given from preference points above the stated limit or the ceiling.
- No rating or list is ever given for an exam in which the highest scores that are accepted would fail. An exam is refused as `:mark_out_of_reach` only if no scores that are accepted would meet the mark.
- The unaugmented rating can be above the ceiling only through extra credit, in a part that has no total and a maximum above the ceiling.
- A candidate passes if their unaugmented rating reaches the ceiling. A final rating that's only rounded up to the ceiling isn't enough.
- An exam that states no total is rated from its scores as they are, and is never refused for a reason that's about totals.
- An exam of three parts, each with a total and a weight of 1/3, is never refused as `:totals_too_varied`. Nor is one with three other weights over a single denominator, if multiplying that denominator and the three totals gives less than 2^63.

**Fairness**
- Listing the parts in another order gives the same rating, or the same refusal.
- Writing a weight another way, as 30/100 for 3/10, gives the same rating, unless the exam is then refused as `:denominator_too_large` or `:totals_too_varied`.
- Only the share of a total counts: 30 out of 40 never gives a different rating from 60 out of 80, or from 75 in a part with no total. But one exam may be refused where the other isn't, for a reason in the table of problems.
- Stating, changing or dropping a maximum never changes a rating, so long as each score is still within its own. But if nobody could then pass, a candidate who failed is refused instead.
- Up to the limit, preference points never change who passes, and having more never lowers a final rating.
- Raising scores up to their maximums, with all else the same, never costs a pass or lowers a final rating.
- The unaugmented rating is between the lowest score and the highest, taking each as a percentage if its part has a total. Whoever meets the mark in every part passes, and whoever misses it in every part fails.
- A candidate who passes never has a final rating below the mark, unless the mark has more places than the rounding keeps.

**Lists and certificates**
- Every candidate is given once, on the list if they passed and among those who failed if they didn't, with just the rating that they'd get alone.
- One candidate ranks above another exactly when their final rating is higher, or it's equal and the first tie-break on which they differ is theirs. Each rank is one more than the number who rank above.
- A certificate has just the available candidates who have fewer than its number of available candidates ranked above them, in the list's order and with its ranks and ratings.
- Nobody is passed over: a certificate that names someone names every available candidate ranked as high or higher, and never anyone who failed or is unavailable.
- With all else the same, better scores up to their maximums, or more preference points up to the limit, never worsen a candidate's rank, take them off a certificate, or get the list refused.
- Giving the candidates in another order gives the same list, and so the same certificates, or the same refusal. Nor does the order of those unavailable matter, or giving one twice.
- `make_list` and `certify` fail in just the cases above, in that order, and never panic. A refusal has each identifier that's at fault once, and no other. That its words show them all is only tested.
- Within a rank, among those who failed and in a refusal, identifiers are in the order of Stet's `<`. That this is the order of character codes is only tested.

**What goes in and comes out**
- `Weight.of` accepts exactly the fractions from 0 to 1 that have a positive denominator, and keeps each as it's written. `Total.of` accepts exactly the whole numbers from 1 to 1,000,000.
- `read_points` gives the answer of Stet's own `decimal.read` for the whole text, or none if that's negative. Any `Points` that's written with its six places reads back. The proof stops at that reader: how other spellings are read, and that "87,5" or a nonzero seventh place is refused, are only tested.
- `Rounding.format` prints exactly the number that it's given, and prints a final rating with just its rule's places.
- `Weight.of`, `read_points` and `Rounding.format` never panic, whatever they're given.
- An `ExactPoints` prints in full, or else as its first six places and `...`. Two of the same value are `==`, even if they come from different exams.

## What's only tested or checked
- `read_points` is compared with a separate reader, on short texts, on long numbers, and on numbers with a stray character.
- A printed rating reads back the same, at any number of places.
- Code that passes an unchecked reading as a preference limit doesn't build, and a limit in JSON that can't be read is refused.
- The words of each `Problem` are tested against the mistake that causes it.
- `rate` is compared with a model in fractions of any size, and is run on an exam of ten million parts, with and without totals, and with and without a slip in the last. Its speed isn't proved.
- Lists, certificates and their refusals are compared with a model that ranks by counting, and the words of each refusal are tested. The codes after an identifier are read back, for generated identifiers. A list from scores out of totals is compared with the list from their percentages.
- Lists of 100,000 are made and certified from, with all tied and with none, and have to take under 10 seconds. Each takes about a tenth of a second.
- Each example above is released and run from a separate project, and so is a program that relies on the claims of each public function. The demo's output is tested.

The range of a `Weight`, a `Total`, a `Points` or a `places` that your own code builds is checked at run time, and one that's out of range panics.

To check all of this, run `stet prove --thorough` and then `stet test --thorough --scripts`. The program that relies on each function's claims is slow to release, so run `slow/caller.sh` as well if you change a claim or a proof.
