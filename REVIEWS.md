# Reviews

## 2027-01-07, second review, at 5b12a9b
**One bug was found: a program that makes a list can't be released.** No wrong rating, list or certificate was found.

### Bug: `stet release` fails in a program that calls `make_list`
**Input.** In a new project (`stet new user tool empty`), run `stet add DIR exams/ratings`. Put README.md's example under "Lists and certificates" in src/main.stet, unchanged, and run `stet release`.

**The right answer.** It writes out/main, as it does for README.md's other two examples. SPEC.md asks for "a package that other programs import", and `stet release` is how such a program ships. The example has no claim or `must` line of its own.

**What happened,** with stet 20270105-b000e3838. It exits with 1, and builds nothing:
```
deps/exams.ratings/eligible.stet:34: not proved: its proof doesn't get past `rate_all`, and Stet can't say why.
  This may be a gap in Stet, so please report it, with the program. If it's a claim, `tested claim` can stand in.
...
release: FAILED: the claim at deps/exams.ratings/eligible.stet:34 isn't proved.
```
- The caller's `stet prove` and `stet prove --thorough` fail at the same line, and so does `stet release --lib js`. One call of `make_list` with one part and no candidates is enough.
- It's the same with the archive from `stet publish`, with this package's proofs/found/ copied in, and after `stet prove deps`, which passes.
- The caller's `stet run` and `stet build` work. So does `stet release` in this project, of the package or of the demo. test/readme.sh only uses `stet run`, so the gate doesn't see it.
- With this toolchain, a caller of `make_list` releases against 7c75979, and fails against 7645be7.

### What else was tried
The first review compared answers with a model, so this one looked at how a caller builds, ships and feeds the package.
- 20,000 generated exams, read from JSON, were compared with a new model in Python's exact fractions, in each of four builds: native, `--dev`, JavaScript and Wasm. They gave 12,466 lists, each with a request for a certificate, and every kind of refusal. They had amounts around 2^53 and 2^63, and identifiers that sort differently in UTF-16. Nothing differed.
- Reading the package's types from JSON or CSV refuses a seventh place, a negative or blank score, "60,5", and a weight, total or number of places that's out of range. Editing a weight or a score out of range panics, and a caller can't forge an `ExactPoints` or a list.
- The words of a refusal for 100,000 candidates, or 100,000 unknown identifiers, name them all, in under half a second. A list of 100,000 takes 2.5 s in JavaScript and 0.9 s in Wasm, with its JSON.
- A caller can prove its own claims from those of `rate`, and release.

### For the owner to decide
The first review's six cases still stand. These are new, and the likeliest harm is first.

1. **A list can't be saved.** A caller can write an exam, its rules and its candidates as JSON, but not an `EligibleList` or a `Rating`. To certify on a later day, it has to make the list again, and nothing warns it if a score has been edited since. Should a list be storable?
2. **A total under the wrong name in JSON is dropped.** With `"total"` written for `"marked"`, `json.decode` reads an `ExamPart` that states no total. A candidate with 60 out of 80 at 2/3 and 21.5 out of 25 at 1/3 then fails a mark of 70, where the totals give 78.67. This is another way into the first review's case 2. Should README.md tell callers to use `json.decode_strict`?
3. **A refusal can hide what's wrong with an identifier.** With "A" on the list, giving "A" after a byte-order mark, or before a zero-width space, as unavailable is rightly refused. But the words print that character as it is, so they seem to say that "A" isn't on the list. Should such characters be escaped, as a line break is?
4. **A caller that says `must not panic` can't call `rate`.** With that line above README.md's first example, `stet release` fails with "`rate` may panic", at exact.stet:122 and 11 other places, though README.md says that it never does. No panic was seen, and the caller can release with `must only panic explicitly`, or with `claim never panics` on its own function. `make_list` gets the same message. Should such callers be supported?

## 2027-01-07, at 9d9a27a
**No bug was found.**

### What was tried
All of it went through a separate project that adds the package, as a user's would.
- 36,000 generated exams were compared with a model in Python's exact fractions, which shares no code with the package. That's about 430,000 ratings, 19,000 lists with three certificates each, and every kind of refusal. They had marks within a millionth of the rating, every rounding rule, the largest amounts and denominators, mixed totals and maximums, many ties, and odd identifiers (empty, with a NUL, in both encodings of an accent, and past U+FFFF). Nothing differed.
- `read_points` agreed with the model on 300,000 texts, and on long runs of zeros, extreme exponents and the largest amount.
- Lists of 100,000 took 0.1 to 0.7 s: all tied, in patterns that trouble a sort, with 500-byte identifiers, and with 50 parts and 50 tie-breaks. A million candidates took 1.4 s. A certificate from 100,000 takes 10 ms.
- A caller can't change a list's ranks, write a score with a seventh place, or pass an unchecked `Total.of(n)` as a total.

### For the owner to decide
Each of these is allowed today, but could hurt a user. The likeliest harm is first. Unless one says otherwise, the mark is 70 and the ceiling is 100.

1. **An exam of many ordinary totals can be refused.** This is NOTES.md's open question, but it takes much less than the examples there. Twelve equal parts out of 23, 29, 31, 37, 41, 43, 47, 53, 59, 61, 67 and 71 are refused as `:totals_too_varied`, though the ticket allows each total. With equal weights and random totals from 20 to 200, 2,000 exams of each size were refused at these rates: none with 8 parts, 6% with 12, and 31% with 15. With totals from 20 to 100, it was 20% with 20 parts, and 50% with 25. No wrong rating is given, but the office can't rate the exam as it was marked. Is that acceptable?
2. **A total that's left out, or given as a maximum, still fails a candidate with no warning.** Scores of 60 at 2/3 and 21 at 1/3, with maximums of 80 and 25 and no totals, are rated 47 and fail. With just the first total stated, they're rated 57 and fail. With both, they pass with 78. README.md warns of this. Should an exam be refused if its mark can't be reached? That would catch the first, where the highest possible rating is 61.67, but not the second.
3. **A mark on another scale than the totals isn't noticed.** With a mark of 700 and a ceiling of 1,000, a score of 80 out of 80 is rated 100 and fails, so everyone does. The refusal in 2 would catch this too. The other way round, if the mark is given in the part's own marks, as 56 for 70% of 80, then 45 out of 80 passes with 56.25.
4. **A mistyped maximum can become no maximum.** `maximum: ratings.read_points("50,0")` builds, since both are optionals, and means that the part states none. A score of 95 is then rated and passes, where a maximum of 50 refuses it. A total is protected from this slip. Should a maximum be?
5. **Preference points have no limit but the ceiling.** With 50 or 500 typed for 5.0, a rating of 70 becomes 100.00 and not 75.00, which puts that candidate at the top of a list. A score or a mark that's too high is refused. Should the rules state the most points that anyone can have?
6. **A stray space makes a second candidate.** "A" and "A " are both ranked, and once "A" is hired, "A " is certified again. NOTES.md says that spaces count. Should identifiers that differ only so be refused as repeated?
