# Reviews

## 2027-01-07, at 9d9a27a
**No bug was found.**

### What was tried
All of it went through a separate project that adds the package, as a user's would.
- 36,000 generated exams were compared with a model in Python's exact fractions, which shares no code with the package. That's about 430,000 ratings, 19,000 lists with three certificates each, and every kind of refusal. They had marks within a millionth of the rating, every rounding rule, the largest amounts and denominators, mixed totals and maximums, many ties, and odd identifiers (empty, with a NUL, in both encodings of an accent, and past U+FFFF). Nothing differed.
- `read_points` agreed with the model on 300,000 texts, and on long runs of zeros, extreme exponents and the largest amount.
- Lists of 100,000 took 0.1 to 0.7 s: all tied, in patterns that trouble a sort, with 500-byte identifiers, and with 50 parts and 50 tie-breaks. A million candidates took 1.4 s. A certificate from 100,000 takes 10 ms.
- A caller can't change a list's ranks, write a score with a seventh place, or pass an unchecked `Total.of(n)` as a total.

### For the owner to decide
Each of these is allowed today, but could hurt a user. The likeliest harm is first. Unless one says otherwise, the mark is 70 and the ceiling is 100.

1. **An exam of many ordinary totals can be refused.** This is NOTES.md's open question, but it takes much less than the examples there. Twelve equal parts out of 23, 29, 31, 37, 41, 43, 47, 53, 59, 61, 67 and 71 are refused as `:totals_too_varied`, though the ticket allows each total. With equal weights and random totals from 20 to 200, 2,000 exams of each size were refused at these rates: none with 8 parts, 6% with 12, and 31% with 15. With totals from 20 to 100, it was 20% with 20 parts, and 50% with 25. No wrong rating is given, but the office can't rate the exam as it was marked. Is that acceptable?
2. **A total that's left out, or given as a maximum, still fails a candidate with no warning.** Scores of 60 at 2/3 and 21 at 1/3, with maximums of 80 and 25 and no totals, are rated 47 and fail. With just the first total stated, they're rated 57 and fail. With both, they pass with 78. README.md warns of this. Should an exam be refused if its mark can't be reached? That would catch the first, where the highest possible rating is 61.67, but not the second.
3. **A mark on another scale than the totals isn't noticed.** With a mark of 700 and a ceiling of 1,000, a score of 80 out of 80 is rated 100 and fails, so everyone does. The refusal in 2 would catch this too. The other way round, if the mark is given in the part's own marks, as 56 for 70% of 80, then 45 out of 80 passes with 56.25.
4. **A mistyped maximum can become no maximum.** `maximum: ratings.read_points("50,0")` builds, since both are optionals, and means that the part states none. A score of 95 is then rated and passes, where a maximum of 50 refuses it. A total is protected from this slip. Should a maximum be?
5. **Preference points have no limit but the ceiling.** With 50 or 500 typed for 5.0, a rating of 70 becomes 100.00 and not 75.00, which puts that candidate at the top of a list. A score or a mark that's too high is refused. Should the rules state the most points that anyone can have?
6. **A stray space makes a second candidate.** "A" and "A " are both ranked, and once "A" is hired, "A " is certified again. NOTES.md says that spaces count. Should identifiers that differ only so be refused as repeated?
