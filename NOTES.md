# Notes

## Open questions
None.

## Rules that must always hold
1. My unaugmented rating is exactly the sum of my scores times their weights, with nothing rounded. A score in a part that states a total counts as its percentage of that total.
2. I pass exactly when that rating meets the passing mark, and I get preference points only if I pass.
3. My final rating is rounded once, by the stated rule.
4. Nobody's final rating is above the ceiling.
5. The order in which the parts are listed changes neither my rating nor a refusal.
6. Preference points, up to the limit, never lower my rating.
7. A better score, up to its part's maximum, never costs me a pass, or lowers my rating.
8. Writing a weight another way, as 30/100 for 3/10, never gives me a different rating.
9. My scores are read exactly or refused, and printing my rating never rounds it again.
10. No rating is ever given from a score above its part's maximum or total, or against a mark above the ceiling.
11. A maximum is only a limit. It never scales my score, or changes a rating that's given.
12. On a list, or among those who failed, I have just the rating that I'd get alone.
13. A list is made whole or not at all, and a refusal for its candidates names everyone at fault.
14. My rank is one more than the number who rank above me, by final rating and then by the stated tie-breaks.
15. Nobody is passed over: a certificate that names someone names every available candidate ranked as high or higher, and never anyone who failed.
16. A better score, up to its maximum, or more preference points, up to the limit, never worsens my rank or takes me off a certificate.
17. The order in which candidates are given changes no list, certificate or refusal.
18. Only my share of the total counts: 30 out of 40 never gives me a different rating from 60 out of 80.
19. In an exam that states no total, nothing is scaled, and no refusal that's about totals is given.
20. No rating is ever given from preference points above the stated limit or the ceiling, and a limit that couldn't be read never passes for none.
21. No rating or list is ever given for an exam that nobody could pass.
22. Each of README.md's examples can be released from a separate project.

## Other rules
The owner has settled these:
- The exact rating is compared with the mark, so 69.996 fails a mark of 70, though it reads 70.00.
- A mark may have more places than the rounding keeps. An office that wants everyone who reads 70 to pass, at whole numbers and half up, sets its mark at 69.5.
- The weights add up to exactly 1.
- The points applied are those that fit under the ceiling. A rating of 98 with 5 points and a ceiling of 100 has 2 applied.
- No score, weight or preference is negative.
- Denominators are judged as they're written, and aren't reduced first. So two halves written as 4294967311/8589934622 and 4294967357/8589934714 are refused.
- A part's maximum is the one that it states, above or below the ceiling, or else the ceiling. If the part states a total, it's the lower of that and any maximum that it states, in its own marks. It applies even where the part's weight is 0.
- A total is a whole number from 1 to 1,000,000.
- Full marks count as 100, whatever the ceiling is. So an exam that states any total is refused if its ceiling is below 100.
- A score may equal its maximum, preference points their limit, and a mark the ceiling or the highest unaugmented rating that anyone could get.
- An exam whose totals are too varied is refused, whatever the scores are.
- If several refusals apply, the ceiling's comes first, then the denominators', the weights' sum, the mark's, the one for a ceiling below 100, the one for a mark that's out of reach, the score's and the preference points'.
- The preference tie-break goes by the points that a candidate is entitled to, even if they don't fit under the ceiling.
- Within a rank, among those who failed, and in a refusal, candidates come in order of identifier, by character code, so B10 comes before B9.
- Identifiers are compared exactly, spaces included. Case and how an accent is encoded count too, so "a", "A" and "A " are three candidates.
- A certificate never splits a tie, so it may have more names than were asked for.
- A list can't be saved. An office keeps what it was made from.

These follow from how the package is built:
- An unaugmented rating that extra credit takes above the ceiling is reported as it is. The final rating is the ceiling, and no points are applied.
- A candidate who fails still gets a final rating, rounded and held to the ceiling like any other.
- A part may have a weight of 0. If it states a total, the ceiling still has to be at least 100.
- The refusal for totals that have too little in common comes after the weights' sum, and before the mark's. It goes by what a mark is worth in each part that states a total, which is the weight times 100 over the total, in lowest terms.
- `read_points` takes a sign, an exponent of up to three digits, a point at either end and zeros past the sixth place, as in "+5", "1e2", ".5" and "87.2500000". It refuses anything else, including a comma or a space, so "87,5" is never read as 87 or 875.
- Any text is an identifier, even an empty one.
- A tie-break may be stated twice, which changes nothing, and may pick a part whose weight is 0.
