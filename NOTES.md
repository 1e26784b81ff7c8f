# Notes

## Open questions
None.

## Rules that must always hold
1. My unaugmented rating is exactly the sum of my scores times their weights, with nothing rounded. A score counts as its percentage of the total if its part states one, and otherwise as it is.
2. I pass exactly when that rating meets the passing mark, and I get preference points only if I pass.
3. My final rating is rounded once, by the stated rule, and is never above the ceiling. Reading my scores and printing my rating round nothing.
4. The order in which parts or candidates are given changes no rating, list, certificate or refusal.
5. Writing the same value another way never gives me a different rating, as with 30/100 for a weight of 3/10, or 30 out of 40 for 60 out of 80.
6. A better score, up to its maximum, or more preference points, up to the limit, never costs me a pass, lowers my rating, worsens my rank or takes me off a certificate.
7. No rating or list is ever given from a score above its part's maximum or total, from preference points above the stated limit or the ceiling, against a mark above the ceiling, or for an exam that nobody could pass.
8. A limit on preference points that couldn't be read never passes for none.
9. A maximum is only a limit. It never scales my score, or changes a rating that's given.
10. On a list, or among those who failed, I have just the rating that I'd get alone.
11. A list is made whole or not at all, and a refusal for its candidates names everyone at fault.
12. My rank is one more than the number who rank above me, by final rating and then by the stated tie-breaks.
13. Nobody is passed over: a certificate that names someone names every available candidate ranked as high or higher, and never anyone who failed.
14. A separate project that uses the package can be released, as each of README.md's examples can.

## Other rules
- The passing mark may have more places than the rounding keeps. An office that wants everyone who reads 70 to pass, at whole numbers and half up, sets its mark at 69.5.
- An unaugmented rating that extra credit takes above the ceiling is reported as it is. The final rating is the ceiling, and no points are applied.
- A candidate who fails still gets a final rating, rounded and held to the ceiling like any other.
- `read_points` takes a sign, an exponent of up to three digits, a point at either end and zeros past the sixth place, as in "+5", "1e2", ".5" and "87.2500000". It refuses anything else, including a comma or a space, so "87,5" is never read as 87 or 875.
- Any text is an identifier, even an empty one.
- A tie-break may be stated twice, which changes nothing, and may pick a part whose weight is 0.
