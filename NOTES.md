# Notes

## Open questions
SPEC.md leaves these open. Each has the answer that the package gives today.
- **Does 69.996 pass a mark of 70, when ratings are rounded to two places?** No. Only the final rating is rounded, so the exact one is compared with the mark. That candidate fails and gets no points, though their final rating reads 70.00.
- **Must the weights add up to 1?** Yes, exactly. Anything else is refused, since it usually means a missing part, or 33/100 written for 1/3. So the raw scores have to be on the same scale as the passing mark.
- **What are "the points applied" when the ceiling cuts in?** Only those that fit under it. A rating of 98 with 5 points and a ceiling of 100 has 2 applied.
- **Can a raw score be negative?** No, and nor can a weight or preference points.

## Rules that must always hold
1. My unaugmented rating is exactly the sum of my scores times their weights, with nothing rounded.
2. I pass exactly when that rating meets the passing mark, and I get preference points only if I pass.
3. My final rating is rounded once, by the stated rule.
4. Nobody's final rating is above the ceiling.
5. The order in which the parts are listed changes nothing.
6. Preference points never lower my rating.
7. A better score never costs me a pass, or lowers my rating.
8. Writing a weight another way, as 30/100 for 3/10, never gives me a different rating.
9. My scores are read exactly or refused, and printing my rating never rounds it again.

## Other rules
- An unaugmented rating above the ceiling is reported as it is. The final rating is the ceiling, and no points are applied.
- A candidate who fails still gets a final rating, rounded and held to the ceiling like any other.
- A passing mark may be above the ceiling, or have more places than the rounding rule keeps.
- A part may have a weight of 0.
- `read_points` takes a sign, an exponent of up to three digits, a point at either end and zeros past the sixth place, as in "+5", "1e2", ".5" and "87.2500000". It refuses anything else, including a comma or a space, so "87,5" is never read as 87 or 875.
- If several refusals apply, the ceiling's comes first, then the denominators', then the weights' sum.
