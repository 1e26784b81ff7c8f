# Notes

## Open questions
SPEC.md leaves these open. Each has the answer that the package gives today.
- **Does 69.996 pass a mark of 70, when ratings are rounded to two places?** No. Only the final rating is rounded, so the exact one is compared with the mark. That candidate fails and gets no points, though their final rating reads 70.00, like that of someone who just passed. Rounding to whole numbers widens this: half up, 69.5 fails and reads 70.
- **Should a raw score have an upper limit?** It has none, so extra credit works, but a typing slip isn't noticed. With 650 typed for 65.0 in a part worth a tenth, and 60 in the rest, a failing 60.50 becomes a passing 100.00. The alternative is to refuse a score above the ceiling, or above a maximum that's given for its part.
- **Should a passing mark be refused if no final rating could equal it?** It isn't, so a candidate can pass with a final rating below the mark. With a mark of 69.5 and rounding down to whole numbers, 69.5 passes, 69.4 fails, and both read 69. A mark above the ceiling does the same. The alternative is to refuse such a mark, as a ceiling that needs rounding is refused.
- **Must the weights add up to 1?** Yes, exactly. Anything else is refused, since it usually means a missing part, or 33/100 written for 1/3. So the raw scores have to be on the same scale as the passing mark.
- **What are "the points applied" when the ceiling cuts in?** Only those that fit under it. A rating of 98 with 5 points and a ceiling of 100 has 2 applied.
- **Can a raw score be negative?** No, and nor can a weight or preference points.
- **Should weights be reduced before their denominators are judged too large?** They aren't, so two halves written as 4294967311/8589934622 and 4294967357/8589934714 are refused. Reducing them first would rate that exam. Percentages never come near the limit.

## Rules that must always hold
1. My unaugmented rating is exactly the sum of my scores times their weights, with nothing rounded.
2. I pass exactly when that rating meets the passing mark, and I get preference points only if I pass.
3. My final rating is rounded once, by the stated rule.
4. Nobody's final rating is above the ceiling.
5. The order in which the parts are listed changes nothing.
6. Preference points never lower my rating.
7. A better score never costs me a pass, or lowers my rating.
8. Writing a weight another way, as 30/100 for 3/10, never gives me a different rating.
9. My scores are read exactly or refused, and printing my rating never rounds it again.

## Other rules
- An unaugmented rating above the ceiling is reported as it is. The final rating is the ceiling, and no points are applied.
- A candidate who fails still gets a final rating, rounded and held to the ceiling like any other.
- A part may have a weight of 0.
- `read_points` takes a sign, an exponent of up to three digits, a point at either end and zeros past the sixth place, as in "+5", "1e2", ".5" and "87.2500000". It refuses anything else, including a comma or a space, so "87,5" is never read as 87 or 875.
- If several refusals apply, the ceiling's comes first, then the denominators', then the weights' sum.
