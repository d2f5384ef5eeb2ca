# Notes

## Open questions about the spec
None.

## Rules that must always hold
1. Results repeat in every release. The same seed and child names give the same draws, and a call that gave an answer gives the same numbers. So the owner has settled that README.md's rules stand for an interval's ends, for a two-sided p-value and for ties, with the default tolerance, even where README.md warns that ties mislead.
2. No draw depends on what else is drawn. Adding, removing, reordering or changing one student, table, replicate or named group never shifts the draws of another. Nor does leaving out a pair or filling it in, so the owner has settled that pairs after a gap aren't renumbered.
3. The seed path that comes with a result reproduces it, with what it left out, and the repeated result compares as equal. Different paths never have the same text.
4. A bootstrap only picks rows of the dataset, and favors none of them.
5. A shuffle has exactly the dataset's values, each as many times as it was given.
6. A row never leaves its group, and each group keeps its size. So a pair is never split.
7. A p-value is never below 1 / (permutations + 1), or above 1.
8. In an interval, each replicate is either used or reported as left out, and only NaNs are left out.
9. In a test of lists with missing entries, each pair is either used whole or reported as left out, and a measurement whose partner is missing never affects the result. With nothing missing, the answer is exactly the paired test's.
10. Nothing is seeded from system entropy without the one marked call, and a course can ban that call.

## Other rules
- A seed is a whole number from 0 to 2^64 − 1.
- Any text is a child's name, even an empty one. Children's and groups' names are compared byte for byte, so "Ann" and "ann" are different.
- An interval's end can be infinite. An infinite statistic only ties with an equal one, whatever the tolerance.
- The first shuffle whose statistic is NaN stops a test, and the failure gives its number. An interval stops as soon as it has more NaNs than it can leave out.
- If a call has several problems, any of them may be reported.
- An interval that was saved as JSON without `left_out` reads back with none left out.
