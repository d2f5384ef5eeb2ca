# Notes

## Open questions about the spec
None.

## Rules that must always hold
1. The same seed and the same child names always give the same draws, in every release.
2. Adding a student, a table or a replicate never shifts the draws of another.
3. The seed path that comes with a result reproduces it, with what it left out, and the repeated result compares as equal. Different paths never have the same text.
4. A bootstrap only picks rows of my dataset, and favors none of them.
5. A shuffle has exactly my values, each as many times as I gave it.
6. A p-value is never below 1 / (permutations + 1), or above 1.
7. Nothing is seeded from system entropy without the one marked call, and a course can ban that call.
8. A row never leaves its group. A grouped bootstrap keeps each group's size and picks only that group's rows, and a grouped shuffle keeps exactly each group's values, so a pair is never split.
9. Adding, removing, reordering or changing other groups never shifts the draws of a named group. So leaving out an incomplete pair, or filling it in, never shifts the draws of another pair, and the owner has settled that pairs after a gap aren't renumbered.
10. Results repeat between releases, so the owner has settled that these three stand:
    - An interval's ends are the k-th smallest and k-th largest estimates, where k is (the replicates that were kept + 1) × (1 − level) / 2, rounded down. Nothing is interpolated.
    - A two-sided p-value is twice the smaller tail, and at most 1.
    - Statistics that are very close count as tied, by README.md's rule and default tolerance, even where README.md warns that this misleads.
11. In a test of lists with missing entries, each pair is either used whole or reported as left out, and a measurement whose partner is missing never affects the result.
12. With nothing missing, that test's answer is exactly the paired test's.
13. In an interval, each replicate is either used or reported as left out, and only NaNs are left out.
14. A call that gave an answer in an earlier release gives the same numbers.

## Other rules
- A seed is a whole number from 0 to 2^64 − 1.
- Any text is a child's name or a group's, even an empty one. Names are compared byte for byte, so "Ann" and "ann" are different.
- A seed path is only read exactly as it's printed. Stray whitespace, a leading zero or an unescaped letter such as ë is refused.
- A bootstrap or a shuffle of an empty dataset, an empty group or an empty list of groups is empty, and isn't a failure.
- A statistic may log or read the clock, as the owner has settled. If its answer depends on more than its rows, the seed path only reproduces the draws.
- An infinite statistic is ranked like any other, so an interval's end can be infinite. It only ties with an equal one, whatever the tolerance.
- The first shuffle whose statistic is NaN stops a test, and the failure gives its number. An interval stops as soon as it has more NaNs than it can leave out.
- An interval that was saved as JSON without `left_out` reads back with none left out.
- Results and statistics get the groups in the caller's order, with their names. A grouped result carries the path of the stream that was given.
- Two groups with the same name are refused, even for one resample, and the failure gives the name.
- An analysis refuses having no groups or no pairs (as an empty dataset), an empty group (giving its name) and paired lists of different sizes (giving both). If several apply, any may be reported. A group may have a single row.
- A two-sample interval's groups are named `first` and `second`, and a pair is named by its position in decimal, from `0`. Pairs that are left out still count toward a position.
- A NaN is a value, and never counts as missing.
- Missing entries count toward a list's size, and having no complete pair is refused as having no pairs is.
