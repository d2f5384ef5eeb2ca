# Notes

## Open questions about the spec
- **Which percentile?** The spec names no definition. The interval's ends are the k-th smallest and k-th largest estimates, where k is (replicates + 1) × (1 − level) / 2, rounded down. Software that interpolates gives slightly different ends.
- **Which two-sided p-value?** It's twice the smaller tail, and at most 1, since that suits a statistic that isn't centered on zero too.
- **What's a tie?** Rounding can split statistics that are equal on paper, which would make a p-value too small. So statistics that are very close count as tied. That's a guess from the statistics alone, and it can be far out in both directions. Should it stay?
  - Totals of millisecond timestamps give p = 1 where 0.0241 is right. A default tolerance of 0 would mend that, but would lose real ties in data such as 98.3.
  - A covariance with a constant column gives p = 0.0002 where 1 is right. Only a margin that the caller gives in the statistic's own units would mend that.

Changing any of those answers would change results that have already been handed in or published.

- **May a statistic read the clock or draw random numbers?** It may, since the spec suggests `readonly fn`. Its result then has a seed path that doesn't reproduce it. `pure fn` would refuse such a statistic, but also one that prints or logs.

## Rules that must always hold
1. The same seed and the same child names always give the same draws, in every release.
2. Adding a student, a table or a replicate never shifts the draws of another.
3. The seed path that comes with a result reproduces it, and different paths never have the same text.
4. A bootstrap only picks rows of my dataset, and favors none of them.
5. A shuffle has exactly my values, each as many times as I gave it.
6. A p-value is never below 1 / (permutations + 1), or above 1.
7. Nothing is seeded from system entropy without the one marked call, and a course can ban that call.

## Other rules
- A seed is a whole number from 0 to 2^64 − 1.
- Any text is a child's name, even an empty one. Names are compared byte for byte, so "Ann" and "ann" are different children.
- A seed path is only read exactly as it's printed. Stray whitespace, a leading zero or an unescaped letter such as ë is refused.
- A bootstrap or a shuffle of an empty dataset is empty, and isn't a failure.
- An infinite statistic is ranked like any other, so an interval's end can be infinite. It only ties with an equal one, whatever the tolerance.
- The first replicate whose statistic is NaN stops the analysis, and the failure gives its number.
