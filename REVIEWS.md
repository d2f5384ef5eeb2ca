# Reviews

## 2027-01-07, at 85afa13

No wrong answer, lost data or panic was found. There's one bug, and it's only about speed.

### Bug: a large paired test takes minutes where seconds would do

- **Input.** `paired_test` of 20,000 pairs, with `first[i] = i % 97` and `second[i] = first[i] + i % 3 − 1` as F64s. The statistic is the first mean less the second, the options are the defaults, and the program is built by `stet build`.
- **Right answer.** The same result in well under a minute. A plain loop in Stet that follows README.md's recipe, with one SHA-256 for each pair in each shuffle, gave an identical `distribution` in the times below.
- **What it did.** It took five or six times as long as that loop, and longer with longer names. `two_sample_test` takes 2 s on the same lists.

| Path | `paired_test` | The plain loop |
|-|-|-|
| `2027/sleep` | 101 s | 21 s |
| `2027/Statistics%20101/Zo%C3%AB%20M%C3%BCller/homework%203/blood%20pressure` | 219 s | 34 s |

`complete_pairs_test` took 109 s on the first path. The time is in proportion to the number of pairs, so 1,000 take 5 s. Many small groups cost about as much: `grouped_interval` of 2,000 groups of two rows took 13 s.

### For the owner to decide

These all follow README.md, so they aren't bugs, but each could hurt a user. The path is `2027` unless another is given.

1. **The rule for ties misleads in a third case, and README.md names only two.** If the statistic is zero on paper for most shuffles and the values are in the hundreds of millions, ties are lost and the p-value is too small. Take (680000000.1, x, x, x) against (x, x, x, 680000000.1), where x is 983000000.3. `two_sample_test` of the difference of means, for `:greater`, gives p = 0.3179. The same data in millions or in whole tenths gives 0.7895, and so does a tolerance of 1e-3. Should README.md warn of it?
2. **The two cases that it names are real,** though the owner has settled the rule. A total of timestamps gave p = 1 where comparing exactly gives 0.0241, and a covariance with a constant column gave 0.0002 where 1 is right.
3. **Pruning incomplete pairs by hand changes the p-value.** README.md's example on `2027/clinic` gives 0.1338 with its gaps and 0.1264 without, so a grader needs the lists with their gaps. This is NOTES.md's open question.
4. **An interval can have no width, with no warning.** `two_sample_interval` of (24) and (22) gives 2 to 2. So does bootstrapping (24, 31, 28, 35, 27) and (22, 29, 26, 33, 25) by hand on one stream, where `two_sample_interval` gives −2.6 to 6.6.
5. **A statistic that reads the clock doesn't repeat from its path.** The owner has settled that it may read it.

### What was tried

- All eight analyses, from a program that adds the package, against a model in Python written from README.md. All 3,000 cases agreed. They had many ties, gaps anywhere, groups of one row, counts at the edge of a level, the least and greatest seeds, and names such as an empty one, `a/b`, `%41`, `bootstrap-0` and ones with a NUL or a line break. Each stream was read back from its printed path.
- Damaged paths, levels of 0.000001 and 0.999999, an infinite statistic, the largest bound and replicate number, and five million resamples.
- Incomplete pairs of records, Strs and Bools, in a caller that was released with `must only panic explicitly`.
- Getting entropy under README.md's ban and its `main`: by a named import, a passed function, a constant, a field's default, a race and a Set's order. Each was refused or gave the same output twice.
- Two slips in a copy, to see what the claims permit: a shuffle that always swaps a pair, and a bootstrap whose replicates are all alike. All 149 claims were still proved, so only tests cover how the draws are made.

## 2027-01-07, second review, at 2a52638

No new bug was found. The code hasn't changed since the review above, so its bug and its five gaps still stand.

### For the owner to decide

These follow README.md too, but each could hurt a user. The path is `2027` and the options are the defaults, unless others are given.

1. **Groups with equal means can be reported as differing.** README.md's table suggests `permutation_test` "for whether the groups differ". The usual statistics for that, F or the sum of squares between groups, are only evidence when they're large, but the default is two-sided. For (21, 34, 27, 30, 18), (25, 33, 19, 29, 24) and (36, 20, 26, 17, 31), whose means are all 26, either statistic gives p = 0.0028, where `:greater` gives 1. By README.md's formula, a real difference gets twice its p-value. Should the table say to pass `:greater`?
2. **A path that's copied with its sentence's full stop is read as another path.** README.md's first example gives p = 0.0522 on `2027/ann/effect` and 0.0446 on `2027/ann/effect.`, so a grader would think the student wrong. A trailing slash or a missing last letter is accepted too, since each makes a valid path, while a comma or a bracket is refused. Should README.md warn of it?
3. **With a small dataset, the seed decides whether a student gets an interval at all.** A resample that repeats one row has a correlation of NaN, which stops the analysis. Take `bootstrap_interval` of the correlation of (24, 3), (31, 5), (28, 4), (35, 8), (27, 6), (22, 1), (30, 7) and (26, 2), on `2027/student0` to `2027/student99`. The first five rows were refused for all 100 students, six rows for 73, seven for 8 and all eight for none. An instructor who tries the exercise on one path may not see it.
4. **A plain difference of means loses ties when the values only differ in their eighth digit.** For the latitudes 51.5 + (4, 4, 4, 5, 4, 5) millionths against 51.5 + (4, 1, 3, 3, 4, 4) millionths, `two_sample_test` gives p = 0.046. Whole millionths give 0.0718, and so does a tolerance of 1e-6. Amounts just over 100,000.00 that differ by cents lose ties too. README.md does advise a larger tolerance for a statistic that loses more than six digits, but this isn't among its two cases of a wrong p-value. It could share a warning with the first gap in the review above.

### What was tried

- **Known answers.** Seven tests on decimal data, against the same shuffles of whole numbers compared exactly: differences of means and of medians, pooled t, paired means, paired t, correlation and F. There were 500 datasets with many ties at each of nine offsets and scales. Every p-value was equal, from units of 1e-12 to 1e7 and for values of up to seven significant digits. The two scales with eight digits are gap 4.
- **Row types.** All eight analyses and the four resamples, on 20 types of row, among them borrowed records, slices, optionals, Maps, Boxes, Frozen values, Streams and an empty record. Every type whose rows can be told apart drew the same ones.
- **Ways of building.** That program printed the same under `stet run`, `stet build` and JavaScript. README.md's three examples printed what they say as releases and as JavaScript. `stet prove deps` passes in a project that adds the package.
- **The ban,** under `stet run`, `stet eval`, JavaScript and a library for C or JavaScript, and without the grant. With README.md's `main` as well, entropy was sought through a provider, a trait, `Shown`, a parameter's default, an import's alias, an embedded device and a Map's order. Each was refused or gave the same output twice. A `test` block may call `from_entropy` under the ban, but got the same seed twice.
- **Other callers' needs.** A bootstrap inside a statistic, a stream that had been drawn from, a path and a level saved as JSON, and bad levels, counts and tolerances from outside.
- **Times.** Two million tied statistics, a path 1,000 names deep, 10,000 rows of text and a million entries that were nearly all missing each took under 2 s. Rows are copied for every resample, so an interval of 1,000 rows of 1,000 numbers took 8 s, against 0.05 s for resampling their positions.
