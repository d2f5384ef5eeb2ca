# resample

This package gives bootstrap confidence intervals and permutation p-values that anyone can repeat. It's for statistics courses, where a grader has to get what the student got, and for published research. Every result comes with a seed path, such as `2027/ann/height`. The same call on that path gives exactly the same answer.

If you doubt a result, see [If a p-value looks wrong](#if-a-p-value-looks-wrong) or [If an interval looks wrong](#if-an-interval-looks-wrong). The last sections say [what's proved](#whats-proved) and [what's only tested](#whats-only-tested).

## Get an interval and a p-value, and repeat them

In your Stet project, add the package with `stet add PATH/TO/THIS/FOLDER stats/resample`. It needs no grants. Save this program as src/main.stet, and run it with `stet run src/main.stet`. The comments show what it prints.

```stet
import stats/resample { SeedPath, Stream }

fn mean(values: [F64]) -> F64 { values.sum() / F64(values.size) }

fn mean_difference(first: [F64], second: [F64]) -> F64 { mean(first) - mean(second) }

fn main() {
  // The heights of seedlings, with fertilizer and without.
  treated = [24.0, 31.0, 28.0, 35.0, 27.0]
  control = [22.0, 25.0, 19.0, 28.0, 21.0, 26.0]

  // The course's seed is 2027. Ann has a stream of her own, with a child for each analysis.
  ann = Stream.new(2027).child("ann")

  height = resample.bootstrap_interval(ann.child("height"), treated, mean)
  Console.print("{height.low} to {height.high} ({height.path})")  // 26 to 32.6 (2027/ann/height)

  effect = resample.two_sample_test(ann.child("effect"), treated, control, mean_difference)
  Console.print("p = {effect.p_value} ({effect.path})")  // p = 0.0522 (2027/ann/effect)

  // Her grader repeats each call from its printed path, with the same data and options.
  if SeedPath.read("2027/ann/height") is some(path) {
    again = resample.bootstrap_interval(Stream.at(path), treated, mean)
    Console.print("{again == height}")  // true
  }

  if SeedPath.read("2027/ann/effect") is some(path) {
    again = resample.two_sample_test(Stream.at(path), treated, control, mean_difference)
    Console.print("{again == effect}")  // true
  }
}
```

Each call takes a stream, the data and a statistic, which is your own function from rows to a number. By default you get a 95% interval or a two-sided p-value, from 9,999 resamples. demo/main.stet is a program like this one.

## Which call suits my study?

| Design | Interval | Test |
|-|-|-|
| One sample | `bootstrap_interval` | `permutation_test`, for a trend or a correlation |
| Two unrelated groups, such as treated and control | `two_sample_interval` | `two_sample_test` |
| Pairs, such as one person measured twice | `bootstrap_interval`, with each pair as one row | `paired_test` |
| Pairs with some measurements missing | `bootstrap_interval`, with each complete pair as one row | `complete_pairs_test` |
| Groups that were sampled separately, such as sites | `grouped_interval` | `permutation_test` of all the rows, for whether the groups differ. [Pass `:greater`](#a-statistic-thats-only-evidence-when-its-large) with F, a sum of squares or chi-square |
| An experiment that was randomized within blocks | `grouped_interval`, with a group for each treatment in each block | `within_groups_test`, with a group for each block |

```stet
import stats/resample { Stream }

fn mean(values: [F64]) -> F64 { values.sum() / F64(values.size) }

fn mean_difference(first: [F64], second: [F64]) -> F64 { mean(first) - mean(second) }

fn main() {
  // Two unrelated groups of seedlings.
  treated = [24.0, 31.0, 28.0, 35.0, 27.0]
  control = [22.0, 25.0, 19.0, 28.0, 21.0, 26.0]
  stream = Stream.new(2027).child("ann").child("gap")
  gap = resample.two_sample_interval(stream, treated, control, mean_difference)
  Console.print("{gap.low.to_fixed(2)} to {gap.high.to_fixed(2)} ({gap.path})")  // 1.53 to 9.63 (2027/ann/gap)

  // The extra hours that the same ten people slept on each of two drugs.
  one = [1.9, 0.8, 1.1, 0.1, -0.1, 4.4, 5.5, 1.6, 4.6, 3.4]
  other = [0.7, -1.6, -0.2, -1.2, -0.1, 3.4, 3.7, 0.8, 0.0, 2.0]
  sleep = resample.paired_test(Stream.new(2027).child("sleep"), one, other, mean_difference)
  Console.print("p = {sleep.p_value} ({sleep.path})")  // p = 0.0048 (2027/sleep)

  // For an interval, each pair is one row.
  pairs = List.filled_by(one.size, i => (one[i], other[i]))
  gain = resample.bootstrap_interval(Stream.new(2027).child("gain"), pairs, rows => mean(rows.map(((a, b)) => a - b)))
  Console.print("{gain.low.to_fixed(2)} to {gain.high.to_fixed(2)} ({gain.path})")  // 0.95 to 2.39 (2027/gain)
}
```

### Missing measurements

Write `none` for a missing measurement, so that both lists keep a place for everyone. `complete_pairs_test` leaves out each pair that lacks either measurement, tests the rest and says which it left out.

```stet
import stats/resample { Stream }

fn mean(values: [F64]) -> F64 { values.sum() / F64(values.size) }

fn main() {
  // The blood pressure of eight patients, two of whom missed a visit.
  before: List<F64?> = [142.0, 138.0, none, 150.0, 129.0, 161.0, 135.0, 147.0]
  after: List<F64?> = [136.0, 139.0, 144.0, 141.0, 130.0, 149.0, none, 140.0]
  stream = Stream.new(2027).child("clinic")
  drop = resample.complete_pairs_test(stream, before, after, (a, b) => mean(a) - mean(b))
  Console.print("p = {drop.p_value} ({drop.path})")  // p = 0.1338 (2027/clinic)
  Console.print("{drop.pairs_used} pairs used, {drop.left_out} left out")  // 6 pairs used, [2, 6] left out
}
```

- **Leaving pairs out can bias a study** when the reason that they're missing is related to the outcome, as when the patients who got worse stop coming. The test can't detect that, so report how many were left out, and why.
- The statistic gets two plain lists of the complete pairs, in your order. `left_out` has the other pairs' positions, counting from 0, in rising order.
- A NaN is a value like any other, and isn't taken as missing.
- **Keep the gaps to repeat a result.** Each pair keeps its position, so leaving one out or filling it in later never shifts the draws of another. Pruning the lists by hand renumbers the pairs after a gap, so `paired_test` then gives the same `observed`, but its p-value can differ by chance.

## If a result doesn't repeat

- **Graders: copy a path exactly.** A trailing full stop or slash, or a lost letter, makes another valid path, which names another stream. So you get another answer, and no error. The first example's test gives p = 0.0522 on `2027/ann/effect`, but 0.0446 on `2027/ann/effect.` with its sentence's full stop. If an answer doesn't match, check the path first.
- **Keep pairs in the same order,** with their [gaps](#missing-measurements), since each pair's draws depend on its position.
- **A statistic may log or read the clock.** If its answer depends on the clock or on random numbers, the seed path won't reproduce the result.

## If a p-value looks wrong

A p-value can mislead without any error or warning. Start from what you see.

| What you see | What to check |
|-|-|
| It differs from someone else's | [The path, the order of the pairs and the statistic](#if-a-result-doesnt-repeat) |
| Groups with equal means seem to differ, or it's twice what you expect | [Whether the statistic needs `:greater`](#a-statistic-thats-only-evidence-when-its-large) |
| A clear effect is missed | [Whether the test suits the design](#a-test-that-doesnt-suit-the-design), and then [false ties](#ties-and-rounding) |
| It's too small, or it changes with the units | [Rounding](#ties-and-rounding) |
| Many pairs were left out | [Why they're missing](#missing-measurements) |

### A statistic that's only evidence when it's large

**F, a sum of squares, chi-square and any such statistic need `:greater`.** The default is two-sided, which counts an unusually small statistic as evidence too. So it can report that groups with equal means differ, and it gives groups that do differ twice the right p-value.

```stet
import stats/resample { Stream }

fn mean(values: [F64]) -> F64 { values.sum() / F64(values.size) }

// The sum of squares between groups, where each five rows are a group.
fn between_groups(rows: [F64]) -> F64 {
  overall = mean(rows)
  rows.chunks(5).map(group => 5.0 * (mean(group) - overall).powi(2)).sum()
}

fn main() {
  // Three sites, whose means are all 26.
  north = [21.0, 34.0, 27.0, 30.0, 18.0]
  south = [25.0, 33.0, 19.0, 29.0, 24.0]
  west = [36.0, 20.0, 26.0, 17.0, 31.0]
  rows = north[..] + south[..] + west[..]

  right = resample.permutation_test(Stream.new(2027), rows, between_groups, alternative: :greater)
  Console.print("p = {right.p_value} ({right.path})")  // p = 1 (2027)

  // Don't do this. The two-sided default takes the means' being so alike for a difference.
  wrong = resample.permutation_test(Stream.new(2027), rows, between_groups)
  Console.print("p = {wrong.p_value} ({wrong.path})")  // p = 0.0028 (2027)
}
```

### A test that doesn't suit the design

- **Keep pairs together.** `two_sample_test` gives p = 0.0838 for the sleep data above, since the differences between people hide the effect. `paired_test` gives 0.0048.
- **In a test within groups, a row's position stands for its treatment.** For instance, list each block's treated rows first, and have the statistic total those. One that ignores the order, such as a difference between the groups' means, is the same for every shuffle.

### Ties and rounding

So that ordinary rounding doesn't break a tie, statistics that are very close count as equal, by [this rule](#how-answers-are-worked-out). It measures closeness against a scale, which is roughly the statistic's usual size. Pass `tie_tolerance: 0.0` to compare exactly, or a larger tolerance if your statistic loses more than six digits to rounding. The rule can give a wrong p-value in three cases.

- **False ties make it too large.** Statistics that differ by less than a billionth of the scale all tie. That happens to a total of timestamps, or to a likelihood that spans many powers of ten. Subtract the offset, take the logarithm, or pass 0.0.
- **Rounding error can look highly significant.** A statistic that's zero on paper for every shuffle, such as a covariance with a constant column, is ranked by its rounding error. A larger tolerance doesn't help, so have the statistic round its own answer.
- **Lost ties make it too small.** If your values are over about a million times the scale, rounding can split ties, even in a plain difference of means. To recognize it, look for values in `distribution` that equal `observed` on paper but not in their later digits. Work in whole units, such as cents or millionths of a degree, which add up exactly. Or pass a larger tolerance, though not one so large that it ties statistics that really differ. Two kinds of data with decimals are at risk:
  - Values that share their first six digits or more, such as latitudes of 51.500004 and 51.500005. One such test gives p = 0.046, where whole millionths or a tolerance of 1e-6 give the right 0.0718.
  - Values in the millions or above, such as 983,000,000.3, with so many repeats that most shuffles' statistic is zero on paper, which leaves a scale of 1. One such test gives p = 0.3179, where whole tenths or a tolerance of 1e-3 give the right 0.7895.

## If an interval looks wrong

### It's too narrow or too wide

- **Very small groups make a grouped interval too narrow,** and a two-sample interval too. A group is only resampled from its own rows, so the variance of its mean comes out (size − 1) / size of the usual estimate, and a group of one row adds none. Having many such groups doesn't help.
- **If you bootstrap two groups yourself, give each a child of the stream,** as the grouped calls do. Otherwise their rows are picked in step, and the interval can be far too narrow.
- **Keep pairs together.** An interval for paired data comes from `bootstrap_interval` with each pair as one row, and not from `two_sample_interval` or a group for each pair.

### Replicates whose statistic is NaN

A statistic can be undefined for a few resamples, as a correlation is for one that repeats a single row. Every kind of interval leaves those replicates out, and says which they were. For one correlation of six rows, `left_out` is `[5272, 7616, 8076]`, and `distribution` has the other 9,996 statistics.

- A replicate whose statistic is NaN isn't drawn again. `left_out` has their numbers, counting from 0, in rising order, and `distribution` has the other replicates' statistics, in order. The ends are ranked among those that were kept.
- **At most 1 in 100 can be left out.** If more are NaN, or if leaving them out leaves too few for the level, the call fails with the first NaN replicate's number. Near that limit, the path can still decide whether a call is refused, so use more rows or another statistic.
- **Report how many were left out,** which is `left_out.size`, since the interval only describes the resamples for which the statistic is defined.
- Only a replicate's NaN is left out. An infinite statistic is ranked, a NaN for the dataset itself is refused, and a statistic's own failure fails the call. Tests refuse any NaN.

## Reference

### Streams

| Call | What it returns |
|-|-|
| `Stream.new(seed)`, `Stream.at(path)` | A stream, from its first draw |
| `stream.child(name)` | A stream that depends only on the parent's path and the name |
| `stream.next()`, `stream.below(n)` | 64 random bits, or a number from 0 to n − 1 |
| `SeedPath.read(text)` | The path that prints as exactly this text, or none |
| `from_entropy()` | A stream that [the system seeds](#entropy-and-banning-it) |

**Give each analysis a child of its own.** Resampling doesn't advance a stream, so two analyses of one stream use the same draws.

### Single resamples

Replicates are numbered from 0. Each call returns its `values`, with the `path` and the `replicate` that repeat them.

| Call | What it returns |
|-|-|
| `bootstrap(stream, dataset, replicate)` | One resample with replacement |
| `bootstrap_indices(stream, size, replicate)` | The rows that it picks |
| `shuffle(stream, dataset, replicate)` | One permutation |
| `grouped_bootstrap(stream, groups, replicate)` | One resample of each group, with replacement, from its own rows |
| `grouped_shuffle(stream, groups, replicate)` | One permutation within each group |

### Intervals

| Call | What it returns |
|-|-|
| `bootstrap_interval(stream, dataset, statistic)` | A percentile interval for a statistic of one sample |
| `two_sample_interval(stream, first, second, statistic)` | A percentile interval for a statistic that compares two groups |
| `grouped_interval(stream, groups, statistic)` | A percentile interval for a statistic that reads all the groups |

Each has the options `level: 0.95` and `replicates: 9999`. A level has up to six decimal places. Besides `low` and `high`, the result has the `observed` statistic, the replicates that were `left_out`, and the `distribution` of the other replicates' statistics, for a histogram.

### Tests

| Call | What it returns |
|-|-|
| `permutation_test(stream, dataset, statistic)` | A p-value for whether the rows' order matters. For a correlation, shuffle one column and let the statistic read the other |
| `two_sample_test(stream, first, second, statistic)` | A p-value for whether two groups differ |
| `within_groups_test(stream, groups, statistic)` | A p-value for whether the rows' order within their groups matters |
| `paired_test(stream, first, second, statistic)` | A p-value for whether `first[i]` and `second[i]` differ |
| `complete_pairs_test(stream, first, second, statistic)` | The same for lists with missing entries, with `pairs_used` and the positions `left_out` |

Each has the options `alternative: :two_sided` (or `:greater` or `:less`), `permutations: 9999` and `tie_tolerance: 1e-9`. Besides `p_value`, the result has the `observed` statistic, and the `distribution` of every shuffle's.

### What you pass

- Rows can be of any type that can be copied. A statistic returns an F64, and can read its resample but not change it. If it fails, so does the call.
- `groups` is a list of `Group { name, rows }`, of any sizes. Any text is a name. Results and statistics get the groups in your order, with their names. A group's draws don't depend on the other groups.
- The ranges of a level, a count, a bound and a tolerance are checked at run time where the compiler can't see them, so convert a number from outside first, as with `resample.Count.of(n)`.

### How answers are worked out

- An interval runs from the k-th smallest statistic to the k-th largest, where k is (the replicates that were kept + 1) × (1 − level) / 2, rounded down. Nothing is interpolated.
- A one-sided p-value is (1 + the shuffles that are at least as extreme) / (permutations + 1). A two-sided one is twice the smaller of those, and at most 1.
- A shuffle's statistic ties with the observed one if they differ by at most `tie_tolerance` times a scale. That's the greatest of the observed one's size, the shuffled ones' median size, and their largest size capped at 1. Only finite statistics have a size, and the median of an even number is the greater of the middle two.

### Failures

A call that's refused fails with a `Problem`.

| Problem | When an interval or a test has it |
|-|-|
| `:empty_dataset` | The dataset or a list of `two_sample_test` is empty, or there are no groups, no pairs or no complete pairs |
| `:empty_group(name)` | A group is empty. `two_sample_interval`'s are named `first` and `second` |
| `:repeated_group_name(name)` | Two groups have the same name, so they'd be drawn in step |
| `:unequal_sizes(first, second)` | Paired lists differ in size, with missing entries counted |
| `:too_few_replicates(needed)` | There are too few replicates for the level |
| `:nan_for_dataset` | The statistic of the dataset itself is NaN |
| `:nan_for_replicate(number)` | A shuffle's statistic is NaN, or an interval has more NaNs than it can leave out |

A single resample only fails for a repeated name. One of an empty dataset, of an empty group or of no groups is empty.

## Entropy, and banning it

`resample.from_entropy()` takes a seed from the system, and its results have seed paths like any others. It only builds if the package's entry in your package.stet has the grant `may use Random.bytes`. A course bans it, grant or no grant, by building submissions with these three lines in the `limits` block of its own package.stet:

```
limits
  nobody may use stats/resample.from_entropy
  only deps/stats.resample may use Random
  nobody may use keys
```

- **A program can only have one `limits` block.** If package.stet has none, add the block as it's shown. If it has one already, as a new tool has `limits src/main.stet`, put the three lines inside that one.
- **A block with a path only bans the call in the programs at that path.** So that a second program can't make it, change `limits src/main.stet` to plain `limits`, or put the lines in each program's block.

The last two lines keep a submission from drawing entropy itself, as random numbers or a random key. It could still seed itself from a clock, its process id or a file, and the system offers entropy as a file too. To rule out all input, have each submission be a src/submission.stet with a `pub fn run`, and build it with the course's own src/main.stet:

```stet
import ./submission

fn main() uses Console, Log.line { submission.run() }
```

A submission then only builds if printing is all that it does outside itself. Give it its dataset as an argument of `run`.

## How draws are made

This is enough to repeat a result in another language.

- A path is written as the seed in decimal, and then a slash before each name. In a name, each UTF-8 byte but `A-Z a-z 0-9 - . _ ~` becomes `%XX`, in upper case.
- A stream is xoshiro256\*\*, whose state is the SHA-256 of its path, read as four little-endian words.
- `below(n)` is the high 64 bits of `next() × n`. It draws again while the low 64 bits are less than 2^64 mod n.
- Bootstrap replicate r calls `below(size)` for each row, on the child `bootstrap-r`.
- Shuffle r swaps row i with row `below(i + 1)`, for i from size − 1 down to 1, on the child `permutation-r`. For a two-sample test, the two groups are joined in order, shuffled and cut at the first one's size.
- In grouped bootstrap or grouped shuffle r, each group gets bootstrap or shuffle r of its rows, on the child of its name. So on `2027`, bootstrap 0 of `south side` draws from `2027/south%20side/bootstrap-0`.
- A two-sample interval is the grouped interval of two groups named `first` and `second`.
- A paired test is a test within groups. Pair i is a group named i in decimal, from `0`, which holds the first list's row and then the second's. After a shuffle, its leading row goes to the first list and the other to the second.
- A test of complete pairs is that test without the groups of the incomplete pairs. The others aren't renumbered, so if pair 1 of three is left out, the groups are named `0` and `2`.

## What's proved

The compiler proves these promises. proved.stet has the same headings, and under each it has the laws or says where they are.

- **Repeating a result.** A path is printed as described above, and reads back from that text and from no other. Repeating a resample, an interval or a test from its path, with the same data and options, isn't refused and gives an identical result. A repeated interval leaves out the same replicates, and compares as equal.
- **No draw shifts another.** A child stream depends only on its parent's path and its own name. More replicates never shift the earlier ones, and other groups never shift a group's draws.
- **Resamples.** A bootstrap has as many rows as the dataset, and each is picked from all of them by a draw that favors none. A shuffle has exactly its input's values, with the same counts.
- **Groups and pairs.** Each group, each list of a two-sample interval and each pair is resampled by itself, on the child of its name. So a row never leaves its group, a group keeps its size, and a pair is never split.
- **Missing measurements.** Each complete pair is used whole, and exactly the others are reported as left out. A measurement whose partner is missing never affects the result. With nothing missing, the answer is exactly `paired_test`'s.
- **Intervals and p-values.**
  - `observed` is the dataset's statistic, and `distribution` has each resample's, in order. An interval leaves out and reports just the NaNs, and at most 1 in 100.
  - The ends and the p-value are exactly what [the formulas](#how-answers-are-worked-out) give for that distribution, with the edges of a tie rounded as floats are. A p-value is from 1 / (permutations + 1) to 1. A tolerance of 0.0 compares exactly, and no other makes the p-value smaller than that does.
  - A call fails just when its statistic does, or for one of the reasons under [Failures](#failures).

The compiler also checks that no call but `from_entropy` uses a port, unless your statistic does.

### Where the proofs stop
- They don't say that a shuffle is fair, that replicates differ from one another, or that the draws follow the recipe in "How draws are made". Intervals and p-values rely on all three, which are only tested.
- They're about calls that return. It isn't proved that a bounded draw ever stops drawing again, though it accepts more than half of all raw values.
- They take a statistic to give the same answer for the same rows. One that reads the clock or draws random numbers may not repeat.
- They're for rows of F64 and a statistic that can't fail, except that "never splits a pair" is for rows of Int. Only some are also proved for Int, for Text or for a statistic that can fail, though the code that runs is the same.
- They compare calls within one release, and say nothing of how random SHA-256 and xoshiro256\*\* are.

## What's only tested

- That draws, resamples, an interval and p-values equal fixed values from a separate implementation in Python, and that resamples of up to 70,000 rows follow the recipe above. This is what keeps them the same from one release to the next.
- That the grouped resamples and analyses, and intervals that leave out NaNs, equal fixed values from the package's owner, and that the four example programs above print what they say.
- The defaults of every option, and that an interval which is saved as JSON reads back as equal.
- That a two-sample interval equals the grouped interval of its two lists. Their draws are proved to be the same.
- That a call stops as soon as a NaN means that it has to be refused.
- That a paired test is about as fast as a plain loop that follows the recipe, and that a long path doesn't slow an analysis much.
- That similar paths give different draws.
- That resamples are evenly spread, that every order of a shuffle is equally likely, and that intervals cover and tests reject about as often as they should. Of the analyses with groups, that's tried for the two-sample interval and the paired test.
- That the default tolerance keeps the ties that rounding would split, on typical data. No tolerance suits every statistic.
- Which `Problem` is reported, with the name, the sizes or the replicate that it gives, and that a statistic's own failure reaches the caller.
- That `from_entropy` records its whole seed, and that the ban's lines, as they're printed above, stop a build. That's tried in a new block, in a new tool's block and with a second program.
- That the course's own `main` refuses a submission that reads a clock, its process id, a file, its arguments or standard input.
