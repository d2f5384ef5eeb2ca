# resample

Bootstrap and permutation resampling from seeded, splittable random streams. Every result comes with a seed path, such as `2027/ann/height`, from which a grader or a reviewer gets exactly the same answer.

Add it to your project with `stet add PATH/TO/THIS/FOLDER stats/resample`. It needs no grants.

```stet
import stats/resample { SeedPath, Stream }

fn mean(values: [F64]) -> F64 { values.sum() / F64(values.size) }

fn main() {
  treated = [24.0, 31.0, 28.0, 35.0, 27.0]
  control = [22.0, 25.0, 19.0, 28.0, 21.0, 26.0]
  ann = Stream.new(2027).child("ann")

  interval = resample.bootstrap_interval(ann.child("height"), treated, mean)
  Console.print("{interval.low} to {interval.high} ({interval.path})")  // 26 to 32.6 (2027/ann/height)

  effect = resample.two_sample_test(ann.child("effect"), treated, control, (a, b) => mean(a) - mean(b))
  Console.print("p = {effect.p_value} ({effect.path})")  // p = 0.0522 (2027/ann/effect)

  // The grader repeats the call, with the same data and options, from the path.
  if SeedPath.read("2027/ann/height") is some(path) {
    again = resample.bootstrap_interval(Stream.at(path), treated, mean)
    Console.print("{again == interval}")  // true
  }
}
```

demo/main.stet is a program like this one.

## Calls

| Call | What it returns |
|-|-|
| `Stream.new(seed)`, `Stream.at(path)` | A stream, from its first draw |
| `stream.child(name)` | A stream that depends only on the parent's path and the name |
| `stream.next()`, `stream.below(n)` | 64 random bits, or a number from 0 to n − 1 |
| `bootstrap(stream, dataset, replicate)` | One resample with replacement. Replicates are numbered from 0 |
| `bootstrap_indices(stream, size, replicate)` | The rows that it picks |
| `shuffle(stream, dataset, replicate)` | One permutation |
| `bootstrap_interval(stream, dataset, statistic)` | A percentile interval. The options are `level: 0.95` and `replicates: 9999` |
| `permutation_test(stream, dataset, statistic)` | A p-value for whether the rows' order matters. For a correlation, shuffle one column and let the statistic read the other |
| `two_sample_test(stream, first, second, statistic)` | A p-value for whether two groups differ |
| `from_entropy()` | A stream that the system seeds (see below) |

- **Give each analysis a child of its own.** Resampling doesn't advance a stream, so two analyses of one stream use the same draws.
- Rows can be of any type that can be copied. A statistic returns an F64, and can read its resample but not change it. If it fails, so does the call.
- Intervals and tests also return the `observed` statistic, and the `distribution` of every replicate's, for a histogram.
- An interval runs from the k-th smallest statistic to the k-th largest, where k is (replicates + 1) × (1 − level) / 2, rounded down. A level has up to six decimal places.
- The tests' options are `alternative: :two_sided` (or `:greater` or `:less`), `permutations: 9999` and `tie_tolerance: 1e-9`. A one-sided p-value is (1 + the shuffles that are at least as extreme) / (permutations + 1). A two-sided one is twice the smaller of those, and at most 1.
- So that rounding can't break a tie, a shuffle's statistic ties with the observed one if they differ by at most `tie_tolerance` times a scale. That's the greatest of the observed one's size, the shuffled ones' median size, and their largest size capped at 1. Only finite statistics have a size, and the median of an even number is the greater of the middle two. Pass 0.0 to compare exactly, or a larger tolerance if your statistic loses more than six digits to rounding.
- Intervals and tests fail with a `Problem` if the dataset or a group is empty, if a statistic is NaN, or if there are too few replicates for the level.

## Entropy, and banning it

`resample.from_entropy()` takes a seed from the system, and its results have seed paths like any others. It only builds if the package's entry in your package.stet has the grant `may use Random.bytes`. A course bans it, grant or no grant, by building submissions with these three lines in the `limits` block of its own package.stet:

```
limits
  nobody may use stats/resample.from_entropy
  only deps/stats.resample may use Random
  nobody may use keys
```

- **A program can only have one `limits` block.** If package.stet has none, add the block as it's shown. If it has one already, as a new tool has `limits src/main.stet`, put the three lines inside that one.
- **A block with a path only bans the call in the programs at that path.** So that a second program can't make it, change `limits src/main.stet` to plain `limits`, or put the lines in each program's block.

The last two lines keep a submission from drawing entropy itself, as random numbers or a random key. The package can't stop one from reading the clock or other input, so limit those too if you need to, as with `nobody may use Clock`.

## How draws are made

This is enough to repeat a result in another language.

- A path is written as the seed in decimal, and then a slash before each name. In a name, each UTF-8 byte but `A-Z a-z 0-9 - . _ ~` becomes `%XX`, in upper case.
- A stream is xoshiro256\*\*, whose state is the SHA-256 of its path, read as four little-endian words.
- `below(n)` is the high 64 bits of `next() × n`. It draws again while the low 64 bits are less than 2^64 mod n.
- Bootstrap replicate r calls `below(size)` for each row, on the child `bootstrap-r`.
- Shuffle r swaps row i with row `below(i + 1)`, for i from size − 1 down to 1, on the child `permutation-r`. Two groups are joined in order, shuffled and cut at the first one's size.

## What's proved

- A child stream depends only on its parent's path and its own name, so drawing from one stream never shifts its children or its siblings.
- Every result carries its stream's path. A bootstrap's indices and a shuffle come out the same when they're repeated from that path.
- Every bootstrap index is at least 0 and less than the dataset's size, and a bootstrap has that many rows, all from the dataset.
- A bounded draw favors no index: each one comes from exactly as many of the 2^64 raw values, and the rest are rejected.
- A shuffle has exactly its input's values, with the same counts.
- Any p-value that's returned is at least 1 / (permutations + 1), and at most 1.
- Any interval that's returned has its ends in order. At most (1 − level) / 2 of its `distribution` lies beyond each end, and at least k of the values lie at or beyond each.

These are proved for rows of Int and F64, and those about resamples for Text too. The compiler checks that no call but `from_entropy` uses a port, unless your statistic does.

## What's only tested

- That draws, resamples, an interval and p-values equal fixed values from a separate implementation in Python. This is what keeps them the same from one release to the next.
- That a path reads back from its text, that similar paths give different draws, and that an interval's or a test's path reproduces it.
- That each value in a `distribution` is the statistic of its replicate, and that more replicates don't shift it.
- That resamples are evenly spread, that intervals cover and tests reject about as often as they should, and how a p-value counts extreme shuffles and ties.
- That a `Problem` is reported when it should be, and that the ban stops a build.

That rejection ever ends isn't proved, though more than half of all raw values are accepted. The ranges of a level, a count, a bound and a tolerance are checked at run time where the compiler can't see them, so convert a number from outside first, as with `resample.Count.of(n)`.
