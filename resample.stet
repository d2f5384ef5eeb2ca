// Bootstrap and permutation resampling from seeded, splittable random streams.

pub module

must only panic explicitly

import ./draws { GroupedResampler, Resampler }
import ./generator { Generator }
import ./p_value
import ./percentile
import ./seed_path
import ./stream as streams

part grouped, proofs/grouped, proofs/intervals

pub type Alternative = p_value.Alternative
pub type Bound = generator.Bound
pub type Fraction = percentile.Fraction
pub type Level = percentile.Level
pub type SeedPath = seed_path.SeedPath
pub type Stream = streams.Stream
pub type TieTolerance = p_value.TieTolerance

// A number of resamples.
pub type Count = Size where it >= 1

// This leaves room for a statistic to lose six of its digits, as a difference of close means can.
pub const default_tie_tolerance = 1e-9

// A NaN has no rank, and to skip it can bias the answer. So a test refuses any, and an interval
// only leaves out a few, which it reports.
pub type Problem =
  | empty_dataset
  | too_few_replicates(Int)  // This holds the number that the level needs.
  | nan_for_dataset
  | nan_for_replicate(Size)
  | repeated_group_name(Text)
  | empty_group(Text)
  | unequal_sizes(Size, Size)  // This holds the sizes of two lists that should be paired.

pub Problem is Shown {
  fn text(self) -> Text uses nothing {
    match self {
      :empty_dataset => "the dataset, or one of its groups, is empty"
      :too_few_replicates(needed) => "this confidence level needs at least {needed} replicates"
      :nan_for_dataset => "the statistic of the dataset is NaN"
      :nan_for_replicate(replicate) => "the statistic of replicate {replicate} is NaN"
      :repeated_group_name(name) => "more than one group is named \"{name}\""
      :empty_group(name) => "the group \"{name}\" is empty"
      :unequal_sizes(first, second) => "lists of sizes {first} and {second} can't be paired"
    }
  }
}

// Seeds a new stream from the system. This is the package's only source of entropy.
pub restricted fn from_entropy() -> Stream uses Random.bytes {
  weakens "Each run gives different results, which can't be repeated unless their seed path is kept."

  Stream.new(Random.bytes(8).load_le64(0))
}

// To get the same values again, repeat the call with `Stream.at(path)` and this replicate.
pub data Resample<T> { values: List<T>, path: SeedPath, replicate: Size }

// Returns the rows that `bootstrap` picks from a dataset of this size.
pub fn bootstrap_indices(stream: Stream, size: Size, replicate: Size) -> Resample<Int>
    uses nothing {
  claim result.values.size == size
  claim every index in result.values { 0 <= index < size }
  claim result.path == stream.path and result.replicate == replicate

  // Each index is a draw of its own among all the rows, so none is favored.
  claim before Generator.below(_, bound) { bound == size }
  claim Generator.below.calls.size == size
  claim every i, call in Generator.below.calls { call.result == some(result.values[i]) }

  indices = draws.bootstrap_indices(stream.path, size, replicate)
  Resample { values: indices, path: stream.path, replicate }
}

// Draws as many rows as the dataset has, with replacement.
pub fn bootstrap<T: Copy>(stream: Stream, dataset: [T], replicate: Size) -> Resample<T>
    uses nothing {
  claim result.values.size == dataset.size
  claim every value in result.values {
    any row in dataset { identical(row, value) }
  }

  claim every i, index in bootstrap_indices(stream, dataset.size, replicate).values {
    identical(result.values[i], dataset[index])
  }

  claim result.path == stream.path and result.replicate == replicate

  values = Resampler.new(:bootstrap, stream.path).draw(dataset, replicate)
  Resample { values, path: stream.path, replicate }
}

// Puts the dataset's rows in a random order, by the Fisher-Yates shuffle.
pub fn shuffle<T: Copy>(stream: Stream, dataset: [T], replicate: Size) -> Resample<T> uses nothing {
  claim result.values.size == dataset.size
  claim is_permutation(result.values, dataset)
  claim result.path == stream.path and result.replicate == replicate

  values = Resampler.new(:shuffle, stream.path).draw(dataset, replicate)
  Resample { values, path: stream.path, replicate }
}

// To get the same interval again, repeat the call with `Stream.at(path)`.
pub data Interval {
  observed: F64,  // The statistic of the dataset itself.
  low: F64,
  high: F64,
  level: Level,
  distribution: List<F64>,  // The statistic of each resample that wasn't left out, in order.
  path: SeedPath,
  left_out: List<Size> = [],  // The replicates whose statistic is NaN, from 0, in rising order.
}

// Returns a percentile interval for a statistic, from `bootstrap`'s first `replicates` resamples.
// Up to 1 in 100 of their statistics can be NaN, and those replicates are left out and reported.
pub fn bootstrap_interval<T: Copy, E>(
  stream: Stream,
  dataset: [T],
  statistic: readonly fn([T]) -> F64 fails E,
  level: Level = 0.95,
  replicates: Count = 9999,
) -> Interval fails Problem | E uses nothing {
  spec is_usable = not dataset.is_empty()
    and percentile.is_enough(replicates, level)
    and statistic(dataset) returns own
    and not own.is_nan()

  // Usable data is only refused for a statistic that fails, or for having too few that can be kept.
  claim if fails
      and is_usable
      and every n in 0..replicates { statistic(bootstrap(stream, dataset, n).values) returns _ } {
    any nans: List<Size> {
      are_too_many(nans, replicates, level) and every n in nans {
        statistic(bootstrap(stream, dataset, n).values) returns value and value.is_nan()
      }
    }
  }

  claim if succeeds {
    is_usable and result.path == stream.path and result.level == level
  }

  claim if succeeds { result.has_replicates(replicates) }
  claim if succeeds {
    result.low <= result.high
      and percentile.is_central(result.low, result.high, result.distribution, level)
      and percentile.is_at_rank(result.low, result.high, result.distribution, level)
  }

  claim if succeeds {
    identical(result.observed, statistic(dataset)) and every n in 0..replicates {
      result.accounts_for(n, statistic(bootstrap(stream, dataset, n).values))
    }
  }

  observed = observe(dataset, statistic)
  bootstraps = Resampler.new(:bootstrap, stream.path)
  estimates = estimates_of(replicates, level, n => statistic(bootstraps.draw(dataset, n)))
  interval_from(estimates, observed, level, stream.path)
}

// To get the same p-value again, repeat the call with `Stream.at(path)`.
pub data PermutationTest {
  observed: F64,  // The statistic of the dataset itself.
  p_value: F64,
  alternative: Alternative,
  distribution: List<F64>,  // The statistic of each shuffle, by its replicate number.
  path: SeedPath,
}

// Tests whether the order of the rows matters to a statistic, by comparing the dataset with
// `shuffle`'s first `permutations` shuffles of it.
pub fn permutation_test<T: Copy, E>(
  stream: Stream,
  dataset: [T],
  statistic: readonly fn([T]) -> F64 fails E,
  alternative: Alternative = :two_sided,
  permutations: Count = 9999,
  tie_tolerance: TieTolerance = default_tie_tolerance,
) -> PermutationTest fails Problem | E uses nothing {
  claim succeeds
    == (not dataset.is_empty()
      and statistic(dataset) returns own
      and not own.is_nan()
      and every n in 0..permutations {
        statistic(shuffle(stream, dataset, n).values) returns value and not value.is_nan()
      })

  claim if succeeds {
    result.path == stream.path and result.distribution.size == permutations
  }

  claim if succeeds { 1.0 / F64(permutations + 1) <= result.p_value <= 1.0 }
  claim if succeeds {
    result.alternative == alternative
      and result.p_value
        == p_value.by_the_rule(result.observed, result.distribution, alternative, tie_tolerance)
  }

  claim if succeeds {
    identical(result.observed, statistic(dataset)) and every n, value in result.distribution {
      identical(value, statistic(shuffle(stream, dataset, n).values))
    }
  }

  observed = observe(dataset, statistic)
  shuffles = Resampler.new(:shuffle, stream.path)
  distribution = distribution_of(permutations, n => statistic(shuffles.draw(dataset, n)))
  p = p_value.of(observed, distribution, alternative, tie_tolerance)
  PermutationTest { observed, p_value: p, alternative, distribution, path: stream.path }
}

// Tests whether two groups differ, by shuffling their rows together and dealing them back into
// groups of the same sizes.
pub fn two_sample_test<T: Copy, E>(
  stream: Stream,
  first: [T],
  second: [T],
  statistic: readonly fn([T], [T]) -> F64 fails E,
  alternative: Alternative = :two_sided,
  permutations: Count = 9999,
  tie_tolerance: TieTolerance = default_tie_tolerance,
) -> PermutationTest fails Problem | E uses nothing {
  claim succeeds
    == (not first.is_empty()
      and not second.is_empty()
      and statistic(first, second) returns own
      and not own.is_nan()
      and every n in 0..permutations {
        rows = shuffle(stream, first + second, n).values
        statistic(rows[..first.size], rows[first.size..]) returns value and not value.is_nan()
      })

  claim if succeeds {
    result.path == stream.path and result.distribution.size == permutations
  }

  claim if succeeds { 1.0 / F64(permutations + 1) <= result.p_value <= 1.0 }
  claim if succeeds {
    result.alternative == alternative
      and result.p_value
        == p_value.by_the_rule(result.observed, result.distribution, alternative, tie_tolerance)
  }

  claim if succeeds {
    identical(result.observed, statistic(first, second)) and every n, value in result.distribution {
      rows = shuffle(stream, first + second, n).values
      identical(value, statistic(rows[..first.size], rows[first.size..]))
    }
  }

  if first.is_empty() or second.is_empty() { fail Problem.empty_dataset }
  permutation_test(
    stream,
    first + second,
    rows => statistic(rows[..first.size], rows[first.size..]),
    alternative,
    permutations,
    tie_tolerance,
  )
}

fn observe<T: Copy, E>(dataset: [T], statistic: readonly fn([T]) -> F64 fails E) -> F64
    fails Problem | E {
  if dataset.is_empty() { fail Problem.empty_dataset }
  observed = statistic(dataset)
  if observed.is_nan() { fail Problem.nan_for_dataset }
  observed
}

// Returns the statistic of every replicate, and fails as soon as too many of them are NaN. None is
// drawn again, since each has to stay the resample of its number.
fn estimates_of<E>(
  count: Count,
  level: Level,
  statistic_of: readonly fn(Size) -> F64 fails E,
) -> List<F64> fails Problem | E {
  claim if fails and percentile.is_enough(count, level) {
    (any n in 0..count { statistic_of(n) fails }) or any nans: List<Size> {
      are_too_many(nans, count, level)
        and every n in nans { statistic_of(n) returns value and value.is_nan() }
    }
  }

  claim if succeeds {
    can_leave_out(count, level, result.count(value => value.is_nan()))
  }

  claim if succeeds {
    result.size == count and every n, value in result { identical(value, statistic_of(n)) }
  }

  needed = percentile.estimates_needed(level)
  if count < needed { fail Problem.too_few_replicates(needed) }

  most_nans = min(count / 100, count - needed)
  var estimates = List<F64>(), nans = List<Size>()
  for replicate in 0..count {
    invariant every n, value in estimates { statistic_of(n) returns own and identical(own, value) }
    invariant nans.size == estimates.count(value => value.is_nan()) <= most_nans
    invariant are_replicates(nans, replicate)
    invariant every n in nans { statistic_of(n) returns value and value.is_nan() }

    value = statistic_of(replicate)
    if value.is_nan() { nans.push(replicate) }
    if nans.size > most_nans {
      prove are_too_many(nans, count, level)
      fail Problem.nan_for_replicate(nans[0])
    }

    estimates.push(value)
  }

  estimates
}

// Leaves out the estimates that are NaN, and ranks the rest.
fn interval_from(estimates: [F64], observed: F64, level: Level, path: SeedPath) -> Interval {
  proved require can_leave_out(estimates.size, level, estimates.count(value => value.is_nan()))

  claim identical(result.observed, observed) and result.level == level and result.path == path
  claim result.low <= result.high
    and percentile.is_central(result.low, result.high, result.distribution, level)
    and percentile.is_at_rank(result.low, result.high, result.distribution, level)

  claim result.has_replicates(estimates.size)
  claim every n, estimate in estimates { result.accounts_for(n, estimate) }
  claim identical(result.distribution, estimates.filter(estimate => not estimate.is_nan()))
  claim result.left_out == range_list(0, estimates.size).filter(n => estimates[n].is_nan())

  var distribution = List<F64>(), left_out = List<Size>()
  for replicate, estimate in estimates {
    invariant left_out.size == estimates[..replicate].count(value => value.is_nan())
    invariant distribution.size + left_out.size == replicate
    invariant every n in left_out { n < replicate }
    invariant every n in 0..replicate {
      at = n - left_out.count(m => m < n)
      left_out.has(n) == estimates[n].is_nan()
        and (estimates[n].is_nan() or identical(distribution.get(at), some(estimates[n])))
    }

    if estimate.is_nan() { left_out.push(replicate) } else { distribution.push(estimate) }
  }

  (low, high) = percentile.ends(distribution, level)
  Interval { observed, low, high, level, distribution, path, left_out }
}

fn distribution_of<E>(count: Count, statistic_of: readonly fn(Size) -> F64 fails E) -> List<F64>
    fails Problem | E {
  claim succeeds == every n in 0..count { statistic_of(n) returns value and not value.is_nan() }
  claim if succeeds {
    result.size == count and every value in result { not value.is_nan() }
  }

  claim if succeeds {
    every n, value in result { identical(value, statistic_of(n)) }
  }

  var distribution = List<F64>()
  for replicate in 0..count {
    value = statistic_of(replicate)
    if value.is_nan() { fail Problem.nan_for_replicate(replicate) }
    distribution.push(value)
  }

  distribution
}

// An interval can do without 1 in 100 of its replicates, if the rest are enough for its level.
spec fn can_leave_out(replicates: Int, level: Level, nans: Int) -> Bool {
  100 * nans <= replicates and percentile.is_enough(replicates - nans, level)
}

// These are replicates' numbers in rising order, so none is there twice.
spec fn are_replicates(numbers: [Size], replicates: Int) -> Bool {
  every n in numbers { n < replicates }
    and every k in 1..numbers.size { numbers[k - 1] < numbers[k] }
}

spec fn are_too_many(nans: [Size], replicates: Int, level: Level) -> Bool {
  opaque

  claim if result {
    every n in nans { n < replicates }
  }

  are_replicates(nans, replicates) and not can_leave_out(replicates, level, nans.size)
}

// The interval reports on this many replicates, and doesn't leave out too many of them.
spec fn Interval.has_replicates(self, replicates: Int) -> Bool {
  @distribution.size + @left_out.size == replicates
    and are_replicates(@left_out, replicates)
    and can_leave_out(replicates, @level, @left_out.size)
}

// The replicate is left out just if its statistic is NaN. Otherwise the statistic is in the
// distribution, after those of the earlier replicates that were kept.
spec fn Interval.accounts_for(self, replicate: Int, statistic: F64) -> Bool {
  opaque

  at = replicate - @left_out.count(n => n < replicate)
  @left_out.has(replicate) == statistic.is_nan()
    and (statistic.is_nan() or identical(@distribution.get(at), some(statistic)))
}
