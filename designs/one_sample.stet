// The calls for one list of rows.

part of resample

// Returns the rows that `bootstrap` picks from a dataset of this size.
pub fn bootstrap_indices(stream: Stream, size: Size, replicate: Size) -> Resample<Int>
    uses nothing {
  claim result.values.size == size
  claim every index in result.values { 0 <= index < size }
  claim result.path == stream.path and result.replicate == replicate

  // Each index is a draw of its own among all the rows, so none is favored.
  claim before Generator.below(_, bound) { bound == size }
  claim Generator.below.calls.size == size
  claim every i, call in Generator.below.calls { call.result == some(result.values[i]) }

  indices = draws.bootstrap_indices(stream.path, size, replicate)
  Resample { values: indices, path: stream.path, replicate }
}

// Draws as many rows as the dataset has, with replacement.
pub fn bootstrap<T: Copy>(stream: Stream, dataset: [T], replicate: Size) -> Resample<T>
    uses nothing {
  claim result.values.size == dataset.size
  claim every value in result.values {
    any row in dataset { identical(row, value) }
  }

  claim every i, index in bootstrap_indices(stream, dataset.size, replicate).values {
    identical(result.values[i], dataset[index])
  }

  claim result.path == stream.path and result.replicate == replicate

  values = Resampler.new(:bootstrap, stream.path).draw(dataset, replicate)
  Resample { values, path: stream.path, replicate }
}

// Puts the dataset's rows in a random order, by the Fisher-Yates shuffle.
pub fn shuffle<T: Copy>(stream: Stream, dataset: [T], replicate: Size) -> Resample<T> uses nothing {
  claim result.values.size == dataset.size
  claim is_permutation(result.values, dataset)
  claim result.path == stream.path and result.replicate == replicate

  values = Resampler.new(:shuffle, stream.path).draw(dataset, replicate)
  Resample { values, path: stream.path, replicate }
}

// Returns a percentile interval for a statistic, from `bootstrap`'s first `replicates` resamples.
// Up to 1 in 100 of their statistics can be NaN, and those replicates are left out and reported.
pub fn bootstrap_interval<T: Copy, E>(
  stream: Stream,
  dataset: [T],
  statistic: readonly fn([T]) -> F64 fails E,
  level: Level = 0.95,
  replicates: Count = 9999,
) -> Interval fails Problem | E uses nothing {
  spec is_usable = not dataset.is_empty()
    and percentile.is_enough(replicates, level)
    and statistic(dataset) returns own
    and not own.is_nan()

  // Usable data is only refused for a statistic that fails, or for having too few that can be kept.
  claim if fails
      and is_usable
      and every n in 0..replicates { statistic(bootstrap(stream, dataset, n).values) returns _ } {
    any nans: List<Size> {
      are_too_many(nans, replicates, level) and every n in nans {
        statistic(bootstrap(stream, dataset, n).values) returns value and value.is_nan()
      }
    }
  }

  claim if succeeds {
    is_usable and result.is_sound(stream.path, level, replicates)
  }

  claim if succeeds {
    identical(result.observed, statistic(dataset)) and every n in 0..replicates {
      result.accounts_for(n, statistic(bootstrap(stream, dataset, n).values))
    }
  }

  if dataset.is_empty() { fail Problem.empty_dataset }
  observed = statistic(dataset)
  bootstraps = Resampler.new(:bootstrap, stream.path)
  interval_from(
    stream.path,
    observed,
    level,
    replicates,
    n => statistic(bootstraps.draw(dataset, n)),
  )
}

// Tests whether the order of the rows matters to a statistic, by comparing the dataset with
// `shuffle`'s first `permutations` shuffles of it.
pub fn permutation_test<T: Copy, E>(
  stream: Stream,
  dataset: [T],
  statistic: readonly fn([T]) -> F64 fails E,
  alternative: Alternative = :two_sided,
  permutations: Count = 9999,
  tie_tolerance: TieTolerance = default_tie_tolerance,
) -> PermutationTest fails Problem | E uses nothing {
  claim succeeds
    == (not dataset.is_empty()
      and statistic(dataset) returns own
      and not own.is_nan()
      and every n in 0..permutations {
        statistic(shuffle(stream, dataset, n).values) returns value and not value.is_nan()
      })

  claim if succeeds { result.distribution.size == permutations }
  claim if succeeds { result.is_sound(stream.path, alternative, tie_tolerance) }
  claim if succeeds {
    identical(result.observed, statistic(dataset)) and every n, value in result.distribution {
      identical(value, statistic(shuffle(stream, dataset, n).values))
    }
  }

  if dataset.is_empty() { fail Problem.empty_dataset }
  observed = statistic(dataset)
  shuffles = Resampler.new(:shuffle, stream.path)
  test_from(
    stream.path,
    observed,
    alternative,
    permutations,
    tie_tolerance,
    n => statistic(shuffles.draw(dataset, n)),
  )
}
