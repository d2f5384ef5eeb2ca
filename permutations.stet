// What every kind of permutation test shares.

part of resample

// To get the same p-value again, repeat the call with `Stream.at(path)`.
pub data PermutationTest {
  observed: F64,  // The statistic of the dataset itself.
  p_value: F64,
  alternative: Alternative,
  distribution: List<F64>,  // The statistic of each shuffle, by its replicate number.
  path: SeedPath,
}

fn distribution_of<E>(count: Count, statistic_of: readonly fn(Size) -> F64 fails E) -> List<F64>
    fails Problem | E {
  claim succeeds == every n in 0..count { statistic_of(n) returns value and not value.is_nan() }
  claim if succeeds {
    result.size == count and every value in result { not value.is_nan() }
  }

  claim if succeeds {
    every n, value in result { identical(value, statistic_of(n)) }
  }

  var distribution = List<F64>()
  for replicate in 0..count {
    value = statistic_of(replicate)
    if value.is_nan() { fail Problem.nan_for_replicate(replicate) }
    distribution.push(value)
  }

  distribution
}
