// What every kind of permutation test shares.

part of resample

// To get the same p-value again, repeat the call with `Stream.at(path)`.
pub data PermutationTest {
  observed: F64,  // The statistic of the dataset itself.
  p_value: F64,
  alternative: Alternative,
  distribution: List<F64>,  // The statistic of each shuffle, by its replicate number.
  path: SeedPath,
}

// What every test promises. It has its stream's path and the caller's alternative, and its p-value
// is the one that README.md's rule gives.
//
// Each test claims its distribution's size separately, because a program that adds this package
// can't use a spec function to show that an index is in range.
spec fn PermutationTest.is_sound(
  self,
  path: SeedPath,
  alternative: Alternative,
  tie_tolerance: TieTolerance,
) -> Bool {
  @path == path
    and @alternative == alternative
    and 1.0 / F64(@distribution.size + 1) <= @p_value <= 1.0
    and @p_value == p_value.by_the_rule(@observed, @distribution, alternative, tie_tolerance)
}

// Ranks the observed statistic among the shuffles', and fails at the first that's NaN.
fn test_from<E>(
  path: SeedPath,
  observed: F64,
  alternative: Alternative,
  permutations: Count,
  tie_tolerance: TieTolerance,
  statistic_of: readonly fn(Size) -> F64 fails E,
) -> PermutationTest fails Problem | E {
  claim succeeds
    == (not observed.is_nan()
      and every n in 0..permutations { statistic_of(n) returns value and not value.is_nan() })
  claim if succeeds { result.distribution.size == permutations }
  claim if succeeds { result.is_sound(path, alternative, tie_tolerance) }
  claim if succeeds {
    identical(result.observed, observed)
      and every n, value in result.distribution { identical(value, statistic_of(n)) }
  }

  if observed.is_nan() { fail Problem.nan_for_dataset }

  var distribution = List<F64>()
  for replicate in 0..permutations {
    value = statistic_of(replicate)
    if value.is_nan() { fail Problem.nan_for_replicate(replicate) }
    distribution.push(value)
  }

  p = p_value.of(observed, distribution, alternative, tie_tolerance)
  PermutationTest { observed, p_value: p, alternative, distribution, path }
}
