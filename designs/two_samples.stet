// The calls that compare two unrelated lists of rows.

part of resample

// Returns a percentile interval for a statistic that compares two unrelated groups, which are
// named "first" and "second".
pub fn two_sample_interval<T: Copy, E>(
  stream: Stream,
  first: [T],
  second: [T],
  statistic: readonly fn([T], [T]) -> F64 fails E,
  level: Level = 0.95,
  replicates: Count = 9999,
) -> Interval fails Problem | E uses nothing {
  spec is_usable = not first.is_empty()
    and not second.is_empty()
    and percentile.is_enough(replicates, level)
    and statistic(first, second) returns own
    and not own.is_nan()

  claim if fails and is_usable and every n in 0..replicates {
    one = bootstrap(stream.child("first"), first, n).values
    other = bootstrap(stream.child("second"), second, n).values
    statistic(one, other) returns _
  } {
    any nans: List<Size> {
      are_too_many(nans, replicates, level) and every n in nans {
        one = bootstrap(stream.child("first"), first, n).values
        other = bootstrap(stream.child("second"), second, n).values
        statistic(one, other) returns value and value.is_nan()
      }
    }
  }

  claim if succeeds {
    is_usable and result.is_sound(stream.path, level, replicates)
  }

  claim if succeeds {
    identical(result.observed, statistic(first, second)) and every n in 0..replicates {
      one = bootstrap(stream.child("first"), first, n).values
      other = bootstrap(stream.child("second"), second, n).values
      result.accounts_for(n, statistic(one, other))
    }
  }

  // This is `grouped_interval`, written out for two lists. To call that would copy both lists and
  // build two Groups for every replicate, which is about 5% slower for a small dataset. The claims
  // above and `grouped_bootstrap`'s name the same draws, and tests compare the two calls.
  if first.is_empty() { fail Problem.empty_group("first") }
  if second.is_empty() { fail Problem.empty_group("second") }
  observed = statistic(first, second)
  one = Resampler.new(:bootstrap, stream.child("first").path)
  other = Resampler.new(:bootstrap, stream.child("second").path)
  interval_from(
    stream.path,
    observed,
    level,
    replicates,
    n => statistic(one.draw(first, n), other.draw(second, n)),
  )
}

// Tests whether two groups differ, by shuffling their rows together and dealing them back into
// groups of the same sizes.
pub fn two_sample_test<T: Copy, E>(
  stream: Stream,
  first: [T],
  second: [T],
  statistic: readonly fn([T], [T]) -> F64 fails E,
  alternative: Alternative = :two_sided,
  permutations: Count = 9999,
  tie_tolerance: TieTolerance = default_tie_tolerance,
) -> PermutationTest fails Problem | E uses nothing {
  claim succeeds
    == (not first.is_empty()
      and not second.is_empty()
      and statistic(first, second) returns own
      and not own.is_nan()
      and every n in 0..permutations {
        rows = shuffle(stream, first + second, n).values
        statistic(rows[..first.size], rows[first.size..]) returns value and not value.is_nan()
      })

  claim if succeeds { result.distribution.size == permutations }
  claim if succeeds { result.is_sound(stream.path, alternative, tie_tolerance) }
  claim if succeeds {
    identical(result.observed, statistic(first, second)) and every n, value in result.distribution {
      rows = shuffle(stream, first + second, n).values
      identical(value, statistic(rows[..first.size], rows[first.size..]))
    }
  }

  if first.is_empty() or second.is_empty() { fail Problem.empty_dataset }
  permutation_test(
    stream,
    first + second,
    rows => statistic(rows[..first.size], rows[first.size..]),
    alternative,
    permutations,
    tie_tolerance,
  )
}
