// What every kind of interval shares, including how it leaves out replicates that are NaN.

part of resample

// To get the same interval again, repeat the call with `Stream.at(path)`.
pub data Interval {
  observed: F64,  // The statistic of the dataset itself.
  low: F64,
  high: F64,
  level: Level,
  distribution: List<F64>,  // The statistic of each resample that wasn't left out, in order.
  path: SeedPath,
  left_out: List<Size> = [],  // The replicates whose statistic is NaN, from 0, in rising order.
}

// What every interval promises. It has its stream's path and the caller's level, reports on every
// replicate without leaving out too many, and has its ends at README.md's ranks.
spec fn Interval.is_sound(self, path: SeedPath, level: Level, replicates: Count) -> Bool {
  @path == path
    and @level == level
    and @has_replicates(replicates)
    and @low <= @high
    and percentile.is_central(@low, @high, @distribution, level)
    and percentile.is_at_rank(@low, @high, @distribution, level)
}

// Ranks the replicates' statistics, apart from those that are NaN, and fails as soon as there are
// too many of those. None is drawn again, since each has to stay the resample of its number.
fn interval_from<E>(
  path: SeedPath,
  observed: F64,
  level: Level,
  replicates: Count,
  statistic_of: readonly fn(Size) -> F64 fails E,
) -> Interval fails Problem | E {
  claim if fails and not observed.is_nan() and percentile.is_enough(replicates, level) {
    (any n in 0..replicates { statistic_of(n) fails }) or any nans: List<Size> {
      are_too_many(nans, replicates, level)
        and every n in nans { statistic_of(n) returns value and value.is_nan() }
    }
  }

  claim if succeeds {
    not observed.is_nan() and result.is_sound(path, level, replicates)
  }

  claim if succeeds {
    identical(result.observed, observed) and every n in 0..replicates {
      statistic_of(n) returns value and result.accounts_for(n, value)
    }
  }

  if observed.is_nan() { fail Problem.nan_for_dataset }
  needed = percentile.estimates_needed(level)
  if replicates < needed { fail Problem.too_few_replicates(needed) }

  most_nans = min(replicates / 100, replicates - needed)
  var distribution = List<F64>(), left_out = List<Size>()
  for replicate in 0..replicates {
    invariant distribution.size + left_out.size == replicate and left_out.size <= most_nans
    invariant are_replicates(left_out, replicate)
    invariant every n in 0..replicate {
      at = n - left_out.count(m => m < n)
      statistic_of(n) returns value
        and left_out.has(n) == value.is_nan()
        and (value.is_nan() or identical(distribution.get(at), some(value)))
    }

    value = statistic_of(replicate)
    if value.is_nan() { left_out.push(replicate) } else { distribution.push(value) }
    if left_out.size > most_nans {
      prove are_too_many(left_out, replicates, level)
      fail Problem.nan_for_replicate(left_out[0])
    }
  }

  (low, high) = percentile.ends(distribution, level)
  Interval { observed, low, high, level, distribution, path, left_out }
}

// An interval can do without 1 in 100 of its replicates, if the rest are enough for its level.
spec fn can_leave_out(replicates: Int, level: Level, nans: Int) -> Bool {
  100 * nans <= replicates and percentile.is_enough(replicates - nans, level)
}

// These are replicates' numbers in rising order, so none is there twice.
spec fn are_replicates(numbers: [Size], replicates: Int) -> Bool {
  every n in numbers { n < replicates }
    and every k in 1..numbers.size { numbers[k - 1] < numbers[k] }
}

spec fn are_too_many(nans: [Size], replicates: Int, level: Level) -> Bool {
  opaque

  claim if result {
    every n in nans { n < replicates }
  }

  are_replicates(nans, replicates) and not can_leave_out(replicates, level, nans.size)
}

// The interval reports on this many replicates, and doesn't leave out too many of them.
spec fn Interval.has_replicates(self, replicates: Int) -> Bool {
  @distribution.size + @left_out.size == replicates
    and are_replicates(@left_out, replicates)
    and can_leave_out(replicates, @level, @left_out.size)
}

// The replicate is left out just if its statistic is NaN. Otherwise the statistic is in the
// distribution, after those of the earlier replicates that were kept.
spec fn Interval.accounts_for(self, replicate: Int, statistic: F64) -> Bool {
  opaque

  at = replicate - @left_out.count(n => n < replicate)
  @left_out.has(replicate) == statistic.is_nan()
    and (statistic.is_nan() or identical(@distribution.get(at), some(statistic)))
}
