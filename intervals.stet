// What every kind of interval shares, including how it leaves out replicates that are NaN.

part of resample

// To get the same interval again, repeat the call with `Stream.at(path)`.
pub data Interval {
  observed: F64,  // The statistic of the dataset itself.
  low: F64,
  high: F64,
  level: Level,
  distribution: List<F64>,  // The statistic of each resample that wasn't left out, in order.
  path: SeedPath,
  left_out: List<Size> = [],  // The replicates whose statistic is NaN, from 0, in rising order.
}

// Returns the statistic of every replicate, and fails as soon as too many of them are NaN. None is
// drawn again, since each has to stay the resample of its number.
fn estimates_of<E>(
  count: Count,
  level: Level,
  statistic_of: readonly fn(Size) -> F64 fails E,
) -> List<F64> fails Problem | E {
  claim if fails and percentile.is_enough(count, level) {
    (any n in 0..count { statistic_of(n) fails }) or any nans: List<Size> {
      are_too_many(nans, count, level)
        and every n in nans { statistic_of(n) returns value and value.is_nan() }
    }
  }

  claim if succeeds {
    can_leave_out(count, level, result.count(value => value.is_nan()))
  }

  claim if succeeds {
    result.size == count and every n, value in result { identical(value, statistic_of(n)) }
  }

  needed = percentile.estimates_needed(level)
  if count < needed { fail Problem.too_few_replicates(needed) }

  most_nans = min(count / 100, count - needed)
  var estimates = List<F64>(), nans = List<Size>()
  for replicate in 0..count {
    invariant every n, value in estimates { statistic_of(n) returns own and identical(own, value) }
    invariant nans.size == estimates.count(value => value.is_nan()) <= most_nans
    invariant are_replicates(nans, replicate)
    invariant every n in nans { statistic_of(n) returns value and value.is_nan() }

    value = statistic_of(replicate)
    if value.is_nan() { nans.push(replicate) }
    if nans.size > most_nans {
      prove are_too_many(nans, count, level)
      fail Problem.nan_for_replicate(nans[0])
    }

    estimates.push(value)
  }

  estimates
}

// Leaves out the estimates that are NaN, and ranks the rest.
fn interval_from(estimates: [F64], observed: F64, level: Level, path: SeedPath) -> Interval {
  proved require can_leave_out(estimates.size, level, estimates.count(value => value.is_nan()))

  claim identical(result.observed, observed) and result.level == level and result.path == path
  claim result.low <= result.high
    and percentile.is_central(result.low, result.high, result.distribution, level)
    and percentile.is_at_rank(result.low, result.high, result.distribution, level)

  claim result.has_replicates(estimates.size)
  claim every n, estimate in estimates { result.accounts_for(n, estimate) }
  claim identical(result.distribution, estimates.filter(estimate => not estimate.is_nan()))
  claim result.left_out == range_list(0, estimates.size).filter(n => estimates[n].is_nan())

  var distribution = List<F64>(), left_out = List<Size>()
  for replicate, estimate in estimates {
    invariant left_out.size == estimates[..replicate].count(value => value.is_nan())
    invariant distribution.size + left_out.size == replicate
    invariant every n in left_out { n < replicate }
    invariant every n in 0..replicate {
      at = n - left_out.count(m => m < n)
      left_out.has(n) == estimates[n].is_nan()
        and (estimates[n].is_nan() or identical(distribution.get(at), some(estimates[n])))
    }

    if estimate.is_nan() { left_out.push(replicate) } else { distribution.push(estimate) }
  }

  (low, high) = percentile.ends(distribution, level)
  Interval { observed, low, high, level, distribution, path, left_out }
}

// An interval can do without 1 in 100 of its replicates, if the rest are enough for its level.
spec fn can_leave_out(replicates: Int, level: Level, nans: Int) -> Bool {
  100 * nans <= replicates and percentile.is_enough(replicates - nans, level)
}

// These are replicates' numbers in rising order, so none is there twice.
spec fn are_replicates(numbers: [Size], replicates: Int) -> Bool {
  every n in numbers { n < replicates }
    and every k in 1..numbers.size { numbers[k - 1] < numbers[k] }
}

spec fn are_too_many(nans: [Size], replicates: Int, level: Level) -> Bool {
  opaque

  claim if result {
    every n in nans { n < replicates }
  }

  are_replicates(nans, replicates) and not can_leave_out(replicates, level, nans.size)
}

// The interval reports on this many replicates, and doesn't leave out too many of them.
spec fn Interval.has_replicates(self, replicates: Int) -> Bool {
  @distribution.size + @left_out.size == replicates
    and are_replicates(@left_out, replicates)
    and can_leave_out(replicates, @level, @left_out.size)
}

// The replicate is left out just if its statistic is NaN. Otherwise the statistic is in the
// distribution, after those of the earlier replicates that were kept.
spec fn Interval.accounts_for(self, replicate: Int, statistic: F64) -> Bool {
  opaque

  at = replicate - @left_out.count(n => n < replicate)
  @left_out.has(replicate) == statistic.is_nan()
    and (statistic.is_nan() or identical(@distribution.get(at), some(statistic)))
}
