// Picks the ends of a percentile interval. They're found by rank, in whole numbers, so rounding
// never decides which estimate is chosen.

// A confidence level, such as 0.95.
pub type Level = Fraction where 0 < it < 1
pub type Fraction = Decimal(6)

const whole = 1_000_000  // The units of a Fraction in 1.

// Returns the fewest estimates that can give an interval at this level. With fewer, even the
// smallest and the largest of them would be too close together.
pub fn estimates_needed(level: Level) -> Int {
  claim is_enough(result, level) and not is_enough(result - 1, level)

  (2 * whole).ceil_div(whole - level.units) - 1
}

// There are enough estimates once (count + 1) * (1 - level) / 2 reaches 1.
pub spec fn is_enough(count: Int, level: Level) -> Bool {
  (count + 1) * (whole - level.units) >= 2 * whole
}

// Returns k, where the interval runs from the k-th smallest estimate to the k-th largest.
fn end_rank(count: Size, level: Level) -> Int {
  claim (result >= 1) == (count >= estimates_needed(level))
  claim 2 * result <= count

  Int(i128(count + 1) * (whole - level.units) / (2 * whole))
}

pub fn ends(estimates: [F64], level: Level) -> (F64, F64) {
  proved require estimates.size >= estimates_needed(level)
  proved require every estimate in estimates { not estimate.is_nan() }

  claim result.0 <= result.1
  claim is_central(result.0, result.1, estimates, level)
  claim is_at_rank(result.0, result.1, estimates, level)

  ordered = estimates.sorted()
  rank = end_rank(ordered.size, level)
  proof counts_around(estimates, ordered, rank - 1)
  proof counts_around(estimates, ordered, ordered.size - rank)
  (ordered[rank - 1], ordered[ordered.size - rank])
}

// Neither side of the interval leaves out more than half of the share that the level allows.
pub spec fn is_central(low: F64, high: F64, estimates: [F64], level: Level) -> Bool {
  allowed = estimates.size * (whole - level.units)
  2 * whole * estimates.count(estimate => estimate < low) <= allowed
    and 2 * whole * estimates.count(estimate => estimate > high) <= allowed
}

// The ends are the k-th smallest estimate and the k-th largest: fewer than k lie beyond each, and
// at least k lie at or beyond it.
pub spec fn is_at_rank(low: F64, high: F64, estimates: [F64], level: Level) -> Bool {
  k = (estimates.size + 1) * (whole - level.units) / (2 * whole)
  estimates.count(estimate => estimate < low) < k
    and estimates.count(estimate => estimate > high) < k
    and estimates.count(estimate => estimate <= low) >= k
    and estimates.count(estimate => estimate >= high) >= k
}

// Says how many of the values lie on each side of the one that sorts into position `at`.
proof fn counts_around(values: [F64], ordered: [F64], at: Int) {
  require is_permutation(ordered, values), 0 <= at < ordered.size
  require every i in 0..=at { ordered[i] <= ordered[at] }
  require every i in at..ordered.size { ordered[i] >= ordered[at] }

  spec pivot = ordered[at]

  claim values.count(value => value < pivot) <= at
  claim values.count(value => value <= pivot) > at
  claim values.count(value => value > pivot) < values.size - at
  claim values.count(value => value >= pivot) >= values.size - at

  prove ordered[at..].count(value => value < pivot) == 0
  prove ordered[..at + 1].count(value => value <= pivot) == at + 1
  prove ordered[..at + 1].count(value => value > pivot) == 0
  prove ordered[at..].count(value => value >= pivot) == ordered.size - at
}
