// Turns the statistics of the shuffled datasets into a p-value.

part proofs/p_value

// Which statistics count as evidence against chance: high ones, low ones or both.
pub type Alternative = two_sided | greater | less

// How close two statistics must be to tie, as a share of their usual size.
pub type TieTolerance = F64 where 0.0 <= it < 1.0

// The dataset as it was given is one of the orders that chance could have made, so it's counted
// along with the shuffles. That's why a p-value is never 0.
pub fn of(
  observed: F64,
  shuffled: [F64],
  alternative: Alternative,
  tolerance: TieTolerance,
) -> F64 {
  proved require not observed.is_nan()

  claim 1.0 / F64(shuffled.size + 1) <= result <= 1.0
  claim result == by_the_rule(observed, shuffled, alternative, tolerance)

  (lowest, highest) = tied_range(observed, shuffled, tolerance)
  at_least = 1 + shuffled.count(value => value >= lowest)
  at_most = 1 + shuffled.count(value => value <= highest)
  orders = shuffled.size + 1
  extreme = match alternative {
    :greater => at_least
    :less => at_most
    :two_sided => min(2 * min(at_least, at_most), orders)
  }

  F64(extreme) / F64(orders)
}

// Returns the least and the greatest statistic that tie with the observed one. A finite one's range
// stops at the largest float, since it could otherwise overflow and take in infinity.
fn tied_range(observed: F64, shuffled: [F64], tolerance: TieTolerance) -> (F64, F64) {
  claim if not observed.is_nan() { result.0 <= observed <= result.1 }
  claim if observed.is_finite() { result.0.is_finite() and result.1.is_finite() }
  claim if tolerance == 0.0 and not observed.is_nan() {
    result.0 == observed and result.1 == observed
  }

  if not observed.is_finite() { return (observed, observed) }
  margin = tie_margin(observed, shuffled, tolerance)
  (max(observed - margin, -F64.max_value()), min(observed + margin, F64.max_value()))
}

// Adding the same numbers in another order can round differently, and a tie that's lost that way
// makes the p-value too small. The observed statistic can't set the scale alone, since it may be
// nothing but rounding error around zero.
fn tie_margin(observed: F64, shuffled: [F64], tolerance: TieTolerance) -> F64 {
  claim if observed.is_finite() { result == tolerance * tie_scale(observed, shuffled) }

  tolerance * max(observed.abs(), usual_size(shuffled))
}

// The median is rounding error too if most shuffles tie at zero, so the largest size also counts.
// It only counts up to 1, because a ratio whose divisor should be zero can be 1e15 or more, and
// would make every other statistic a tie.
fn usual_size(statistics: [F64]) -> F64 {
  claim result >= 0.0 and result.is_finite()

  var sizes = statistics.filter_map(value => if value.is_finite() { value.abs() } else { none })
  sizes.sort()
  largest = sizes.last() else return 0.0
  max(sizes[sizes.size / 2], min(largest, 1.0))
}

// This is README.md's rule, for claims. It shares no code with the functions above, so that one
// slip can't change both.
pub spec fn by_the_rule(
  observed: F64,
  shuffled: [F64],
  alternative: Alternative,
  tolerance: TieTolerance,
) -> F64 {
  margin = tolerance * tie_scale(observed, shuffled)
  high = shuffled.count(value => value >= observed or is_near(value, observed, margin))
  low = shuffled.count(value => value <= observed or is_near(value, observed, margin))
  from_counts(high, low, shuffled.size, alternative)
}

// The textbook p-value, in which only equal statistics tie.
pub spec fn without_near_ties(observed: F64, shuffled: [F64], alternative: Alternative) -> F64 {
  high = shuffled.count(value => value >= observed)
  low = shuffled.count(value => value <= observed)
  from_counts(high, low, shuffled.size, alternative)
}

spec fn from_counts(high: Int, low: Int, shuffles: Int, alternative: Alternative) -> F64 {
  match alternative {
    :greater => F64(1 + high) / F64(shuffles + 1)
    :less => F64(1 + low) / F64(shuffles + 1)
    :two_sided => F64(min(2 + 2 * min(high, low), shuffles + 1)) / F64(shuffles + 1)
  }
}

spec fn is_near(value: F64, observed: F64, margin: F64) -> Bool {
  value.is_finite() and observed.is_finite() and observed - margin <= value <= observed + margin
}

spec fn tie_scale(observed: F64, shuffled: [F64]) -> F64 {
  sizes = shuffled.filter(value => value.is_finite()).map(value => value.abs()).sorted()
  if sizes.size == 0 { return observed.abs() }
  max(observed.abs(), max(sizes[sizes.size / 2], min(sizes[sizes.size - 1], 1.0)))
}
