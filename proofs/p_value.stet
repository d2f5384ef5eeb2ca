// What the rule for ties can and can't do to a p-value.

part of p_value

// A p-value that's too small is a false discovery, and near ties never cause one.
pub proof fn a_tolerance_never_lowers_a_p_value(
  observed: F64,
  shuffled: [F64],
  alternative: Alternative,
  tolerance: TieTolerance,
) {
  require not observed.is_nan()

  claim of(observed, shuffled, alternative, tolerance)
    >= without_near_ties(observed, shuffled, alternative)

  spec margin = tolerance * tie_scale(observed, shuffled)
  more_shuffles_give_no_less(
    shuffled.count(value => value >= observed),
    shuffled.count(value => value <= observed),
    shuffled.count(value => value >= observed or is_near(value, observed, margin)),
    shuffled.count(value => value <= observed or is_near(value, observed, margin)),
    shuffled.size,
    alternative,
  )
}

pub proof fn no_tolerance_compares_exactly(
  observed: F64,
  shuffled: [F64],
  alternative: Alternative,
) {
  require not observed.is_nan()

  claim of(observed, shuffled, alternative, 0.0)
    == without_near_ties(observed, shuffled, alternative)
}

proof fn more_shuffles_give_no_less(
  high: Int,
  low: Int,
  more_high: Int,
  more_low: Int,
  shuffles: Size,
  alternative: Alternative,
) {
  require 0 <= high <= more_high <= shuffles, 0 <= low <= more_low <= shuffles

  claim from_counts(high, low, shuffles, alternative)
    <= from_counts(more_high, more_low, shuffles, alternative)

  // There is a step for each alternative.
  shares_keep_order(1 + high, 1 + more_high, shuffles + 1)
  shares_keep_order(1 + low, 1 + more_low, shuffles + 1)
  shares_keep_order(
    min(2 + 2 * min(high, low), shuffles + 1),
    min(2 + 2 * min(more_high, more_low), shuffles + 1),
    shuffles + 1,
  )
}

proof fn shares_keep_order(less: Int, more: Int, whole: Int) {
  require 1 <= less <= more <= whole <= 1 << 57

  claim F64(less) / F64(whole) <= F64(more) / F64(whole)
}
