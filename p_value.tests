const one_to_nine = [1.0, 2.0, 3.0, 4.0, 5.0, 6.0, 7.0, 8.0, 9.0]
const infinity = F64.infinity()

expect of(8.0, one_to_nine, :greater, 0.0) == 0.3
expect of(8.0, one_to_nine, :less, 0.0) == 0.9
expect of(8.0, one_to_nine, :two_sided, 0.0) == 0.6
expect of(2.0, one_to_nine, :two_sided, 0.0) == 0.6
expect of(5.0, one_to_nine, :two_sided, 0.0) == 1.0
expect of(99.0, one_to_nine, :greater, 1e-9) == 0.1

test "statistics that differ only by rounding are tied" {
  expect of(0.1 + 0.2, [0.3, 0.3, 0.0], :greater, 1e-9) == 0.75
  expect of(0.3, [0.1 + 0.2, 0.1 + 0.2, 1.0], :less, 1e-9) == 0.75
  expect of(0.1 + 0.2, [0.3, 0.3, 0.0], :greater, 0.0) == 0.25
}

test "rounding error around zero is a tie too" {
  expect of(0.1 + 0.2 - 0.3, [0.0, -1.0, 1.0], :greater, 1e-9) == 0.75
  expect of(0.1 + 0.2 - 0.3, [0.0, 0.0, -1.0], :greater, 1e-9) == 0.75
  expect of(1e-6, [0.0, -1e9, 1e9], :greater, 1e-9) == 0.75
}

test "tiny statistics and huge outliers don't make false ties" {
  expect of(8e-30, one_to_nine.map(value => value * 1e-30), :greater, 1e-9) == 0.3
  expect of(2.0, [1.0, 1.0, 1e300], :greater, 1e-9) == 0.5
}

// Published p-values depend on the scale of a tie, so these must never change.
fn scale(observed: F64, shuffled: [F64]) -> F64 { 2.0 * tie_margin(observed, shuffled, 0.5) }

test "the observed size is the scale when it's the greatest" {
  expect scale(each(40.0, -40.0), one_to_nine) == 40.0
}

test "the median size is the scale when it's the greatest" {
  expect scale(2.0, one_to_nine) == 5.0
  expect scale(2.0, [-9.0, 1.0, -7.0, 3.0, -5.0]) == 5.0
}

test "the median of an even number of sizes is the greater of the middle two" {
  expect scale(0.0, [8.0, 2.0, 6.0, 4.0]) == 6.0
}

test "the largest size is the scale when it's the greatest, but only up to 1" {
  expect scale(0.25, [0.0, -0.75, 0.0]) == 0.75
  expect scale(0.25, [0.0, each(1.0, 1.5, -5000.0), 0.0]) == 1.0
}

test "infinite statistics are left out of the scale" {
  expect scale(0.0, [infinity, 0.25, -infinity]) == 0.25
  expect scale(3.0, [infinity]) == 3.0
}

test "a statistic that's exactly the margin away is tied, and one that's further isn't" {
  expect of(8.0, [6.0, 5.999, 0.0], :greater, 0.25) == 0.5
  expect of(-8.0, [-6.0, -5.999, 0.0], :less, 0.25) == 0.5
}

// README.md's rule in whole numbers. The statistics and the tolerance are counted in sixteenths,
// which floats hold exactly.
type Sixteenths = Int where 0 <= it < 16

fn plain_p_value(
  observed: Int,
  shuffled: [Int],
  alternative: Alternative,
  tolerance: Sixteenths,
) -> F64 {
  sizes = shuffled.map(value => value.abs()).sorted()
  size = max(observed.abs(), max(sizes[sizes.size / 2], min(sizes[sizes.size - 1], 16)))
  var high = 1, low = 1
  for value in shuffled {
    is_tied = 16 * (value - observed).abs() <= tolerance * size
    if is_tied or value > observed { high += 1 }
    if is_tied or value < observed { low += 1 }
  }

  greater = F64(high) / F64(shuffled.size + 1)
  less = F64(low) / F64(shuffled.size + 1)
  match alternative {
    :greater => greater
    :less => less
    :two_sided => min(2.0 * min(greater, less), 1.0)
  }
}

type Shuffled = List<i8> where it.size >= 1

test "p-values match the rule in whole numbers" (observed: i8, shuffled: Shuffled) {
  statistics = shuffled.map(value => F64(value) / 16.0)
  for alternative in Alternative.all {
    for tolerance in 0..16 {
      expect of(F64(observed) / 16.0, statistics, alternative, F64(tolerance) / 16.0)
        == plain_p_value(observed, shuffled.map(Int), alternative, tolerance)
    }
  }
}

test "infinite statistics are ranked like any others" {
  expect of(infinity, [1.0, infinity, -infinity], :greater, 1e-9) == 0.5
  expect of(2.0, [1.0, infinity, infinity], :greater, 1e-9) == 0.75
  expect of(2.0, [-infinity], :greater, 1e-9) == 0.5
}

test "a margin that reaches past the largest float doesn't take in infinity" {
  expect of(F64.max_value(), [infinity, 1.0, 1.0], :less, 1e-9) == 0.75
  expect of(-1e308, [-infinity, -F64.max_value(), 1.0], :greater, 0.9) == 0.75
}

test "a statistic that shuffling never changes is no evidence" (
  value: F64,
  tolerance: TieTolerance,
) {
  if value.is_nan() { return }  // It's refused before it gets here.
  expect of(value, [value; 5], each(Alternative.all), tolerance) == 1.0
}
