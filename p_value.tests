const one_to_nine = [1.0, 2.0, 3.0, 4.0, 5.0, 6.0, 7.0, 8.0, 9.0]
const infinity = F64.infinity()

expect of(8.0, one_to_nine, :greater, 0.0) == 0.3
expect of(8.0, one_to_nine, :less, 0.0) == 0.9
expect of(8.0, one_to_nine, :two_sided, 0.0) == 0.6
expect of(2.0, one_to_nine, :two_sided, 0.0) == 0.6
expect of(5.0, one_to_nine, :two_sided, 0.0) == 1.0
expect of(99.0, one_to_nine, :greater, 1e-9) == 0.1

test "statistics that differ only by rounding are tied" {
  expect of(0.1 + 0.2, [0.3, 0.3, 0.0], :greater, 1e-9) == 0.75
  expect of(0.3, [0.1 + 0.2, 0.1 + 0.2, 1.0], :less, 1e-9) == 0.75
  expect of(0.1 + 0.2, [0.3, 0.3, 0.0], :greater, 0.0) == 0.25
}

test "rounding error around zero is a tie too" {
  expect of(0.1 + 0.2 - 0.3, [0.0, -1.0, 1.0], :greater, 1e-9) == 0.75
  expect of(0.1 + 0.2 - 0.3, [0.0, 0.0, -1.0], :greater, 1e-9) == 0.75
  expect of(1e-6, [0.0, -1e9, 1e9], :greater, 1e-9) == 0.75
}

test "tiny statistics and huge outliers don't make false ties" {
  expect of(8e-30, one_to_nine.map(value => value * 1e-30), :greater, 1e-9) == 0.3
  expect of(2.0, [1.0, 1.0, 1e300], :greater, 1e-9) == 0.5
}

test "infinite statistics are ranked like any others" {
  expect of(infinity, [1.0, infinity, -infinity], :greater, 1e-9) == 0.5
  expect of(2.0, [1.0, infinity, infinity], :greater, 1e-9) == 0.75
  expect of(2.0, [-infinity], :greater, 1e-9) == 0.5
}

test "a statistic that shuffling never changes is no evidence" (
  value: F64,
  tolerance: TieTolerance,
) {
  if value.is_nan() { return }  // It's refused before it gets here.
  expect of(value, [value; 5], each(Alternative.all), tolerance) == 1.0
}
