// Runs each analysis on a million rows, and on a million resamples, in a built program.
import resample { Stream }

fn mean(values: [F64]) -> F64 { values.sum() / F64(values.size) }

fn mean_difference(first: [F64], second: [F64]) -> F64 { mean(first) - mean(second) }

data Mismatch { what: Text }

fn confirm(holds: Bool, what: Str) {
  if not holds { fail Mismatch { what } }
}

fn main() {
  stream = Stream.new(2027)
  rows = List.filled_by(1_000_000, i => F64(i))

  // The mean's standard error is 289, so the interval should be about 1,130 wide.
  wide = resample.bootstrap_interval(stream, rows, mean, replicates: 199)
  confirm(wide.low < 499_999.5 < wide.high, "the interval holds the mean")
  confirm(900.0 < wide.high - wide.low < 1400.0, "the interval is as wide as theory says")

  confirm(resample.shuffle(stream, rows, 0).values.sorted() == rows, "a shuffle keeps every row")

  halves =
    resample.two_sample_test(stream, rows[..500_000], rows[500_000..], mean_difference, :less, 99)
  confirm(halves.p_value == 0.01, "no shuffle is as extreme as the sorted rows")

  // The mean of two draws from 0 and 1 is 0 a quarter of the time, and 1 a quarter of the time.
  coin = resample.bootstrap_interval(stream, rows[..2], mean, level: 0.51, replicates: 1_000_000)
  confirm(coin.low == 0.0 and coin.high == 1.0, "each tail holds more than 24.5% of the means")

  // One of the 20 ways to split six rows is this extreme.
  small = resample.two_sample_test(stream, rows[..3], rows[3..6], mean_difference, :less, 1_000_000)
  confirm((small.p_value - 0.05).abs() < 0.001, "the p-value approaches the exact one")
}
