// Runs each analysis on a million rows, and on a million resamples, in a built program.
import resample { Group, Stream }
import ./helpers { confirm, mean, mean_difference }

fn leading_mean(groups: [Group<F64>]) -> F64 { mean(groups.map(group => group.rows[0])) }

fn main() {
  stream = Stream.new(2027)
  rows = List.filled_by(1_000_000, i => F64(i))

  // The mean's standard error is 289, so the interval should be about 1,130 wide.
  wide = resample.bootstrap_interval(stream, rows, mean, replicates: 199)
  confirm(wide.low < 499_999.5 < wide.high, "the interval holds the mean")
  confirm(900.0 < wide.high - wide.low < 1400.0, "the interval is as wide as theory says")

  confirm(resample.shuffle(stream, rows, 0).values.sorted() == rows, "a shuffle keeps every row")

  halves =
    resample.two_sample_test(stream, rows[..500_000], rows[500_000..], mean_difference, :less, 99)
  confirm(halves.p_value == 0.01, "no shuffle is as extreme as the sorted rows")

  // The mean of two draws from 0 and 1 is 0 a quarter of the time, and 1 a quarter of the time.
  coin = resample.bootstrap_interval(stream, rows[..2], mean, level: 0.51, replicates: 1_000_000)
  confirm(coin.low == 0.0 and coin.high == 1.0, "each tail holds more than 24.5% of the means")

  // One of the 20 ways to split six rows is this extreme.
  small = resample.two_sample_test(stream, rows[..3], rows[3..6], mean_difference, :less, 1_000_000)
  confirm((small.p_value - 0.05).abs() < 0.001, "the p-value approaches the exact one")

  // One resample in 256 has only the first of four rows, so about 3,900 are 0 / 0.
  ratio = resample.bootstrap_interval(
    stream,
    rows[..4],
    drawn => mean(drawn) / mean(drawn),
    replicates: 1_000_000,
  )
  confirm(3650 < ratio.left_out.size < 4150, "the NaNs are left out")
  confirm(ratio.distribution.size + ratio.left_out.size == 1_000_000, "the others are kept")

  run_grouped(stream, rows)
  run_incomplete(stream, rows)
}

fn run_grouped(stream: Stream, rows: [F64]) {
  // The difference's standard error is 289 too.
  gap = resample.two_sample_interval(
    stream,
    rows[500_000..],
    rows[..500_000],
    mean_difference,
    replicates: 199,
  )
  confirm(gap.low < 500_000.0 < gap.high, "the interval holds the difference")
  confirm(900.0 < gap.high - gap.low < 1400.0, "the two-sample interval is as wide as theory says")

  pairs = resample.paired_test(stream, rows[..500_000], rows[500_000..], mean_difference, :less, 9)
  confirm(pairs.p_value == 0.1, "no shuffle of the pairs is as extreme as the sorted rows")

  // Comparing every name with every other would take minutes here.
  groups = List.filled_by(250_000, i => Group { name: "site {i}", rows: rows[4 * i..4 * i + 4] })
  strata = resample.grouped_interval(stream, groups, leading_mean, level: 0.8, replicates: 9)
  confirm(
    499_999.48 < strata.low <= strata.high < 499_999.52,
    "rows are picked within their groups",
  )

  blocks = resample.within_groups_test(stream, groups, leading_mean, :less, 9)
  confirm(blocks.p_value == 0.1, "no shuffle within groups is as extreme as the sorted rows")

  // One of the 8 ways to swap three pairs is this extreme.
  few = resample.paired_test(stream, rows[..3], rows[3..6], mean_difference, :less, 1_000_000)
  confirm((few.p_value - 0.125).abs() < 0.0015, "the paired p-value approaches the exact one")
}

fn run_incomplete(stream: Stream, rows: [F64]) {
  // Half of the pairs lack a first measurement, a third lack a second, and a third are complete.
  first: List<F64?> = List.filled_by(500_000, i => if i % 2 == 0 { none } else { rows[i] })
  second: List<F64?> = List.filled_by(500_000, i => if i % 3 == 0 { none } else { rows[i] + 1.0 })
  pairs = resample.complete_pairs_test(stream, first, second, mean_difference, :less, 9)
  confirm(pairs.pairs_used == 166_667, "the complete pairs are used")
  confirm(pairs.left_out.size == 333_333, "the other pairs are reported")
  confirm((pairs.observed + 1.0).abs() < 1e-9, "each row stays with its partner")
  confirm(pairs.p_value == 0.1, "no shuffle of the complete pairs is as extreme")
}
