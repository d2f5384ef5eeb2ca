import resample { Count, Group, Interval, Level, Stream }
import ./helpers { mean }

// A resample that repeats one of these rows has no spread, so its correlation is NaN.
const points = [(24.0, 3.0), (31.0, 5.0), (28.0, 4.0), (35.0, 8.0), (27.0, 6.0), (22.0, 1.0)]

fn correlation(rows: [(F64, F64)]) -> F64 {
  (x_mean, y_mean) = (mean(rows.map(row => row.0)), mean(rows.map(row => row.1)))
  var xy = 0.0, xx = 0.0, yy = 0.0
  for (x, y) in rows {
    xy += (x - x_mean) * (y - y_mean)
    xx += (x - x_mean) * (x - x_mean)
    yy += (y - y_mean) * (y - y_mean)
  }

  xy / (xx * yy).sqrt()
}

test "every student in a class gets an interval for the correlation of six rows" {
  set_time_limit(120s)
  for student in 0..100 {
    stream = Stream.new(2027).child("student{student}")
    expect resample.bootstrap_interval(stream, points, correlation) succeeds
  }
}

type Kind = one_sample | two_sample | grouped
type Spot = Int where 0 <= it < 400

const digits = [0, 1, 2, 3, 4, 5, 6, 7, 8, 9, 10, 11, 12, 13, 14, 15]

// Returns the rows that one replicate of `interval_by` gives its statistic.
fn rows_of(kind: Kind, stream: Stream, replicate: Size) -> List<Int> {
  if kind == :one_sample { return resample.bootstrap(stream, digits, replicate).values }
  resample.bootstrap(stream.child("first"), digits[..8], replicate).values
    + resample.bootstrap(stream.child("second"), digits[8..], replicate).values
}

fn interval_by(
  kind: Kind,
  stream: Stream,
  statistic: readonly fn([Int]) -> F64,
  level: Level,
  count: Count,
) -> Interval {
  (first, second) = (digits[..8], digits[8..])
  groups = [Group { name: "first", rows: first }, Group { name: "second", rows: second }]
  match kind {
    :one_sample => resample.bootstrap_interval(stream, digits, statistic, level, count)
    :two_sample =>
      resample.two_sample_interval(stream, first, second, (a, b) => statistic(a + b), level, count)
    :grouped => resample.grouped_interval(
      stream,
      groups,
      both => statistic(both[0].rows + both[1].rows),
      level,
      count,
    )
  }
}

// This is infinite for some resamples, which have to be kept.
fn score(rows: [Int], undefined: [List<Int>]) -> F64 {
  if undefined.any(other => other == rows) { return F64.nan() }
  F64(rows.sum()) / F64((rows[0] + rows[1]) % 7)
}

// The counts are on both sides of each limit: 1 in 100, and the 199 that a level of 0.99 needs.
test "every kind of interval follows README's rule, wherever its NaNs fall" (
  seed: u64,
  kind: Kind,
  spots: [Spot; 4],
) {
  stream = Stream.new(seed)
  cases: [(Level, Count)] = [
    (0.5, 99),
    (0.5, 100),
    (0.9, 299),
    (0.9, 300),
    (0.99, 199),
    (0.99, 200),
  ]
  (level, count) = each(cases)
  undefined = spots[..each(0..=4)].map(spot => rows_of(kind, stream, spot % count))

  var kept = List<F64>(), nans = List<Size>()
  for n in 0..count {
    value = score(rows_of(kind, stream, n), undefined)
    if value.is_nan() { nans.push(n) } else { kept.push(value) }
  }

  k = (kept.size + 1) * (1_000_000 - level.units) / 2_000_000
  if 100 * nans.size > count or k == 0 {
    expect interval_by(
      kind,
      stream,
      rows => score(rows, undefined),
      level,
      count,
    ) fails :nan_for_replicate(n) and n == nans[0]
    return
  }

  interval = interval_by(kind, stream, rows => score(rows, undefined), level, count)
  expect interval.distribution == kept and interval.left_out == nans
  ordered = kept.sorted()
  expect (interval.low, interval.high) == (ordered[k - 1], ordered[kept.size - k])
}
