import json { Json }
import resample { Count, Group, Interval, Level, SeedPath, Stream }
import ./helpers { Singular, group, is_close, mean, singular_if }

// A resample that repeats one of these rows has no spread, so its correlation is NaN.
const points = [(24.0, 3.0), (31.0, 5.0), (28.0, 4.0), (35.0, 8.0), (27.0, 6.0), (22.0, 1.0)]

fn correlation(rows: [(F64, F64)]) -> F64 {
  (x_mean, y_mean) = (mean(rows.map(row => row.0)), mean(rows.map(row => row.1)))
  var xy = 0.0, xx = 0.0, yy = 0.0
  for (x, y) in rows {
    xy += (x - x_mean) * (y - y_mean)
    xx += (x - x_mean) * (x - x_mean)
    yy += (y - y_mean) * (y - y_mean)
  }

  xy / (xx * yy).sqrt()
}

// Each 1 is a person who fell ill. A resample of either list may have none of them.
const exposed = [1.0, 1.0, 1.0, 0.0, 0.0, 0.0, 0.0, 0.0, 0.0, 0.0]
const unexposed = [1.0, 1.0, 0.0, 0.0, 0.0, 0.0, 0.0, 0.0, 0.0, 0.0]

fn risk_ratio(first: [F64], second: [F64]) -> F64 { mean(first) / mean(second) }

test "every student in a class gets an interval for the correlation of six rows" {
  set_time_limit(120s)
  for student in 0..100 {
    stream = Stream.new(2027).child("student{student}")
    expect resample.bootstrap_interval(stream, points, correlation) succeeds
  }
}

// The values in these six tests come from the owner, and must never change.
test "NaN replicates are left out and reported, and the printed path repeats that" {
  interval = resample.bootstrap_interval(Stream.new(2027).child("student0"), points, correlation)
  expect is_close(interval.low, 0.3713906764) and is_close(interval.high, 1.0)
  expect interval.left_out == [5272, 7616, 8076] and interval.distribution.size == 9996

  path = SeedPath.read("{interval.path}") else panic("a printed path reads back")
  expect resample.bootstrap_interval(Stream.at(path), points, correlation) == interval
}

test "an interval with no NaN leaves nothing out" {
  interval = resample.bootstrap_interval(Stream.new(2027).child("student2"), points, correlation)
  expect is_close(interval.low, 0.3656362121) and is_close(interval.high, 1.0)
  expect interval.left_out.is_empty() and interval.distribution.size == 9999
}

// The 998 that are kept make k 49, where all 999 would make it 50.
test "the ends are ranked among the replicates that were kept" {
  interval = resample.bootstrap_interval(Stream.new(35), points, correlation, 0.9, 999)
  expect interval.left_out == [154]
  expect is_close(interval.low, 0.5612665688) and is_close(interval.high, 0.9964517925)
}

test "1 in 100 can be left out, but no more, and not if the level needs them" {
  (stream, rows) = (Stream.new(3), points[..4])
  interval = resample.bootstrap_interval(stream, rows, correlation, 0.5, 100)
  expect is_close(interval.low, 0.9712451401) and is_close(interval.high, 1.0)
  expect interval.left_out == [7]
  expect resample.bootstrap_interval(stream, rows, correlation, 0.5, 99) fails :nan_for_replicate(7)
  expect resample.bootstrap_interval(stream, rows, correlation, 0.99, 199) fails :nan_for_replicate(
    7
  )
}

test "a ratio of 0 to 0 is left out, and an infinite one is still ranked" {
  stream = Stream.new(2027).child("risk")
  cases: [(Level, F64, F64)] = [(0.95, 0.0, F64.infinity()), (0.5, 1.0, 3.0)]
  (level, low, high) = each(cases)

  interval = resample.two_sample_interval(stream, exposed, unexposed, risk_ratio, level, 999)
  expect interval.left_out == [481, 764]
  expect is_close(interval.low, low) and (interval.high == high or is_close(interval.high, high))

  named = [group("first", exposed), group("second", unexposed)]
  expect interval == resample.grouped_interval(
    stream,
    named,
    both => risk_ratio(both[0].rows, both[1].rows),
    level,
    999,
  )
}

test "groups with other names leave out other replicates" {
  interval = resample.grouped_interval(
    Stream.new(2027).child("risk"),
    [group("exposed", exposed), group("unexposed", unexposed)],
    both => risk_ratio(both[0].rows, both[1].rows),
    0.5,
    999,
  )
  expect is_close(interval.low, 1.0) and is_close(interval.high, 3.0)
  expect interval.left_out == [187, 292, 530, 808, 840] and interval.distribution.size == 994
}

test "a statistic's own failure isn't left out, even after a NaN that is" {
  stream = Stream.new(1)
  rows = List.filled_by(12, i => i)
  third = resample.bootstrap(stream, rows, 2).values
  fifth = resample.bootstrap(stream, rows, 4).values
  expect resample.bootstrap_interval(stream, rows, drawn => {
    if drawn == third { F64.nan() } else { singular_if(drawn == fifth) }
  }) fails Singular {}
}

// Logs each call, so that a test can count them.
fn nan_unless_in_order(rows: [Int]) -> F64 {
  Log.line("the statistic was called")
  if rows == digits[..12] { 0.0 } else { F64.nan() }
}

// The dataset makes one call. 99 of 9,999 replicates can be left out, so the 100th is the last.
test "an interval stops as soon as it has more NaNs than it can leave out" {
  expect resample.bootstrap_interval(
    Stream.new(1),
    digits[..12],
    nan_unless_in_order,
  ) fails :nan_for_replicate(0)
  expect Log.line.calls.size == 101
}

test "a test stops at its first NaN" {
  expect resample.permutation_test(
    Stream.new(1),
    digits[..12],
    nan_unless_in_order,
  ) fails :nan_for_replicate(0)
  expect Log.line.calls.size == 2
}

data Submission { interval: Interval }
Submission is Json

test "an interval with infinite values and replicates left out reads back from JSON as equal" {
  stream = Stream.new(2027).child("risk")
  interval = resample.two_sample_interval(stream, exposed, unexposed, risk_ratio, 0.5, 999)
  expect interval.left_out == [481, 764] and interval.distribution.has(F64.infinity())

  read_back = json.decode<Submission>(json.encode(Submission { interval })).interval
  expect read_back == interval and read_back.left_out == [481, 764]
}

test "an interval that was saved without `left_out` reads back with none left out" {
  saved =
    `{"interval":{"observed":2,"low":1,"high":3,"level":0.5,"distribution":[3,1,2],"path":"7"}}`
  expect json.decode<Submission>(saved).interval.left_out.is_empty()
}

type Kind = one_sample | two_sample | grouped
type Spot = Int where 0 <= it < 400

const digits = [0, 1, 2, 3, 4, 5, 6, 7, 8, 9, 10, 11, 12, 13, 14, 15]

// Returns the rows that one replicate of `interval_by` gives its statistic.
fn rows_of(kind: Kind, stream: Stream, replicate: Size) -> List<Int> {
  if kind == :one_sample { return resample.bootstrap(stream, digits, replicate).values }
  resample.bootstrap(stream.child("first"), digits[..8], replicate).values
    + resample.bootstrap(stream.child("second"), digits[8..], replicate).values
}

fn interval_by(
  kind: Kind,
  stream: Stream,
  statistic: readonly fn([Int]) -> F64,
  level: Level,
  count: Count,
) -> Interval {
  (first, second) = (digits[..8], digits[8..])
  groups = [Group { name: "first", rows: first }, Group { name: "second", rows: second }]
  match kind {
    :one_sample => resample.bootstrap_interval(stream, digits, statistic, level, count)
    :two_sample =>
      resample.two_sample_interval(stream, first, second, (a, b) => statistic(a + b), level, count)
    :grouped => resample.grouped_interval(
      stream,
      groups,
      both => statistic(both[0].rows + both[1].rows),
      level,
      count,
    )
  }
}

// This is infinite for some resamples, which have to be kept.
fn score(rows: [Int], undefined: [List<Int>]) -> F64 {
  if undefined.any(other => other == rows) { return F64.nan() }
  F64(rows.sum()) / F64((rows[0] + rows[1]) % 7)
}

// The counts are on both sides of each limit: 1 in 100, and the 199 that a level of 0.99 needs.
test "every kind of interval follows README's rule, wherever its NaNs fall" (
  seed: u64,
  kind: Kind,
  spots: [Spot; 4],
) {
  stream = Stream.new(seed)
  cases: [(Level, Count)] = [
    (0.5, 99),
    (0.5, 100),
    (0.9, 299),
    (0.9, 300),
    (0.99, 199),
    (0.99, 200),
  ]
  (level, count) = each(cases)
  undefined = spots[..each(0..=4)].map(spot => rows_of(kind, stream, spot % count))

  var kept = List<F64>(), nans = List<Size>()
  for n in 0..count {
    value = score(rows_of(kind, stream, n), undefined)
    if value.is_nan() { nans.push(n) } else { kept.push(value) }
  }

  k = (kept.size + 1) * (1_000_000 - level.units) / 2_000_000
  if 100 * nans.size > count or k == 0 {
    expect interval_by(
      kind,
      stream,
      rows => score(rows, undefined),
      level,
      count,
    ) fails :nan_for_replicate(n) and n == nans[0]
    return
  }

  interval = interval_by(kind, stream, rows => score(rows, undefined), level, count)
  expect interval.distribution == kept and interval.left_out == nans
  ordered = kept.sorted()
  expect (interval.low, interval.high) == (ordered[k - 1], ordered[kept.size - k])
}
