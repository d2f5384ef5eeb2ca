import resample { Level, Problem, Stream }
import ./helpers { Singular, mean }

const waits = [12.0, 15.5, 9.0, 21.0, 14.0, 11.5, 30.0, 13.0]

// These values come from a separate implementation in Python, and must never change.
test "an interval is the same in every release" {
  interval = resample.bootstrap_interval(Stream.new(2027).child("ann"), waits, mean)
  expect (interval.observed, interval.low, interval.high) == (15.75, 11.9375, 20.5625)
  expect "{interval.path}" == "2027/ann" and interval.level == 0.95
}

test "an interval is at 95% with 9,999 replicates by default" {
  stream = Stream.new(2027)
  expect resample.bootstrap_interval(stream, waits, mean)
    == resample.bootstrap_interval(stream, waits, mean, 0.95, 9999)
}

test "an interval uses and reports the level that it was given" {
  cases: [(Level, Int)] = [(0.5, 50), (0.9, 10), (0.99, 1)]
  (level, rank) = each(cases)
  interval = resample.bootstrap_interval(Stream.new(1), waits, mean, level, 199)
  ordered = interval.distribution.sorted()
  expect (interval.low, interval.high) == (ordered[rank - 1], ordered[199 - rank])
  expect interval.level == level
}

test "an interval's path reproduces it" (seed: u64, name: Text) {
  var stream = Stream.new(seed).child(name)
  _ = stream.next()
  interval = resample.bootstrap_interval(stream, waits, mean, replicates: 39)
  expect resample.bootstrap_interval(Stream.at(interval.path), waits, mean, replicates: 39)
    == interval
}

test "each replicate can be drawn alone, and more of them don't shift it" (seed: u64) {
  stream = Stream.new(seed)
  alone = List.filled_by(50, n => mean(resample.bootstrap(stream, waits, n).values))
  expect resample.bootstrap_interval(stream, waits, mean, replicates: 40).distribution
    == alone[..40]
  expect resample.bootstrap_interval(stream, waits, mean, replicates: 50).distribution == alone
}

// The percentile method runs a little narrow on small samples, so about 79% is expected.
test "80% intervals cover the true mean about that often" {
  var covered = 0
  for trial in 0..300 {
    var stream = Stream.new(1).child("{trial}")
    rolls = List.filled_by(30, _ => F64(1 + stream.below(6)))
    interval = resample.bootstrap_interval(stream, rolls, mean, 0.8, 99)
    if interval.low <= 3.5 <= interval.high { covered += 1 }
  }

  expect 216 <= covered <= 258
}

test "an interval that would mean nothing is refused" {
  stream = Stream.new(1)
  expect resample.bootstrap_interval(stream, waits[..0], mean) fails :empty_dataset
  expect resample.bootstrap_interval(stream, waits, mean, 0.95, 38) fails :too_few_replicates(39)
  expect resample.bootstrap_interval(stream, [1.0, F64.nan()], mean) fails :nan_for_dataset
}

test "a NaN that can't be left out is reported with the replicate that caused it" {
  stream = Stream.new(1)
  third = resample.bootstrap(stream, waits, 2).values
  expect resample.bootstrap_interval(
    stream,
    waits,
    rows => if rows == third { F64.nan() } else { 0.0 },
    replicates: 99,
  ) fails :nan_for_replicate(2)
}

test "a statistic's own failure reaches the caller" {
  expect resample.bootstrap_interval(Stream.new(1), waits, rows => {
    if rows[0] == rows[1] { fail Singular {} }
    rows[0]
  }) fails Singular {}
}

test "a statistic's failure on the dataset itself reaches the caller" {
  expect resample.bootstrap_interval(Stream.new(1), waits, rows => {
    if rows == waits { fail Singular {} }
    rows[0]
  }, replicates: 39) fails Singular {}
}

fn refusal_of(dataset: [F64]) -> Text {
  _ = resample.bootstrap_interval(Stream.new(1), dataset, mean) catch problem { return "{problem}" }
  "no refusal"
}

expect refusal_of(waits[..0]) == "the dataset, or one of its groups, is empty"
expect refusal_of([1.0, F64.nan()]) == "the statistic of the dataset is NaN"
expect "{Problem.nan_for_replicate(7)}" == "the statistic of replicate 7 is NaN"
expect "{Problem.too_few_replicates(39)}" == "this confidence level needs at least 39 replicates"
