import resample { Group, Level, Problem, Stream }
import ./helpers { Singular, control, group, is_close, mean, mean_difference, singular_if, treated }

const strata = [
  group("a", [12.0, 15.0, 11.0, 18.0]),
  group("b", [30.0, 26.0, 35.0]),
  group("c", [7.0, 9.0, 8.0, 6.0, 10.0]),
]

fn weighted_mean(groups: [Group<F64>]) -> F64 {
  0.5 * mean(groups[0].rows) + 0.3 * mean(groups[1].rows) + 0.2 * mean(groups[2].rows)
}

// The values in these two tests come from the owner, and must never change.
test "a grouped interval is the same in every release" {
  interval = resample.grouped_interval(Stream.new(7), strata, weighted_mean, 0.9, 999)
  expect is_close(interval.observed, 17.7)
  expect is_close(interval.low, 16.09) and is_close(interval.high, 19.285)
  expect "{interval.path}" == "7" and interval.level == 0.9
}

test "a two-sample interval is the same in every release, and is that of two named groups" {
  stream = Stream.new(2027).child("ann").child("gap")
  interval = resample.two_sample_interval(stream, treated, control, mean_difference)
  expect is_close(interval.observed, 5.5)
  expect is_close(interval.low, 23.0 / 15.0) and is_close(interval.high, 289.0 / 30.0)
  expect "{interval.path}" == "2027/ann/gap"
  expect interval.level == 0.95 and interval.distribution.size == 9999

  named = [group("first", treated), group("second", control)]
  expect interval
    == resample.grouped_interval(stream, named, both => mean_difference(both[0].rows, both[1].rows))
}

test "a two-sample interval uses and reports the options that it was given" {
  cases: [(Level, Int)] = [(0.5, 50), (0.9, 10), (0.99, 1)]
  (level, rank) = each(cases)
  interval =
    resample.two_sample_interval(Stream.new(1), treated, control, mean_difference, level, 199)
  ordered = interval.distribution.sorted()
  expect (interval.low, interval.high) == (ordered[rank - 1], ordered[199 - rank])
  expect interval.level == level
}

test "each replicate is the grouped bootstrap of its number" (seed: u64) {
  stream = Stream.new(seed)
  alone =
    List.filled_by(5, n => weighted_mean(resample.grouped_bootstrap(stream, strata, n).values))
  expect resample.grouped_interval(stream, strata, weighted_mean, 0.5, 5).distribution == alone
}

test "a statistic gets the groups in the caller's order, with their names" {
  interval = resample.grouped_interval(
    Stream.new(1),
    strata.reversed(),
    groups => singular_if(groups.map(one => one.name) != ["c", "b", "a"]),
    replicates: 39,
  )
  expect interval.distribution.size == 39
}

// This is why README.md warns about very small groups.
test "groups of a single row are accepted, and give an interval with no width" {
  interval =
    resample.two_sample_interval(Stream.new(1), [5.0], [3.0], mean_difference, replicates: 39)
  expect (interval.low, interval.high) == (2.0, 2.0)
}

// The groups have one size, so picking their rows in step would show. About 79% is expected.
test "80% two-sample intervals cover the true difference about that often" {
  var covered = 0
  for trial in 0..200 {
    var stream = Stream.new(1).child("{trial}")
    rolls = List.filled_by(60, _ => F64(1 + stream.below(6)))
    (first, second) = (rolls[..30].sorted(), rolls[30..].sorted())
    interval = resample.two_sample_interval(stream, first, second, mean_difference, 0.8, 49)
    if interval.low <= 0.0 <= interval.high { covered += 1 }
  }

  expect 141 <= covered <= 175
}

test "a grouped interval that would mean nothing is refused" {
  stream = Stream.new(1)
  repeated = [group("x", [1.0]), group("y", [2.0]), group("x", [3.0])]
  with_empty = [group("x", [1.0, 2.0]), group("y", [])]
  expect resample.grouped_interval(stream, repeated, weighted_mean) fails :repeated_group_name("x")
  expect resample.grouped_interval(stream, with_empty, weighted_mean) fails :empty_group("y")
  expect resample.grouped_interval(stream, strata[..0], weighted_mean) fails :empty_dataset
  expect resample.grouped_interval(stream, strata, _ => 0.0, 0.95, 38) fails :too_few_replicates(39)
  expect resample.grouped_interval(stream, strata, _ => F64.nan()) fails :nan_for_dataset
}

test "a grouped interval accepts names that differ in case" {
  groups = [group("Ann", [1.0]), group("ann", [2.0])]
  expect resample.grouped_interval(Stream.new(1), groups, _ => 0.0, replicates: 39) succeeds
}

test "a two-sample interval names the list that's empty" {
  (stream, empty) = (Stream.new(1), List<F64>())
  expect resample.two_sample_interval(stream, empty, control, mean_difference) fails :empty_group(
    "first"
  )
  expect resample.two_sample_interval(stream, treated, empty, mean_difference) fails :empty_group(
    "second"
  )
}

test "a NaN that can't be left out is reported with the grouped bootstrap that caused it" {
  stream = Stream.new(1)
  third = resample.grouped_bootstrap(stream, strata, 2).values
  expect resample.grouped_interval(
    stream,
    strata,
    groups => if groups == third { F64.nan() } else { 0.0 },
    replicates: 99,
  ) fails :nan_for_replicate(2)
}

test "a statistic's own failure reaches the caller, from the groups or from a bootstrap" {
  stream = Stream.new(1)
  on_dataset = each(true, false)
  expect resample.grouped_interval(
    stream,
    strata,
    groups => singular_if((groups == strata) == on_dataset),
    replicates: 39,
  ) fails Singular {}
  expect resample.two_sample_interval(
    stream,
    treated,
    control,
    (a, _) => singular_if((a == treated) == on_dataset),
    replicates: 39,
  ) fails Singular {}
}

expect "{Problem.empty_group("south side")}" == `the group "south side" is empty`
