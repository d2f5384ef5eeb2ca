// `permutation_test` and `two_sample_test`. The other three tests have files of their own.
import resample { Alternative, Stream }
import ./helpers { Singular, control, is_close, mean, mean_difference, singular_if, treated }

fn trend(values: [F64]) -> F64 { mean(List.filled_by(values.size, i => F64(i) * values[i])) }

// These values come from a separate implementation in Python that uses exact fractions, and must
// never change.
test "a p-value is the same in every release" {
  ann = Stream.new(2027).child("ann")
  outcome = resample.two_sample_test(ann, treated, control, mean_difference)
  expect outcome.observed == 5.5 and outcome.p_value == 0.0498 and "{outcome.path}" == "2027/ann"
  expect resample.two_sample_test(ann, treated, control, mean_difference, :greater).p_value
    == 0.0249
  expect resample.two_sample_test(ann, treated, control, mean_difference, :less).p_value == 0.983
}

// These values come from the owner, and must never change.
test "shuffles whose statistic is infinite are ranked like any others" {
  stream = Stream.new(2027).child("risk")
  (first, second) = ([1.0, 1.0, 1.0, 0.0, 0.0], [1.0, 0.0, 0.0, 0.0, 0.0])
  cases: [(Alternative, F64)] = [(:greater, 0.242), (:less, 0.975), (:two_sided, 0.484)]
  (alternative, p) = each(cases)
  outcome =
    resample.two_sample_test(stream, first, second, (a, b) => mean(a) / mean(b), alternative, 999)
  expect is_close(outcome.observed, 3.0) and outcome.p_value == p
  expect outcome.distribution.count(value => value == F64.infinity()) == 25
}

test "tests of one sample and of two are two-sided with 9,999 shuffles by default" {
  stream = Stream.new(2027)
  expect resample.permutation_test(stream, control, trend)
    == resample.permutation_test(stream, control, trend, :two_sided, 9999)
  expect resample.two_sample_test(stream, treated, control, mean_difference)
    == resample.two_sample_test(stream, treated, control, mean_difference, :two_sided, 9999)
}

test "tests of one sample and of two report the alternative that they were given" {
  stream = Stream.new(1)
  alternative = each(Alternative.all)
  one_sample = resample.permutation_test(stream, control, trend, alternative, 5)
  two_sample = resample.two_sample_test(stream, treated, control, mean_difference, alternative, 5)
  expect one_sample.alternative == alternative and two_sample.alternative == alternative
}

test "a test's path reproduces it" (seed: u64, name: Text, alternative: Alternative) {
  var stream = Stream.new(seed).child(name)
  _ = stream.next()
  outcome = resample.permutation_test(stream, control, trend, alternative, 20)
  expect resample.permutation_test(Stream.at(outcome.path), control, trend, alternative, 20)
    == outcome
}

test "each shuffle can be drawn alone, and more of them don't shift it" (seed: u64) {
  stream = Stream.new(seed)
  alone = List.filled_by(20, n => trend(resample.shuffle(stream, control, n).values))
  expect resample.permutation_test(stream, control, trend, permutations: 5).distribution
    == alone[..5]
  expect resample.permutation_test(stream, control, trend, permutations: 20).distribution == alone
}

test "overwhelming evidence gives the smallest p-value, and not zero" {
  rising = List.filled_by(30, i => F64(i))
  expect resample.permutation_test(Stream.new(1), rising, trend, :greater, 99).p_value == 0.01
  expect resample.permutation_test(Stream.new(1), rising, trend, :two_sided, 99).p_value == 0.02
}

// 50 are expected, with a standard deviation of 7.
test "groups that don't differ are called significant at 10% about a tenth of the time" {
  var alarms = 0
  for trial in 0..500 {
    var stream = Stream.new(1).child("{trial}")
    noise = List.filled_by(20, _ => F64(stream.below(1_000_000)))
    outcome =
      resample.two_sample_test(stream, noise[..8], noise[8..], mean_difference, permutations: 39)
    if outcome.p_value <= 0.1 { alarms += 1 }
  }

  expect 30 <= alarms <= 70
}

test "a test that would mean nothing is refused" {
  stream = Stream.new(1)
  expect resample.permutation_test(stream, control[..0], trend) fails :empty_dataset
  expect resample.two_sample_test(
    stream,
    treated[..0],
    control,
    mean_difference,
  ) fails :empty_dataset
  expect resample.two_sample_test(
    stream,
    treated,
    control[..0],
    mean_difference,
  ) fails :empty_dataset
  expect resample.permutation_test(stream, [F64.nan()], trend) fails :nan_for_dataset
  expect resample.permutation_test(stream, control, rows => if rows == control {
    0.0
  } else {
    F64.nan()
  }) fails :nan_for_replicate(0)
}

test "a statistic's own failure reaches the caller, from the dataset or from a shuffle" {
  stream = Stream.new(1)
  on_dataset = each(true, false)
  expect resample.permutation_test(
    stream,
    treated,
    rows => singular_if((rows == treated) == on_dataset),
    permutations: 3,
  ) fails Singular {}
  expect resample.two_sample_test(
    stream,
    treated,
    control,
    (a, _) => singular_if((a == treated) == on_dataset),
    permutations: 3,
  ) fails Singular {}
}
