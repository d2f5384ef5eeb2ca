import resample { Alternative, SeedPath, Stream, TieTolerance }
import ./helpers { Singular, control, is_close, mean, mean_difference, singular_if, treated }

fn trend(values: [F64]) -> F64 { mean(List.filled_by(values.size, i => F64(i) * values[i])) }

// This is 0 on paper, whatever the values and their order.
fn covariance_with_constant(values: [F64]) -> F64 {
  center = mean(values.sorted())
  mean(values.map(value => 3.7 * (value - center)))
}

// These values come from a separate implementation in Python that uses exact fractions, and must
// never change.
test "a p-value is the same in every release" {
  ann = Stream.new(2027).child("ann")
  outcome = resample.two_sample_test(ann, treated, control, mean_difference)
  expect outcome.observed == 5.5 and outcome.p_value == 0.0498 and "{outcome.path}" == "2027/ann"
  expect resample.two_sample_test(ann, treated, control, mean_difference, :greater).p_value
    == 0.0249
  expect resample.two_sample_test(ann, treated, control, mean_difference, :less).p_value == 0.983
}

// These values come from the owner, and must never change.
test "shuffles whose statistic is infinite are ranked like any others" {
  stream = Stream.new(2027).child("risk")
  (first, second) = ([1.0, 1.0, 1.0, 0.0, 0.0], [1.0, 0.0, 0.0, 0.0, 0.0])
  cases: [(Alternative, F64)] = [(:greater, 0.242), (:less, 0.975), (:two_sided, 0.484)]
  (alternative, p) = each(cases)
  outcome =
    resample.two_sample_test(stream, first, second, (a, b) => mean(a) / mean(b), alternative, 999)
  expect is_close(outcome.observed, 3.0) and outcome.p_value == p
  expect outcome.distribution.count(value => value == F64.infinity()) == 25
}

test "both tests are two-sided with 9,999 shuffles by default" {
  stream = Stream.new(2027)
  expect resample.permutation_test(stream, control, trend)
    == resample.permutation_test(stream, control, trend, :two_sided, 9999)
  expect resample.two_sample_test(stream, treated, control, mean_difference)
    == resample.two_sample_test(stream, treated, control, mean_difference, :two_sided, 9999)
}

test "both tests report the alternative that they were given" {
  stream = Stream.new(1)
  alternative = each(Alternative.all)
  general = resample.permutation_test(stream, control, trend, alternative, 5)
  grouped = resample.two_sample_test(stream, treated, control, mean_difference, alternative, 5)
  expect general.alternative == alternative and grouped.alternative == alternative
}

// Runs both tests on the rows 1 and 1 - gap, with the first row as the statistic. The scale of a
// tie is then 1, and the p-value is 1 only if the two rows tie.
fn ties_at(gap: F64, tolerance: TieTolerance) -> (Bool, Bool) {
  stream = Stream.new(1)
  pair = [1.0, 1.0 - gap]
  general = resample.permutation_test(stream, pair, rows => rows[0], :greater, 20, tolerance)
  grouped =
    resample.two_sample_test(stream, pair[..1], pair[1..], (a, _) => a[0], :greater, 20, tolerance)
  (general.p_value == 1.0, grouped.p_value == 1.0)
}

fn ties_by_default_at(gap: F64) -> (Bool, Bool) {
  stream = Stream.new(1)
  pair = [1.0, 1.0 - gap]
  general = resample.permutation_test(stream, pair, rows => rows[0], :greater, 20)
  grouped = resample.two_sample_test(stream, pair[..1], pair[1..], (a, _) => a[0], :greater, 20)
  (general.p_value == 1.0, grouped.p_value == 1.0)
}

test "both tests have a tie tolerance of 1e-9 by default" {
  expect resample.default_tie_tolerance == 1e-9
  expect ties_by_default_at(0.9999e-9) == (true, true)
  expect ties_by_default_at(1.0001e-9) == (false, false)
}

test "both tests use a caller's tolerance, whether it's smaller or larger than the default" {
  tolerance = each(1e-12, 1e-5, 0.9)
  expect ties_at(0.999 * tolerance, tolerance) == (true, true)
  expect ties_at(1.001 * tolerance, tolerance) == (false, false)
}

test "both tests compare exactly with a tolerance of 0" {
  expect ties_at(0.0, 0.0) == (true, true)
  expect ties_at(F64.epsilon() / 2.0, 0.0) == (false, false)  // The float just below 1.
}

test "a test's path reproduces it" (seed: u64, name: Text, alternative: Alternative) {
  var stream = Stream.new(seed).child(name)
  _ = stream.next()
  outcome = resample.permutation_test(stream, control, trend, alternative, 20)
  expect resample.permutation_test(Stream.at(outcome.path), control, trend, alternative, 20)
    == outcome
}

fn test_on(printed: Str) -> resample.PermutationTest {
  path = SeedPath.read(printed) else panic("the path is valid")
  resample.two_sample_test(Stream.at(path), treated, control, mean_difference)
}

// This is why README.md tells graders to copy a path exactly.
test "a trailing full stop or slash, or a lost letter, names another stream" {
  student = test_on("2027/ann/effect")
  expect student.p_value == 0.0522 and test_on("2027/ann/effect.").p_value == 0.0446
  expect test_on(each("2027/ann/effect/", "2027/ann/effec")).distribution != student.distribution
}

test "each shuffle can be drawn alone, and more of them don't shift it" (seed: u64) {
  stream = Stream.new(seed)
  alone = List.filled_by(20, n => trend(resample.shuffle(stream, control, n).values))
  expect resample.permutation_test(stream, control, trend, permutations: 5).distribution
    == alone[..5]
  expect resample.permutation_test(stream, control, trend, permutations: 20).distribution == alone
}

// The sum of squares between groups, where each five rows are a group.
fn between_groups(rows: [F64]) -> F64 {
  overall = mean(rows)
  rows.chunks(5).map(group => 5.0 * (mean(group) - overall).powi(2)).sum()
}

fn p_between_groups(rows: [Int], alternative: Alternative) -> F64 {
  values = rows.map(row => F64(row))
  resample.permutation_test(Stream.new(2027), values, between_groups, alternative).p_value
}

// These two are why README.md says that a sum of squares needs :greater.
test "groups with equal means look different to a two-sided test, and not to :greater" {
  rows = [21, 34, 27, 30, 18, 25, 33, 19, 29, 24, 36, 20, 26, 17, 31]
  expect p_between_groups(rows, :greater) == 1.0
  expect p_between_groups(rows, :two_sided) == 0.0028
}

test "groups with unequal means get twice the right p-value from a two-sided test" {
  rows = [21, 24, 27, 20, 18, 25, 33, 22, 29, 24, 36, 23, 26, 27, 31]
  expect p_between_groups(rows, :greater) == 0.0865
  expect p_between_groups(rows, :two_sided) == 0.173
}

test "overwhelming evidence gives the smallest p-value, and not zero" {
  rising = List.filled_by(30, i => F64(i))
  expect resample.permutation_test(Stream.new(1), rising, trend, :greater, 99).p_value == 0.01
  expect resample.permutation_test(Stream.new(1), rising, trend, :two_sided, 99).p_value == 0.02
}

// Sums of whole numbers are exact, so they show which shuffles of the tenths really tie.
test "rounding doesn't change a p-value" (
  seed: u64,
  first: [u8; 4],
  second: [u8; 4],
  alternative: Alternative,
) {
  stream = Stream.new(seed)
  wholes = (first[..] + second[..]).map(n => F64(980 + Int(n % 8)))
  tenths = wholes.map(n => n / 10.0)
  exact = resample.two_sample_test(
    stream,
    wholes[..4],
    wholes[4..],
    mean_difference,
    alternative,
    50,
    0.0,
  )
  rounded =
    resample.two_sample_test(stream, tenths[..4], tenths[4..], mean_difference, alternative, 50)
  expect rounded.p_value == exact.p_value
}

test "ties survive rounding when most shuffles have a difference of zero" {
  group = [98.3, 98.3, 98.3, 98.0]
  outcome = resample.two_sample_test(Stream.new(0), group, group, mean_difference, :less, 50)
  expect outcome.p_value == 40.0 / 51.0
}

// These four are README.md's cases where the default tolerance misleads, each with its remedy.
test "totals of timestamps tie falsely, unless they're compared exactly or the offset is removed" {
  stream = Stream.new(2027)
  late = treated.map(value => value + 1.8e12)
  early = control.map(value => value + 1.8e12)
  expect resample.two_sample_test(stream, late, early, (a, _) => a.sum(), :greater).p_value == 1.0
  expect resample.two_sample_test(
    stream,
    late,
    early,
    (a, _) => a.sum(),
    :greater,
    9999,
    0.0,
  ).p_value == 0.0241
  expect resample.two_sample_test(stream, treated, control, (a, _) => a.sum(), :greater).p_value
    == 0.0241
}

test "a statistic that's all rounding error looks significant, unless it rounds its own answer" {
  stream = Stream.new(2027)
  column = List.filled_by(20, i => F64(i) * 0.7)
  expect resample.permutation_test(stream, column, covariance_with_constant).p_value == 0.0002
  expect resample.permutation_test(
    stream,
    column,
    covariance_with_constant,
    tie_tolerance: 1e-3,
  ).p_value == 0.0002
  expect resample.permutation_test(
    stream,
    column,
    rows => (covariance_with_constant(rows) * 1e9).round() / 1e9,
  ).p_value == 1.0
}

fn p_of_means(
  first: [F64],
  second: [F64],
  alternative: Alternative,
  tolerance: TieTolerance = resample.default_tie_tolerance,
) -> F64 {
  stream = Stream.new(2027)
  resample.two_sample_test(
    stream,
    first,
    second,
    mean_difference,
    alternative,
    9999,
    tolerance,
  ).p_value
}

test "latitudes lose their ties, unless they're in whole units or the tolerance is larger" {
  first = [51.500004, 51.500004, 51.500004, 51.500005, 51.500004, 51.500005]
  second = [51.500004, 51.500001, 51.500003, 51.500003, 51.500004, 51.500004]
  expect p_of_means(first, second, :two_sided) == 0.046
  expect p_of_means(first, second, :two_sided, 1e-6) == 0.0718

  offset = each(0.0, 51_500_000.0)
  whole_first = [4.0, 4.0, 4.0, 5.0, 4.0, 5.0].map(n => offset + n)
  whole_second = [4.0, 1.0, 3.0, 3.0, 4.0, 4.0].map(n => offset + n)
  expect p_of_means(whole_first, whole_second, :two_sided) == 0.0718
}

test "large amounts that repeat lose their ties, and have the same remedies" {
  amounts = [680_000_000.1, 983_000_000.3, 983_000_000.3, 983_000_000.3]
  expect p_of_means(amounts, amounts.reversed(), :greater) == 0.3179
  expect p_of_means(amounts, amounts.reversed(), :greater, 1e-3) == 0.7895

  tenths = amounts.map(amount => (10.0 * amount).round())
  expect p_of_means(tenths, tenths.reversed(), :greater) == 0.7895
}

// 50 are expected, with a standard deviation of 7.
test "groups that don't differ are called significant at 10% about a tenth of the time" {
  var alarms = 0
  for trial in 0..500 {
    var stream = Stream.new(1).child("{trial}")
    noise = List.filled_by(20, _ => F64(stream.below(1_000_000)))
    outcome =
      resample.two_sample_test(stream, noise[..8], noise[8..], mean_difference, permutations: 39)
    if outcome.p_value <= 0.1 { alarms += 1 }
  }

  expect 30 <= alarms <= 70
}

test "a test that would mean nothing is refused" {
  stream = Stream.new(1)
  expect resample.permutation_test(stream, control[..0], trend) fails :empty_dataset
  expect resample.two_sample_test(
    stream,
    treated[..0],
    control,
    mean_difference,
  ) fails :empty_dataset
  expect resample.two_sample_test(
    stream,
    treated,
    control[..0],
    mean_difference,
  ) fails :empty_dataset
  expect resample.permutation_test(stream, [F64.nan()], trend) fails :nan_for_dataset
  expect resample.permutation_test(stream, control, rows => if rows == control {
    0.0
  } else {
    F64.nan()
  }) fails :nan_for_replicate(0)
}

test "a statistic's own failure reaches the caller, from the dataset or from a shuffle" {
  stream = Stream.new(1)
  on_dataset = each(true, false)
  expect resample.permutation_test(
    stream,
    treated,
    rows => singular_if((rows == treated) == on_dataset),
    permutations: 3,
  ) fails Singular {}
  expect resample.two_sample_test(
    stream,
    treated,
    control,
    (a, _) => singular_if((a == treated) == on_dataset),
    permutations: 3,
  ) fails Singular {}
}
