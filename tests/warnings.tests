// The ways that README.md warns a p-value can mislead, each with its numbers and its remedy.
import resample { Alternative, SeedPath, Stream, TieTolerance }
import ./helpers { control, mean, mean_difference, treated }

// # A path that's miscopied

fn test_on(printed: Str) -> resample.PermutationTest {
  path = SeedPath.read(printed) else panic("the path is valid")
  resample.two_sample_test(Stream.at(path), treated, control, mean_difference)
}

test "a trailing full stop or slash, or a lost letter, names another stream" {
  student = test_on("2027/ann/effect")
  expect student.p_value == 0.0522 and test_on("2027/ann/effect.").p_value == 0.0446
  expect test_on(each("2027/ann/effect/", "2027/ann/effec")).distribution != student.distribution
}

// # A statistic that needs :greater

// The sum of squares between groups, where each five rows are a group.
fn between_groups(rows: [F64]) -> F64 {
  overall = mean(rows)
  rows.chunks(5).map(group => 5.0 * (mean(group) - overall).powi(2)).sum()
}

fn p_between_groups(rows: [Int], alternative: Alternative) -> F64 {
  values = rows.map(row => F64(row))
  resample.permutation_test(Stream.new(2027), values, between_groups, alternative).p_value
}

test "groups with equal means look different to a two-sided test, and not to :greater" {
  rows = [21, 34, 27, 30, 18, 25, 33, 19, 29, 24, 36, 20, 26, 17, 31]
  expect p_between_groups(rows, :greater) == 1.0
  expect p_between_groups(rows, :two_sided) == 0.0028
}

test "groups with unequal means get twice the right p-value from a two-sided test" {
  rows = [21, 24, 27, 20, 18, 25, 33, 22, 29, 24, 36, 23, 26, 27, 31]
  expect p_between_groups(rows, :greater) == 0.0865
  expect p_between_groups(rows, :two_sided) == 0.173
}

// # Ties that the default tolerance gets wrong

test "totals of timestamps tie falsely, unless they're compared exactly or the offset is removed" {
  stream = Stream.new(2027)
  late = treated.map(value => value + 1.8e12)
  early = control.map(value => value + 1.8e12)
  expect resample.two_sample_test(stream, late, early, (a, _) => a.sum(), :greater).p_value == 1.0
  expect resample.two_sample_test(
    stream,
    late,
    early,
    (a, _) => a.sum(),
    :greater,
    9999,
    0.0,
  ).p_value == 0.0241
  expect resample.two_sample_test(stream, treated, control, (a, _) => a.sum(), :greater).p_value
    == 0.0241
}

// This is 0 on paper, whatever the values and their order.
fn covariance_with_constant(values: [F64]) -> F64 {
  center = mean(values.sorted())
  mean(values.map(value => 3.7 * (value - center)))
}

test "a statistic that's all rounding error looks significant, unless it rounds its own answer" {
  stream = Stream.new(2027)
  column = List.filled_by(20, i => F64(i) * 0.7)
  expect resample.permutation_test(stream, column, covariance_with_constant).p_value == 0.0002
  expect resample.permutation_test(
    stream,
    column,
    covariance_with_constant,
    tie_tolerance: 1e-3,
  ).p_value == 0.0002
  expect resample.permutation_test(
    stream,
    column,
    rows => (covariance_with_constant(rows) * 1e9).round() / 1e9,
  ).p_value == 1.0
}

fn p_of_means(
  first: [F64],
  second: [F64],
  alternative: Alternative,
  tolerance: TieTolerance = resample.default_tie_tolerance,
) -> F64 {
  stream = Stream.new(2027)
  resample.two_sample_test(
    stream,
    first,
    second,
    mean_difference,
    alternative,
    9999,
    tolerance,
  ).p_value
}

test "latitudes lose their ties, unless they're in whole units or the tolerance is larger" {
  first = [51.500004, 51.500004, 51.500004, 51.500005, 51.500004, 51.500005]
  second = [51.500004, 51.500001, 51.500003, 51.500003, 51.500004, 51.500004]
  expect p_of_means(first, second, :two_sided) == 0.046
  expect p_of_means(first, second, :two_sided, 1e-6) == 0.0718

  offset = each(0.0, 51_500_000.0)
  whole_first = [4.0, 4.0, 4.0, 5.0, 4.0, 5.0].map(n => offset + n)
  whole_second = [4.0, 1.0, 3.0, 3.0, 4.0, 4.0].map(n => offset + n)
  expect p_of_means(whole_first, whole_second, :two_sided) == 0.0718
}

test "large amounts that repeat lose their ties, and have the same remedies" {
  amounts = [680_000_000.1, 983_000_000.3, 983_000_000.3, 983_000_000.3]
  expect p_of_means(amounts, amounts.reversed(), :greater) == 0.3179
  expect p_of_means(amounts, amounts.reversed(), :greater, 1e-3) == 0.7895

  tenths = amounts.map(amount => (10.0 * amount).round())
  expect p_of_means(tenths, tenths.reversed(), :greater) == 0.7895
}
