// Which statistics the five tests count as tied. p_value.tests has the rule's details.
import resample { Alternative, Stream, TieTolerance }
import ./helpers { group, mean_difference }

type Kind = one_sample | two_sample | within_groups | paired | complete_pairs

// Runs a test on the rows 1 and 1 - gap, with the leading row as the statistic. The scale of a tie
// is then 1, and the p-value is 1 only if the two rows tie.
fn p_with(kind: Kind, gap: F64, tolerance: TieTolerance) -> F64 {
  (stream, one, other) = (Stream.new(1), [1.0], [1.0 - gap])
  (rows, with_gap, full) = (one[..] + other[..], [none, some(1.0)], [some(7.0), some(1.0 - gap)])
  groups = [group("a", rows)]
  match kind {
    :one_sample =>
      resample.permutation_test(stream, rows, a => a[0], :greater, 20, tolerance).p_value
    :two_sample =>
      resample.two_sample_test(stream, one, other, leading, :greater, 20, tolerance).p_value
    :within_groups => resample.within_groups_test(
      stream,
      groups,
      a => a[0].rows[0],
      :greater,
      20,
      tolerance,
    ).p_value
    :paired => resample.paired_test(stream, one, other, leading, :greater, 20, tolerance).p_value
    :complete_pairs =>
      resample.complete_pairs_test(stream, with_gap, full, leading, :greater, 20, tolerance).p_value
  }
}

// This is the same, but passes no tolerance, so that each test uses its own default.
fn p_by_default(kind: Kind, gap: F64) -> F64 {
  (stream, one, other) = (Stream.new(1), [1.0], [1.0 - gap])
  (rows, with_gap, full) = (one[..] + other[..], [none, some(1.0)], [some(7.0), some(1.0 - gap)])
  groups = [group("a", rows)]
  match kind {
    :one_sample => resample.permutation_test(stream, rows, a => a[0], :greater, 20).p_value
    :two_sample => resample.two_sample_test(stream, one, other, leading, :greater, 20).p_value
    :within_groups =>
      resample.within_groups_test(stream, groups, a => a[0].rows[0], :greater, 20).p_value
    :paired => resample.paired_test(stream, one, other, leading, :greater, 20).p_value
    :complete_pairs =>
      resample.complete_pairs_test(stream, with_gap, full, leading, :greater, 20).p_value
  }
}

fn leading(first: [F64], _second: [F64]) -> F64 { first[0] }

test "every test has a tie tolerance of 1e-9 by default" {
  kind = each(Kind.all)
  expect resample.default_tie_tolerance == 1e-9
  expect p_by_default(kind, 0.9999e-9) == 1.0
  expect p_by_default(kind, 1.0001e-9) < 1.0
}

test "a caller's tolerance replaces the default, on either side of it" {
  (kind, gap) = (each(Kind.all), each(0.9999e-9, 1.0001e-9))
  expect p_with(kind, gap, 0.0) < 1.0
  expect p_with(kind, gap, 1e-5) == 1.0
}

test "every test ties statistics just up to a caller's tolerance" {
  (kind, tolerance) = (each(Kind.all), each(1e-12, 1e-5, 0.9))
  expect p_with(kind, 0.999 * tolerance, tolerance) == 1.0
  expect p_with(kind, 1.001 * tolerance, tolerance) < 1.0
}

test "every test compares exactly with a tolerance of 0" {
  kind = each(Kind.all)
  expect p_with(kind, 0.0, 0.0) == 1.0
  expect p_with(kind, F64.epsilon() / 2.0, 0.0) < 1.0  // The other row is the float just below 1.
}

// Sums of whole numbers are exact, so they show which shuffles of the tenths really tie.
test "rounding doesn't change a p-value" (
  seed: u64,
  first: [u8; 4],
  second: [u8; 4],
  alternative: Alternative,
) {
  stream = Stream.new(seed)
  wholes = (first[..] + second[..]).map(n => F64(980 + Int(n % 8)))
  tenths = wholes.map(n => n / 10.0)
  exact = resample.two_sample_test(
    stream,
    wholes[..4],
    wholes[4..],
    mean_difference,
    alternative,
    50,
    0.0,
  )
  rounded =
    resample.two_sample_test(stream, tenths[..4], tenths[4..], mean_difference, alternative, 50)
  expect rounded.p_value == exact.p_value
}

test "ties survive rounding when most shuffles have a difference of zero" {
  rows = [98.3, 98.3, 98.3, 98.0]
  outcome = resample.two_sample_test(Stream.new(0), rows, rows, mean_difference, :less, 50)
  expect outcome.p_value == 40.0 / 51.0
}
