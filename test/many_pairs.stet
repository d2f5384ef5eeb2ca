// Checks the tests that shuffle within groups, at sizes that need a built program. The values come
// from the owner, and must never change.
import resample { Group, Stream }
import ./helpers { confirm, mean_difference }

fn is_close(value: F64, expected: F64) -> Bool { (value - expected).abs() <= 1e-9 }

fn first_list(size: Size) -> List<F64> { List.filled_by(size, i => F64(i % 97)) }

fn second_list(size: Size) -> List<F64> { List.filled_by(size, i => F64(i % 97 + i % 3 - 1)) }

fn check_paired(size: Size, observed: F64, p_value: F64) {
  stream = Stream.new(2027).child("sleep")
  (first, second) = (first_list(size), second_list(size))
  outcome = resample.paired_test(stream, first, second, mean_difference, :greater, 999)
  confirm(is_close(outcome.observed, observed), "{size} pairs observe {observed}")
  confirm(outcome.p_value == p_value, "{size} pairs give p = {p_value}")
}

fn check_complete_pairs() {
  stream = Stream.new(2027).child("sleep")
  gaps: List<Size> = [0, 7000, 19_999]
  first = first_list(20_000).map(value => some(value))
  var second = second_list(20_000).map(value => some(value))
  for gap in gaps { second[gap] = none }

  outcome = resample.complete_pairs_test(stream, first, second, mean_difference, :greater, 999)
  confirm(outcome.pairs_used == 19_997 and outcome.left_out == gaps, "three pairs are left out")
  confirm(is_close(outcome.observed, 0.0), "the complete pairs observe 0")
  confirm(outcome.p_value == 0.483, "the complete pairs give p = 0.483")
}

fn second_total(groups: [Group<F64>]) -> F64 { groups.sum(group => group.rows[1]) }

fn check_within_groups() {
  groups = List.filled_by(20_000, i => Group { name: "g{i}", rows: [F64(i % 7), F64((i + 3) % 7)] })
  outcome = resample.within_groups_test(Stream.new(2027), groups, second_total, :greater, 999)
  confirm(is_close(outcome.observed, 60_000.0), "the groups observe 60,000")
  confirm(outcome.p_value == 0.48, "the groups give p = 0.48")
}

fn main() {
  check_paired(1000, observed: 0.001, p_value: 0.502)
  check_paired(20_000, observed: 0.00005, p_value: 0.482)
  check_complete_pairs()
  check_within_groups()
}
