import resample { Alternative, Group, Stream }
import ./helpers { Singular, group, singular_if }

// The first two rows of each block were treated.
const blocks = [
  group("north", [14.0, 16.0, 11.0, 12.0, 13.0]),
  group("south", [34.0, 37.0, 30.0, 35.0]),
  group("west", [55.0, 53.0, 50.0, 52.0, 54.0]),
]

fn treated_total(groups: [Group<F64>]) -> F64 { groups.map(block => block.rows[..2].sum()).sum() }

fn leading_row(groups: [Group<F64>]) -> F64 { groups[0].rows[0] }

// These values come from the owner, and must never change.
test "a test within groups is the same in every release" {
  outcome = resample.within_groups_test(Stream.new(5), blocks, treated_total, :greater, 1999)
  expect outcome.observed == 209.0 and outcome.p_value == 0.016
  expect "{outcome.path}" == "5" and outcome.alternative == :greater
}

test "groups of a single row can't be shuffled, so they give no evidence" {
  (a, b) = each(("a", "b"), ("Ann", "ann"))
  outcome = resample.within_groups_test(
    Stream.new(5),
    [group(a, [1.0]), group(b, [2.0])],
    groups => groups[0].rows[0] - groups[1].rows[0],
  )
  expect outcome.p_value == 1.0
  expect outcome.alternative == :two_sided and outcome.distribution.size == 9999
}

test "each permutation is the grouped shuffle of its number" (seed: u64, alternative: Alternative) {
  stream = Stream.new(seed)
  alone = List.filled_by(5, n => treated_total(resample.grouped_shuffle(stream, blocks, n).values))
  outcome = resample.within_groups_test(stream, blocks, treated_total, alternative, 5)
  expect outcome.distribution == alone and outcome.alternative == alternative
}

test "a test within groups that would mean nothing is refused" {
  stream = Stream.new(1)
  repeated = [group("x", [1.0]), group("y", [2.0]), group("x", [3.0])]
  with_empty = [group("x", [1.0, 2.0]), group("y", [])]
  expect resample.within_groups_test(stream, repeated, leading_row) fails :repeated_group_name("x")
  expect resample.within_groups_test(stream, with_empty, leading_row) fails :empty_group("y")
  expect resample.within_groups_test(stream, blocks[..0], leading_row) fails :empty_dataset
  expect resample.within_groups_test(stream, blocks, _ => F64.nan()) fails :nan_for_dataset
}

test "a NaN is reported with the grouped shuffle that caused it" {
  stream = Stream.new(1)
  third = resample.grouped_shuffle(stream, blocks, 2).values
  expect resample.within_groups_test(stream, blocks, groups => if groups == third {
    F64.nan()
  } else {
    0.0
  }) fails :nan_for_replicate(2)
}

test "a statistic's own failure reaches the caller, from the groups or from a grouped shuffle" {
  on_dataset = each(true, false)
  expect resample.within_groups_test(
    Stream.new(1),
    blocks,
    groups => singular_if((groups == blocks) == on_dataset),
    permutations: 3,
  ) fails Singular {}
}
