import resample { Group, Problem, Stream }
import ./helpers { group }

const north = group("north", [1.0, 2.0, 3.0, 4.0])
const south = group("south side", [10.0, 20.0, 30.0])

// The values in these two tests come from the owner, and must never change.
test "grouped resamples are the same in every release" {
  groups = [north, south, group("", [7.0, 8.0])]

  drawn = resample.grouped_bootstrap(Stream.new(2027), groups, 0)
  expect drawn.values == [
    group("north", [3.0, 2.0, 2.0, 3.0]),
    group("south side", [10.0, 30.0, 10.0]),
    group("", [7.0, 8.0]),
  ]
  expect "{drawn.path}" == "2027" and drawn.replicate == 0

  shuffled = resample.grouped_shuffle(Stream.new(2027), groups, 3)
  expect shuffled.values == [
    group("north", [4.0, 3.0, 1.0, 2.0]),
    group("south side", [20.0, 10.0, 30.0]),
    group("", [7.0, 8.0]),
  ]
  expect "{shuffled.path}" == "2027" and shuffled.replicate == 3
}

test "late grouped resamples with the largest seed and odd names are the same in every release" {
  stream = Stream.new(u64.max_value()).child("Zo\u{eb}")
  expect "{stream.path}" == "18446744073709551615/Zo%C3%AB"

  groups = [
    group("a/b", [1.0, 2.0, 3.0, 4.0]),
    group("bootstrap-0", [10.0, 20.0, 30.0]),
    group("\u{e9}", [7.0, 8.0, 9.0]),
  ]
  expect resample.grouped_bootstrap(stream, groups, 1_000_000).values == [
    group("a/b", [1.0, 2.0, 1.0, 4.0]),
    group("bootstrap-0", [30.0, 20.0, 20.0]),
    group("\u{e9}", [7.0, 8.0, 7.0]),
  ]
  expect resample.grouped_shuffle(stream, groups, 1_000_000).values == [
    group("a/b", [4.0, 2.0, 3.0, 1.0]),
    group("bootstrap-0", [20.0, 30.0, 10.0]),
    group("\u{e9}", [8.0, 9.0, 7.0]),
  ]
}

test "a group draws the same rows in another place, among other groups" {
  groups = [group("east", [5.0, 6.0]), south, north]
  expect resample.grouped_bootstrap(Stream.new(2027), groups, 0).values == [
    group("east", [6.0, 6.0]),
    group("south side", [10.0, 30.0, 10.0]),
    group("north", [3.0, 2.0, 2.0, 3.0]),
  ]
}

test "each group is resampled as it would be by hand, on the child of its name" (
  seed: u64,
  rows_by_name: Map<Text, List<Text>>,
  replicate: Size,
) {
  var stream = Stream.new(seed)
  _ = stream.next()
  groups = rows_by_name.map((name, rows) => Group { name, rows })

  expect resample.grouped_bootstrap(stream, groups, replicate).values
    == rows_by_name.map((name, rows) => Group {
      name,
      rows: resample.bootstrap(stream.child(name), rows, replicate).values,
    })

  expect resample.grouped_shuffle(stream, groups, replicate).values
    == rows_by_name.map((name, rows) => Group {
      name,
      rows: resample.shuffle(stream.child(name), rows, replicate).values,
    })
}

test "two groups with one name are refused, even for one resample" {
  groups = [group("x", [1.0]), group("y", [2.0]), group("x", [3.0])]
  expect resample.grouped_bootstrap(Stream.new(1), groups, 0) fails :repeated_group_name("x")
  expect resample.grouped_shuffle(Stream.new(1), groups, 0) fails :repeated_group_name("x")
}

test "names that only look alike are different" {
  (one, other) = each(("Ann", "ann"), ("", " "), ("a/b", "a%2Fb"), ("\u{eb}", "e\u{308}"))
  groups = [group(one, [1.0]), group(other, [2.0])]
  expect resample.grouped_bootstrap(Stream.new(1), groups, 0).values == groups
  expect resample.grouped_shuffle(Stream.new(1), groups, 0).values == groups
}

test "an empty group comes back empty" {
  groups = [group("x", [1.0, 2.0]), group("y", [])]
  expect resample.grouped_bootstrap(Stream.new(1), groups, 0).values[1] == group("y", [])
  expect resample.grouped_shuffle(Stream.new(1), groups, 0).values[1] == group("y", [])
}

test "an empty list of groups comes back empty" {
  groups = List<Group<F64>>()
  expect resample.grouped_bootstrap(Stream.new(1), groups, 0).values.is_empty()
  expect resample.grouped_shuffle(Stream.new(1), groups, 0).values.is_empty()
}

expect "{Problem.repeated_group_name("")}" == `more than one group is named ""`

// This only compiles if a row may be a borrow, and if a resample doesn't borrow its groups.
fn resample_twice<T: Copy>(stream: Stream, groups: [Group<T>]) -> List<Group<T>> {
  resample.grouped_shuffle(stream, resample.grouped_bootstrap(stream, groups, 0).values, 0).values
}

test "a group's rows can be borrowed" {
  groups = [Group<Str> { name: "a", rows: ["ann", "ann"] }]
  expect resample_twice(Stream.new(1), groups) == groups
}
