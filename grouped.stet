// Resampling that keeps rows within their groups. Each group is drawn on the stream's child of its
// name, so no group depends on which others exist.

part of resample

// Any text is a name, and names are compared byte for byte.
pub data Group<T> { name: Text, rows: List<T> }

// Bootstraps each group from its own rows. The result has the groups in the same order.
pub fn grouped_bootstrap<T: Copy>(
  stream: Stream,
  groups: [Group<T>],
  replicate: Size,
) -> Resample<Group<T>> fails Problem uses nothing {
  claim succeeds == has_distinct_names(groups)
  claim if succeeds { result.path == stream.path and result.replicate == replicate }
  claim if succeeds { has_same_shape(result.values, groups) }
  claim if succeeds {
    every i, group in groups {
      identical(
        result.values[i].rows,
        bootstrap(stream.child(group.name), group.rows, replicate).values,
      )
    }
  }

  // No row comes from another group.
  claim if succeeds {
    every i, group in groups {
      every value in result.values[i].rows {
        any row in group.rows { identical(row, value) }
      }
    }
  }

  check_names(groups)
  Resample { values: bootstrap_each(stream, groups, replicate), path: stream.path, replicate }
}

// Shuffles the rows within each group. The result has the groups in the same order.
pub fn grouped_shuffle<T: Copy>(
  stream: Stream,
  groups: [Group<T>],
  replicate: Size,
) -> Resample<Group<T>> fails Problem uses nothing {
  claim succeeds == has_distinct_names(groups)
  claim if succeeds { result.path == stream.path and result.replicate == replicate }
  claim if succeeds { has_same_shape(result.values, groups) }
  claim if succeeds {
    every i, group in groups {
      identical(
        result.values[i].rows,
        shuffle(stream.child(group.name), group.rows, replicate).values,
      )
    }
  }

  // No row leaves its group.
  claim if succeeds {
    every i, group in groups { is_permutation(result.values[i].rows, group.rows) }
  }

  check_names(groups)
  Resample { values: shuffle_each(stream, groups, replicate), path: stream.path, replicate }
}

// Returns a percentile interval for a statistic that reads all the groups, from
// `grouped_bootstrap`'s first `replicates` resamples.
pub fn grouped_interval<T: Copy, E>(
  stream: Stream,
  groups: [Group<T>],
  statistic: readonly fn([Group<T>]) -> F64 fails E,
  level: Level = 0.95,
  replicates: Count = 9999,
) -> Interval fails Problem | E uses nothing {
  needed = percentile.estimates_needed(level)
  if replicates < needed { fail Problem.too_few_replicates(needed) }

  observed = observe_groups(groups, statistic)
  distribution = distribution_of(replicates, n => statistic(bootstrap_each(stream, groups, n)))
  (low, high) = percentile.ends(distribution, level)
  Interval { observed, low, high, level, distribution, path: stream.path }
}

// Returns a percentile interval for a statistic that compares two unrelated groups, which are
// named "first" and "second".
pub fn two_sample_interval<T: Copy, E>(
  stream: Stream,
  first: [T],
  second: [T],
  statistic: readonly fn([T], [T]) -> F64 fails E,
  level: Level = 0.95,
  replicates: Count = 9999,
) -> Interval fails Problem | E uses nothing {
  grouped_interval(
    stream,
    [Group { name: "first", rows: first }, Group { name: "second", rows: second }],
    groups => statistic(groups[0].rows, groups[1].rows),
    level,
    replicates,
  )
}

// Tests whether the order of the rows within their groups matters to a statistic, by comparing the
// groups with `grouped_shuffle`'s first `permutations` shuffles of them.
pub fn within_groups_test<T: Copy, E>(
  stream: Stream,
  groups: [Group<T>],
  statistic: readonly fn([Group<T>]) -> F64 fails E,
  alternative: Alternative = :two_sided,
  permutations: Count = 9999,
  tie_tolerance: TieTolerance = default_tie_tolerance,
) -> PermutationTest fails Problem | E uses nothing {
  observed = observe_groups(groups, statistic)
  distribution = distribution_of(permutations, n => statistic(shuffle_each(stream, groups, n)))
  p = p_value.of(observed, distribution, alternative, tie_tolerance)
  PermutationTest { observed, p_value: p, alternative, distribution, path: stream.path }
}

// Tests whether paired rows differ, by shuffling each pair and dealing it back to the two lists.
pub fn paired_test<T: Copy, E>(
  stream: Stream,
  first: [T],
  second: [T],
  statistic: readonly fn([T], [T]) -> F64 fails E,
  alternative: Alternative = :two_sided,
  permutations: Count = 9999,
  tie_tolerance: TieTolerance = default_tie_tolerance,
) -> PermutationTest fails Problem | E uses nothing {
  if first.size != second.size { fail Problem.unequal_sizes(first.size, second.size) }
  within_groups_test(
    stream,
    List.filled_by(first.size, i => Group { name: "{i}", rows: [first[i], second[i]] }),
    pairs => statistic(pairs.map(pair => pair.rows[0]), pairs.map(pair => pair.rows[1])),
    alternative,
    permutations,
    tie_tolerance,
  )
}

fn bootstrap_each<T: Copy>(stream: Stream, groups: [Group<T>], replicate: Size) -> List<Group<T>> {
  claim has_same_shape(result, groups)

  groups.map(group => Group {
    name: group.name,
    rows: bootstrap(stream.child(group.name), group.rows, replicate).values,
  })
}

fn shuffle_each<T: Copy>(stream: Stream, groups: [Group<T>], replicate: Size) -> List<Group<T>> {
  claim has_same_shape(result, groups)

  groups.map(group => Group {
    name: group.name,
    rows: shuffle(stream.child(group.name), group.rows, replicate).values,
  })
}

fn observe_groups<T: Copy, E>(
  groups: [Group<T>],
  statistic: readonly fn([Group<T>]) -> F64 fails E,
) -> F64 fails Problem | E {
  check_names(groups)
  for group in groups {
    if group.rows.is_empty() { fail Problem.empty_group(group.name) }
  }

  observe(groups, statistic)
}

// Two groups with one name would share a child, and so be drawn in step.
fn check_names<T: Copy>(groups: [Group<T>]) fails Problem {
  claim succeeds == has_distinct_names(groups)

  var seen = Set<Text>()
  for group in groups {
    if not seen.add(group.name) { fail Problem.repeated_group_name(group.name) }
  }
}

spec fn has_distinct_names<T: Copy>(groups: [Group<T>]) -> Bool {
  every i in 0..groups.size {
    every j in 0..i { groups[j].name != groups[i].name }
  }
}

// The groups are in the same order, with the same names and sizes.
spec fn has_same_shape<T: Copy>(drawn: [Group<T>], groups: [Group<T>]) -> Bool {
  drawn.size == groups.size and every i, group in groups {
    drawn[i].name == group.name and drawn[i].rows.size == group.rows.size
  }
}
