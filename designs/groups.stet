// Resampling that keeps rows within their groups. Each group is drawn on the stream's child of its
// name, so no group depends on which others exist.

part of resample

// Any text is a name, and names are compared byte for byte.
pub data Group<T> { name: Text, rows: List<T> }

// Bootstraps each group from its own rows. The result has the groups in the same order.
pub fn grouped_bootstrap<T: Copy>(
  stream: Stream,
  groups: [Group<T>],
  replicate: Size,
) -> Resample<Group<T>> fails Problem uses nothing {
  claim succeeds == has_distinct_names(groups)
  claim if succeeds { result.path == stream.path and result.replicate == replicate }
  claim if succeeds { has_same_shape(result.values, groups) }
  claim if succeeds {
    every i, group in groups {
      identical(
        result.values[i].rows,
        bootstrap(stream.child(group.name), group.rows, replicate).values,
      )
    }
  }

  // No row comes from another group.
  claim if succeeds {
    every i, group in groups {
      every value in result.values[i].rows {
        any row in group.rows { identical(row, value) }
      }
    }
  }

  check_names(groups)
  values = draws.draw_groups(:bootstrap, stream.path, groups, replicate)
  Resample { values, path: stream.path, replicate }
}

// Shuffles the rows within each group. The result has the groups in the same order.
pub fn grouped_shuffle<T: Copy>(
  stream: Stream,
  groups: [Group<T>],
  replicate: Size,
) -> Resample<Group<T>> fails Problem uses nothing {
  claim succeeds == has_distinct_names(groups)
  claim if succeeds { result.path == stream.path and result.replicate == replicate }
  claim if succeeds { has_same_shape(result.values, groups) }
  claim if succeeds {
    every i, group in groups {
      identical(
        result.values[i].rows,
        shuffle(stream.child(group.name), group.rows, replicate).values,
      )
    }
  }

  // No row leaves its group.
  claim if succeeds {
    every i, group in groups { is_permutation(result.values[i].rows, group.rows) }
  }

  check_names(groups)
  values = draws.draw_groups(:shuffle, stream.path, groups, replicate)
  Resample { values, path: stream.path, replicate }
}

// Returns a percentile interval for a statistic that reads all the groups, from
// `grouped_bootstrap`'s first `replicates` resamples.
pub fn grouped_interval<T: Copy, E>(
  stream: Stream,
  groups: [Group<T>],
  statistic: readonly fn([Group<T>]) -> F64 fails E,
  level: Level = 0.95,
  replicates: Count = 9999,
) -> Interval fails Problem | E uses nothing {
  spec is_usable = can_be_analyzed(groups)
    and percentile.is_enough(replicates, level)
    and statistic(groups) returns own
    and not own.is_nan()

  claim if fails and is_usable and every n in 0..replicates {
    statistic(grouped_bootstrap(stream, groups, n).values) returns _
  } {
    any nans: List<Size> {
      are_too_many(nans, replicates, level) and every n in nans {
        statistic(grouped_bootstrap(stream, groups, n).values) returns value and value.is_nan()
      }
    }
  }

  claim if succeeds {
    is_usable and result.is_sound(stream.path, level, replicates)
  }

  claim if succeeds {
    identical(result.observed, statistic(groups)) and every n in 0..replicates {
      result.accounts_for(n, statistic(grouped_bootstrap(stream, groups, n).values))
    }
  }

  check_groups(groups)
  observed = statistic(groups)
  bootstraps = GroupedResampler.new(:bootstrap, stream.path, groups)

  // The claims above are about `grouped_bootstrap`, and these are the same resamples.
  prove every n in 0..replicates {
    if grouped_bootstrap(stream, groups, n) returns drawn {
      identical(bootstraps.draw(n), drawn.values)
    }
  }

  interval_from(stream.path, observed, level, replicates, n => statistic(bootstraps.draw(n)))
}

// Tests whether the order of the rows within their groups matters to a statistic, by comparing the
// groups with `grouped_shuffle`'s first `permutations` shuffles of them.
pub fn within_groups_test<T: Copy, E>(
  stream: Stream,
  groups: [Group<T>],
  statistic: readonly fn([Group<T>]) -> F64 fails E,
  alternative: Alternative = :two_sided,
  permutations: Count = 9999,
  tie_tolerance: TieTolerance = default_tie_tolerance,
) -> PermutationTest fails Problem | E uses nothing {
  claim succeeds
    == (can_be_analyzed(groups)
      and statistic(groups) returns own
      and not own.is_nan()
      and every n in 0..permutations {
        statistic(grouped_shuffle(stream, groups, n).values) returns value and not value.is_nan()
      })

  claim if succeeds { result.distribution.size == permutations }
  claim if succeeds { result.is_sound(stream.path, alternative, tie_tolerance) }
  claim if succeeds {
    identical(result.observed, statistic(groups)) and every n, value in result.distribution {
      identical(value, statistic(grouped_shuffle(stream, groups, n).values))
    }
  }

  check_groups(groups)
  observed = statistic(groups)
  shuffles = GroupedResampler.new(:shuffle, stream.path, groups)
  test_from(
    stream.path,
    observed,
    alternative,
    permutations,
    tie_tolerance,
    n => statistic(shuffles.draw(n)),
  )
}

fn check_groups<T: Copy>(groups: [Group<T>]) fails Problem {
  claim succeeds == can_be_analyzed(groups)

  if groups.is_empty() { fail Problem.empty_dataset }
  check_names(groups)
  for group in groups {
    if group.rows.is_empty() { fail Problem.empty_group(group.name) }
  }
}

// Two groups with one name would share a child, and so be drawn in step.
fn check_names<T: Copy>(groups: [Group<T>]) fails Problem {
  claim succeeds == has_distinct_names(groups)

  var seen = Set<Text>()
  for group in groups {
    if not seen.add(group.name) { fail Problem.repeated_group_name(group.name) }
  }
}

spec fn can_be_analyzed<T: Copy>(groups: [Group<T>]) -> Bool {
  groups.size > 0 and has_distinct_names(groups) and every group in groups { group.rows.size > 0 }
}

spec fn has_distinct_names<T: Copy>(groups: [Group<T>]) -> Bool {
  every i in 0..groups.size {
    every j in 0..i { groups[j].name != groups[i].name }
  }
}

// The groups are in the same order, with the same names and sizes.
spec fn has_same_shape<T: Copy>(drawn: [Group<T>], groups: [Group<T>]) -> Bool {
  drawn.size == groups.size and every i, group in groups {
    drawn[i].name == group.name and drawn[i].rows.size == group.rows.size
  }
}
