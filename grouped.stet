// Resampling that keeps rows within their groups. Each group is drawn on the stream's child of its
// name, so no group depends on which others exist.

part of resample

// Any text is a name, and names are compared byte for byte.
pub data Group<T> { name: Text, rows: List<T> }

// Bootstraps each group from its own rows. The result has the groups in the same order.
pub fn grouped_bootstrap<T: Copy>(
  stream: Stream,
  groups: [Group<T>],
  replicate: Size,
) -> Resample<Group<T>> fails Problem uses nothing {
  claim succeeds == has_distinct_names(groups)
  claim if succeeds { result.path == stream.path and result.replicate == replicate }
  claim if succeeds { has_same_shape(result.values, groups) }
  claim if succeeds {
    every i, group in groups {
      identical(
        result.values[i].rows,
        bootstrap(stream.child(group.name), group.rows, replicate).values,
      )
    }
  }

  // No row comes from another group.
  claim if succeeds {
    every i, group in groups {
      every value in result.values[i].rows {
        any row in group.rows { identical(row, value) }
      }
    }
  }

  check_names(groups)
  values = draws.draw_groups(:bootstrap, stream.path, groups, replicate)
  Resample { values, path: stream.path, replicate }
}

// Shuffles the rows within each group. The result has the groups in the same order.
pub fn grouped_shuffle<T: Copy>(
  stream: Stream,
  groups: [Group<T>],
  replicate: Size,
) -> Resample<Group<T>> fails Problem uses nothing {
  claim succeeds == has_distinct_names(groups)
  claim if succeeds { result.path == stream.path and result.replicate == replicate }
  claim if succeeds { has_same_shape(result.values, groups) }
  claim if succeeds {
    every i, group in groups {
      identical(
        result.values[i].rows,
        shuffle(stream.child(group.name), group.rows, replicate).values,
      )
    }
  }

  // No row leaves its group.
  claim if succeeds {
    every i, group in groups { is_permutation(result.values[i].rows, group.rows) }
  }

  check_names(groups)
  values = draws.draw_groups(:shuffle, stream.path, groups, replicate)
  Resample { values, path: stream.path, replicate }
}

// Returns a percentile interval for a statistic that reads all the groups, from
// `grouped_bootstrap`'s first `replicates` resamples.
pub fn grouped_interval<T: Copy, E>(
  stream: Stream,
  groups: [Group<T>],
  statistic: readonly fn([Group<T>]) -> F64 fails E,
  level: Level = 0.95,
  replicates: Count = 9999,
) -> Interval fails Problem | E uses nothing {
  spec is_usable = can_be_analyzed(groups)
    and percentile.is_enough(replicates, level)
    and statistic(groups) returns own
    and not own.is_nan()

  claim if fails and is_usable and every n in 0..replicates {
    statistic(grouped_bootstrap(stream, groups, n).values) returns _
  } {
    any nans: List<Size> {
      are_too_many(nans, replicates, level) and every n in nans {
        statistic(grouped_bootstrap(stream, groups, n).values) returns value and value.is_nan()
      }
    }
  }

  claim if succeeds {
    is_usable and result.path == stream.path and result.level == level
  }

  claim if succeeds { result.has_replicates(replicates) }
  claim if succeeds {
    result.low <= result.high
      and percentile.is_central(result.low, result.high, result.distribution, level)
      and percentile.is_at_rank(result.low, result.high, result.distribution, level)
  }

  claim if succeeds {
    identical(result.observed, statistic(groups)) and every n in 0..replicates {
      result.accounts_for(n, statistic(grouped_bootstrap(stream, groups, n).values))
    }
  }

  observed = observe_groups(groups, statistic)
  bootstraps = GroupedResampler.new(:bootstrap, stream.path, groups)
  estimates = estimates_of(replicates, level, n => statistic(bootstraps.draw(n)))
  interval_from(estimates, observed, level, stream.path)
}

// Returns a percentile interval for a statistic that compares two unrelated groups, which are
// named "first" and "second".
pub fn two_sample_interval<T: Copy, E>(
  stream: Stream,
  first: [T],
  second: [T],
  statistic: readonly fn([T], [T]) -> F64 fails E,
  level: Level = 0.95,
  replicates: Count = 9999,
) -> Interval fails Problem | E uses nothing {
  spec is_usable = not first.is_empty()
    and not second.is_empty()
    and percentile.is_enough(replicates, level)
    and statistic(first, second) returns own
    and not own.is_nan()

  claim if fails and is_usable and every n in 0..replicates {
    one = bootstrap(stream.child("first"), first, n).values
    other = bootstrap(stream.child("second"), second, n).values
    statistic(one, other) returns _
  } {
    any nans: List<Size> {
      are_too_many(nans, replicates, level) and every n in nans {
        one = bootstrap(stream.child("first"), first, n).values
        other = bootstrap(stream.child("second"), second, n).values
        statistic(one, other) returns value and value.is_nan()
      }
    }
  }

  claim if succeeds {
    is_usable and result.path == stream.path and result.level == level
  }

  claim if succeeds { result.has_replicates(replicates) }
  claim if succeeds {
    result.low <= result.high
      and percentile.is_central(result.low, result.high, result.distribution, level)
      and percentile.is_at_rank(result.low, result.high, result.distribution, level)
  }

  claim if succeeds {
    identical(result.observed, statistic(first, second)) and every n in 0..replicates {
      one = bootstrap(stream.child("first"), first, n).values
      other = bootstrap(stream.child("second"), second, n).values
      result.accounts_for(n, statistic(one, other))
    }
  }

  if first.is_empty() { fail Problem.empty_group("first") }
  if second.is_empty() { fail Problem.empty_group("second") }
  observed = observe(first, rows => statistic(rows, second))
  one = Resampler.new(:bootstrap, stream.child("first").path)
  other = Resampler.new(:bootstrap, stream.child("second").path)
  estimates =
    estimates_of(replicates, level, n => statistic(one.draw(first, n), other.draw(second, n)))
  interval_from(estimates, observed, level, stream.path)
}

// Tests whether the order of the rows within their groups matters to a statistic, by comparing the
// groups with `grouped_shuffle`'s first `permutations` shuffles of them.
pub fn within_groups_test<T: Copy, E>(
  stream: Stream,
  groups: [Group<T>],
  statistic: readonly fn([Group<T>]) -> F64 fails E,
  alternative: Alternative = :two_sided,
  permutations: Count = 9999,
  tie_tolerance: TieTolerance = default_tie_tolerance,
) -> PermutationTest fails Problem | E uses nothing {
  claim succeeds
    == (can_be_analyzed(groups)
      and statistic(groups) returns own
      and not own.is_nan()
      and every n in 0..permutations {
        statistic(grouped_shuffle(stream, groups, n).values) returns value and not value.is_nan()
      })

  claim if succeeds {
    result.path == stream.path and result.distribution.size == permutations
  }

  claim if succeeds { 1.0 / F64(permutations + 1) <= result.p_value <= 1.0 }
  claim if succeeds {
    result.alternative == alternative
      and result.p_value
        == p_value.by_the_rule(result.observed, result.distribution, alternative, tie_tolerance)
  }

  claim if succeeds {
    identical(result.observed, statistic(groups)) and every n, value in result.distribution {
      identical(value, statistic(grouped_shuffle(stream, groups, n).values))
    }
  }

  observed = observe_groups(groups, statistic)
  shuffles = GroupedResampler.new(:shuffle, stream.path, groups)
  distribution = distribution_of(permutations, n => statistic(shuffles.draw(n)))
  p = p_value.of(observed, distribution, alternative, tie_tolerance)
  PermutationTest { observed, p_value: p, alternative, distribution, path: stream.path }
}

// Tests whether paired rows differ, by shuffling each pair and dealing it back to the two lists.
pub fn paired_test<T: Copy, E>(
  stream: Stream,
  first: [T],
  second: [T],
  statistic: readonly fn([T], [T]) -> F64 fails E,
  alternative: Alternative = :two_sided,
  permutations: Count = 9999,
  tie_tolerance: TieTolerance = default_tie_tolerance,
) -> PermutationTest fails Problem | E uses nothing {
  claim succeeds
    == (first.size == second.size
      and not first.is_empty()
      and statistic(first, second) returns own
      and not own.is_nan()
      and every n in 0..permutations {
        pairs = grouped_shuffle(stream, pairs_of(first, second), n).values
        statistic(column(pairs, 0), column(pairs, 1)) returns value and not value.is_nan()
      })

  claim if succeeds {
    result.path == stream.path and result.distribution.size == permutations
  }

  claim if succeeds { 1.0 / F64(permutations + 1) <= result.p_value <= 1.0 }
  claim if succeeds {
    result.alternative == alternative
      and result.p_value
        == p_value.by_the_rule(result.observed, result.distribution, alternative, tie_tolerance)
  }

  claim if succeeds { identical(result.observed, statistic(first, second)) }
  claim if succeeds {
    every n, value in result.distribution {
      pairs = grouped_shuffle(stream, pairs_of(first, second), n).values
      identical(value, statistic(column(pairs, 0), column(pairs, 1)))
    }
  }

  if first.size != second.size { fail Problem.unequal_sizes(first.size, second.size) }
  within_groups_test(
    stream,
    pairs_of(first, second),
    pairs => statistic(column(pairs, 0), column(pairs, 1)),
    alternative,
    permutations,
    tie_tolerance,
  )
}

// To get the same p-value again, repeat the call with `Stream.at(path)`.
pub data CompletePairsTest {
  observed: F64,  // The statistic of the complete pairs.
  p_value: F64,
  alternative: Alternative,
  distribution: List<F64>,  // The statistic of each shuffle, by its replicate number.
  path: SeedPath,
  pairs_used: Size,
  left_out: List<Size>,  // The positions of the incomplete pairs, from 0, in rising order.
}

// Tests whether paired rows differ, as `paired_test` does, but leaves out each pair that has a
// missing entry. The statistic gets only the complete pairs, in the caller's order.
pub fn complete_pairs_test<T: Copy, E>(
  stream: Stream,
  first: [T?],
  second: [T?],
  statistic: readonly fn([T], [T]) -> F64 fails E,
  alternative: Alternative = :two_sided,
  permutations: Count = 9999,
  tie_tolerance: TieTolerance = default_tie_tolerance,
) -> CompletePairsTest fails Problem | E uses nothing {
  claim if first.size != second.size {
    fails
  } else {
    used = sort_out_pairs(first, second).0
    succeeds
      == (not used.is_empty()
        and statistic(column(used, 0), column(used, 1)) returns own
        and not own.is_nan()
        and every n in 0..permutations {
          pairs = grouped_shuffle(stream, used, n).values
          statistic(column(pairs, 0), column(pairs, 1)) returns value and not value.is_nan()
        })
  }

  claim if succeeds {
    result.path == stream.path and result.distribution.size == permutations
  }

  claim if succeeds { 1.0 / F64(permutations + 1) <= result.p_value <= 1.0 }
  claim if succeeds {
    result.alternative == alternative
      and result.p_value
        == p_value.by_the_rule(result.observed, result.distribution, alternative, tie_tolerance)
  }

  claim if succeeds {
    used = sort_out_pairs(first, second).0
    identical(result.observed, statistic(column(used, 0), column(used, 1)))
  }

  claim if succeeds {
    every n, value in result.distribution {
      pairs = grouped_shuffle(stream, sort_out_pairs(first, second).0, n).values
      identical(value, statistic(column(pairs, 0), column(pairs, 1)))
    }
  }

  // Every pair is accounted for, and the report has just the incomplete ones.
  claim if succeeds {
    result.pairs_used == complete_positions(first, second, first.size).size
      and result.pairs_used + result.left_out.size == first.size
  }

  claim if succeeds {
    every i: Size {
      result.left_out.has(i) == (i < first.size and (first[i] is none or second[i] is none))
    }
  }

  claim if succeeds {
    every k in 1..result.left_out.size { result.left_out[k - 1] < result.left_out[k] }
  }

  if first.size != second.size { fail Problem.unequal_sizes(first.size, second.size) }
  (complete, left_out) = sort_out_pairs(first, second)
  PermutationTest { observed, p_value: p, distribution, path, .. } = within_groups_test(
    stream,
    complete,
    pairs => statistic(column(pairs, 0), column(pairs, 1)),
    alternative,
    permutations,
    tie_tolerance,
  )

  CompletePairsTest {
    observed,
    p_value: p,
    alternative,
    distribution,
    path,
    pairs_used: complete.size,
    left_out,
  }
}

// Returns the complete pairs, and the positions of the others. A pair is named by its position in
// the caller's lists, since renumbering would let one missing entry shift every later pair's draws.
fn sort_out_pairs<T: Copy>(first: [T?], second: [T?]) -> (List<Group<T>>, List<Size>) {
  require first.size == second.size

  claim every pair in result.0 { pair.rows.size == 2 }
  claim has_distinct_names(result.0)
  claim result.0.size == complete_positions(first, second, first.size).size
  claim every k, i in complete_positions(first, second, first.size) {
    pair = result.0[k]
    pair.name == decimal(i)
      and identical(some(pair.rows[0]), first[i])
      and identical(some(pair.rows[1]), second[i])
  }

  claim result.0.size + result.1.size == first.size
  claim every i: Size {
    result.1.has(i) == (i < first.size and (first[i] is none or second[i] is none))
  }

  claim every k in 1..result.1.size { result.1[k - 1] < result.1[k] }

  var complete = List<Group<T>>(), left_out = List<Size>()
  for i in 0..first.size {
    invariant complete.size == complete_positions(first, second, i).size
    invariant every k, at in complete_positions(first, second, i) {
      complete[k].name == decimal(at)
        and complete[k].rows.size == 2
        and identical(some(complete[k].rows[0]), first[at])
        and identical(some(complete[k].rows[1]), second[at])
    }

    if first[i] is some(one) and second[i] is some(other) {
      complete.push(Group { name: "{i}", rows: [one, other] })
    } else {
      left_out.push(i)
    }
  }

  (complete, left_out)
}

fn pairs_of<T: Copy>(first: [T], second: [T]) -> List<Group<T>> {
  require first.size == second.size

  claim result.size == first.size and has_distinct_names(result)
  claim every i, pair in result {
    pair.name == decimal(i) and identical(pair.rows[..], [first[i], second[i]][..])
  }

  claim identical(column(result, 0)[..], first)
  claim identical(column(result, 1)[..], second)

  List.filled_by(first.size, i => Group { name: "{i}", rows: [first[i], second[i]] })
}

fn column<T: Copy>(pairs: [Group<T>], at: Size) -> List<T> {
  require every pair in pairs { at < pair.rows.size }

  claim result.size == pairs.size
  claim every i, pair in pairs { identical(result[i], pair.rows[at]) }

  pairs.map(pair => pair.rows[at])
}

fn observe_groups<T: Copy, E>(
  groups: [Group<T>],
  statistic: readonly fn([Group<T>]) -> F64 fails E,
) -> F64 fails Problem | E {
  claim succeeds == (can_be_analyzed(groups) and statistic(groups) returns own and not own.is_nan())
  claim if succeeds { identical(result, statistic(groups)) }

  check_names(groups)
  for group in groups {
    if group.rows.is_empty() { fail Problem.empty_group(group.name) }
  }

  observe(groups, statistic)
}

// Two groups with one name would share a child, and so be drawn in step.
fn check_names<T: Copy>(groups: [Group<T>]) fails Problem {
  claim succeeds == has_distinct_names(groups)

  var seen = Set<Text>()
  for group in groups {
    if not seen.add(group.name) { fail Problem.repeated_group_name(group.name) }
  }
}

// The positions below `end` at which both lists have a measurement.
spec fn complete_positions<T: Copy>(first: [T?], second: [T?], end: Int) -> [Int] {
  decreases end

  claim every at in result { 0 <= at < end and at < first.size and at < second.size }
  claim every k in 0..result.size {
    every j in 0..k { result[j] < result[k] }
  }

  if end <= 0 { return [] }
  earlier = complete_positions(first, second, end - 1)
  is_complete = first.get(end - 1) is some(some(_)) and second.get(end - 1) is some(some(_))
  if is_complete { earlier + [end - 1] } else { earlier }
}

spec fn can_be_analyzed<T: Copy>(groups: [Group<T>]) -> Bool {
  groups.size > 0 and has_distinct_names(groups) and every group in groups { group.rows.size > 0 }
}

spec fn has_distinct_names<T: Copy>(groups: [Group<T>]) -> Bool {
  every i in 0..groups.size {
    every j in 0..i { groups[j].name != groups[i].name }
  }
}

// The groups are in the same order, with the same names and sizes.
spec fn has_same_shape<T: Copy>(drawn: [Group<T>], groups: [Group<T>]) -> Bool {
  drawn.size == groups.size and every i, group in groups {
    drawn[i].name == group.name and drawn[i].rows.size == group.rows.size
  }
}
