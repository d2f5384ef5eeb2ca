// The test of paired lists in which some measurements are missing.

part of resample

// To get the same p-value again, repeat the call with `Stream.at(path)`.
pub data CompletePairsTest {
  observed: F64,  // The statistic of the complete pairs.
  p_value: F64,
  alternative: Alternative,
  distribution: List<F64>,  // The statistic of each shuffle, by its replicate number.
  path: SeedPath,
  pairs_used: Size,
  left_out: List<Size>,  // The positions of the incomplete pairs, from 0, in rising order.
}

// Tests whether paired rows differ, as `paired_test` does, but leaves out each pair that has a
// missing entry. The statistic gets only the complete pairs, in the caller's order.
pub fn complete_pairs_test<T: Copy, E>(
  stream: Stream,
  first: [T?],
  second: [T?],
  statistic: readonly fn([T], [T]) -> F64 fails E,
  alternative: Alternative = :two_sided,
  permutations: Count = 9999,
  tie_tolerance: TieTolerance = default_tie_tolerance,
) -> CompletePairsTest fails Problem | E uses nothing {
  claim if first.size != second.size {
    fails
  } else {
    used = sort_out_pairs(first, second).complete
    succeeds
      == (not used.is_empty()
        and statistic(column(used, 0), column(used, 1)) returns own
        and not own.is_nan()
        and every n in 0..permutations {
          pairs = grouped_shuffle(stream, used, n).values
          statistic(column(pairs, 0), column(pairs, 1)) returns value and not value.is_nan()
        })
  }

  claim if succeeds { result.distribution.size == permutations }
  claim if succeeds {
    result.without_report().is_sound(stream.path, alternative, tie_tolerance)
  }

  claim if succeeds {
    used = sort_out_pairs(first, second).complete
    identical(result.observed, statistic(column(used, 0), column(used, 1)))
  }

  claim if succeeds {
    every n, value in result.distribution {
      pairs = grouped_shuffle(stream, sort_out_pairs(first, second).complete, n).values
      identical(value, statistic(column(pairs, 0), column(pairs, 1)))
    }
  }

  // Every pair is accounted for, and the report has just the incomplete ones.
  claim if succeeds {
    result.pairs_used == complete_positions(first, second, first.size).size
      and result.pairs_used + result.left_out.size == first.size
  }

  claim if succeeds { are_the_incomplete(result.left_out, first, second) }

  if first.size != second.size { fail Problem.unequal_sizes(first.size, second.size) }
  SortedPairs { complete, left_out } = sort_out_pairs(first, second)
  PermutationTest { observed, p_value: p, distribution, path, .. } = within_groups_test(
    stream,
    complete,
    pairs => statistic(column(pairs, 0), column(pairs, 1)),
    alternative,
    permutations,
    tie_tolerance,
  )

  CompletePairsTest {
    observed,
    p_value: p,
    alternative,
    distribution,
    path,
    pairs_used: complete.size,
    left_out,
  }
}

data SortedPairs<T> {
  complete: List<Group<T>>,
  left_out: List<Size>,  // The positions of the others.
}

fn sort_out_pairs<T: Copy>(first: [T?], second: [T?]) -> SortedPairs<T> {
  require first.size == second.size

  spec positions = complete_positions(first, second, first.size)

  claim every pair in result.complete { pair.rows.size == 2 }
  claim result.complete.size == positions.size and has_distinct_names(result.complete)
  claim every k, i in positions { is_pair(result.complete[k], i, first[i], second[i]) }
  claim result.complete.size + result.left_out.size == first.size
  claim are_the_incomplete(result.left_out, first, second)

  var complete = List<Group<T>>(), left_out = List<Size>()
  for i in 0..first.size {
    invariant complete.size == complete_positions(first, second, i).size
    invariant every k, at in complete_positions(first, second, i) {
      is_pair(complete[k], at, first[at], second[at])
    }

    if first[i] is some(one) and second[i] is some(other) {
      complete.push(pair_at(i, one, other))
    } else {
      left_out.push(i)
    }
  }

  SortedPairs { complete, left_out }
}

spec fn CompletePairsTest.without_report(self) -> PermutationTest {
  PermutationTest {
    observed: @observed,
    p_value: @p_value,
    alternative: @alternative,
    distribution: @distribution,
    path: @path,
  }
}

// The positions below `end` at which both lists have a measurement.
spec fn complete_positions<T: Copy>(first: [T?], second: [T?], end: Int) -> [Int] {
  decreases end

  claim every at in result { 0 <= at < end and at < first.size and at < second.size }
  claim every k in 0..result.size {
    every j in 0..k { result[j] < result[k] }
  }

  if end <= 0 { return [] }
  earlier = complete_positions(first, second, end - 1)
  is_complete = first.get(end - 1) is some(some(_)) and second.get(end - 1) is some(some(_))
  if is_complete { earlier + [end - 1] } else { earlier }
}

// These are exactly the positions at which either list lacks a measurement, in rising order.
spec fn are_the_incomplete<T: Copy>(positions: [Size], first: [T?], second: [T?]) -> Bool {
  first.size == second.size
    and (every i: Size {
      positions.has(i) == (i < first.size and (first[i] is none or second[i] is none))
    })
    and every k in 1..positions.size { positions[k - 1] < positions[k] }
}
