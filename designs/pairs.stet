// The test of paired lists, which is a test within groups of two rows.

part of resample

// Tests whether paired rows differ, by shuffling each pair and dealing it back to the two lists.
pub fn paired_test<T: Copy, E>(
  stream: Stream,
  first: [T],
  second: [T],
  statistic: readonly fn([T], [T]) -> F64 fails E,
  alternative: Alternative = :two_sided,
  permutations: Count = 9999,
  tie_tolerance: TieTolerance = default_tie_tolerance,
) -> PermutationTest fails Problem | E uses nothing {
  claim succeeds
    == (first.size == second.size
      and not first.is_empty()
      and statistic(first, second) returns own
      and not own.is_nan()
      and every n in 0..permutations {
        pairs = grouped_shuffle(stream, pairs_of(first, second), n).values
        statistic(column(pairs, 0), column(pairs, 1)) returns value and not value.is_nan()
      })

  claim if succeeds { result.distribution.size == permutations }
  claim if succeeds { result.is_sound(stream.path, alternative, tie_tolerance) }
  claim if succeeds { identical(result.observed, statistic(first, second)) }
  claim if succeeds {
    every n, value in result.distribution {
      pairs = grouped_shuffle(stream, pairs_of(first, second), n).values
      identical(value, statistic(column(pairs, 0), column(pairs, 1)))
    }
  }

  if first.size != second.size { fail Problem.unequal_sizes(first.size, second.size) }
  within_groups_test(
    stream,
    pairs_of(first, second),
    pairs => statistic(column(pairs, 0), column(pairs, 1)),
    alternative,
    permutations,
    tie_tolerance,
  )
}

fn pairs_of<T: Copy>(first: [T], second: [T]) -> List<Group<T>> {
  require first.size == second.size

  claim result.size == first.size and has_distinct_names(result)
  claim every i, pair in result {
    pair.name == decimal(i) and identical(pair.rows[..], [first[i], second[i]][..])
  }

  claim identical(column(result, 0)[..], first)
  claim identical(column(result, 1)[..], second)

  List.filled_by(first.size, i => Group { name: "{i}", rows: [first[i], second[i]] })
}

fn column<T: Copy>(pairs: [Group<T>], at: Size) -> List<T> {
  require every pair in pairs { at < pair.rows.size }

  claim result.size == pairs.size
  claim every i, pair in pairs { identical(result[i], pair.rows[at]) }

  pairs.map(pair => pair.rows[at])
}
