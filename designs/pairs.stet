// The test of paired lists, which is a test within groups of two rows.

part of resample

// Tests whether paired rows differ, by shuffling each pair and dealing it back to the two lists.
pub fn paired_test<T: Copy, E>(
  stream: Stream,
  first: [T],
  second: [T],
  statistic: readonly fn([T], [T]) -> F64 fails E,
  alternative: Alternative = :two_sided,
  permutations: Count = 9999,
  tie_tolerance: TieTolerance = default_tie_tolerance,
) -> PermutationTest fails Problem | E uses nothing {
  claim succeeds
    == (first.size == second.size
      and not first.is_empty()
      and statistic(first, second) returns own
      and not own.is_nan()
      and every n in 0..permutations {
        pairs = grouped_shuffle(stream, pairs_of(first, second), n).values
        statistic(column(pairs, 0), column(pairs, 1)) returns value and not value.is_nan()
      })

  claim if succeeds { result.distribution.size == permutations }
  claim if succeeds { result.is_sound(stream.path, alternative, tie_tolerance) }
  claim if succeeds { identical(result.observed, statistic(first, second)) }
  claim if succeeds {
    every n, value in result.distribution {
      pairs = grouped_shuffle(stream, pairs_of(first, second), n).values
      identical(value, statistic(column(pairs, 0), column(pairs, 1)))
    }
  }

  if first.size != second.size { fail Problem.unequal_sizes(first.size, second.size) }
  within_groups_test(
    stream,
    pairs_of(first, second),
    pairs => statistic(column(pairs, 0), column(pairs, 1)),
    alternative,
    permutations,
    tie_tolerance,
  )
}

fn pairs_of<T: Copy>(first: [T], second: [T]) -> List<Group<T>> {
  require first.size == second.size

  // A program that adds this package needs this spelled out, to show that `column` is in range.
  claim every pair in result { pair.rows.size == 2 }
  claim result.size == first.size and has_distinct_names(result)
  claim every i, pair in result { is_pair(pair, i, some(first[i]), some(second[i])) }
  claim identical(column(result, 0)[..], first)
  claim identical(column(result, 1)[..], second)

  List.filled_by(first.size, i => pair_at(i, first[i], second[i]))
}

// A pair is a group that's named by its position in the caller's lists. Renumbering would let one
// missing entry shift every later pair's draws.
fn pair_at<T: Copy>(position: Size, take one: T, take other: T) -> Group<T> {
  claim result.rows.size == 2
  claim is_pair(result, position, some(one), some(other))

  Group { name: "{position}", rows: [one, other] }
}

fn column<T: Copy>(pairs: [Group<T>], at: Size) -> List<T> {
  require every pair in pairs { at < pair.rows.size }

  claim result.size == pairs.size
  claim every i, pair in pairs { identical(result[i], pair.rows[at]) }

  pairs.map(pair => pair.rows[at])
}

// The group is README.md's pair for this position and these two measurements, which are both there.
spec fn is_pair<T: Copy>(group: Group<T>, position: Int, one: T?, other: T?) -> Bool {
  group.name == decimal(position)
    and group.rows.size == 2
    and identical(some(group.rows[0]), one)
    and identical(some(group.rows[1]), other)
}
