// The laws that compare one call with another, under the headings of README.md's "What's proved".
// A promise about a single call is a claim on that call, so each heading also says where those are.
//
// A generic function is only proved for the types that it's given. So these laws also prove every
// call's own claims for rows of F64, with any statistic that can't fail and any options.
import ./resample { Alternative, Count, Group, Level, SeedPath, Stream, TieTolerance }

// # Repeating a result
//
// The laws about a path's text are in proofs/seed_path.stet.

pub proof fn the_path_reproduces_the_rows_picked(stream: Stream, size: Size, replicate: Size) {
  spec drawn = resample.bootstrap_indices(stream, size, replicate)

  claim resample.bootstrap_indices(Stream.at(drawn.path), size, drawn.replicate) == drawn
}

pub proof fn the_path_reproduces_a_bootstrap(stream: Stream, dataset: [F64], replicate: Size) {
  spec drawn = resample.bootstrap(stream, dataset, replicate)

  claim identical(resample.bootstrap(Stream.at(drawn.path), dataset, drawn.replicate), drawn)
}

pub proof fn the_path_reproduces_a_shuffle(stream: Stream, dataset: [F64], replicate: Size) {
  spec drawn = resample.shuffle(stream, dataset, replicate)

  claim identical(resample.shuffle(Stream.at(drawn.path), dataset, drawn.replicate), drawn)
}

pub proof fn the_path_reproduces_grouped_resamples(
  stream: Stream,
  groups: [Group<F64>],
  replicate: Size,
) {
  claim if resample.grouped_bootstrap(stream, groups, replicate) returns drawn {
    resample.grouped_bootstrap(Stream.at(drawn.path), groups, drawn.replicate) returns again
      and identical(again, drawn)
  }

  claim if resample.grouped_shuffle(stream, groups, replicate) returns drawn {
    resample.grouped_shuffle(Stream.at(drawn.path), groups, drawn.replicate) returns again
      and identical(again, drawn)
  }
}

// If a student gets a result, a grader who repeats the call from its printed path isn't refused,
// and gets the very same one. These are ordinary functions because a lemma would have to show that
// rejection ends.
pub fn the_path_reproduces_an_interval(
  student: Stream,
  dataset: [F64],
  statistic: readonly fn([F64]) -> F64,
  level: Level,
  count: Count,
) -> ProofOnly<Bool> {
  claim if succeeds { result }

  given = resample.bootstrap_interval(student, dataset, statistic, level, count)
  grader = from_printed(given.path)

  // The grader's call has the same inputs. Each interval's law needs this said as a step.
  prove resample.bootstrap_interval(grader, dataset, statistic, level, count) returns same
    and identical(same, given)
  again = resample.bootstrap_interval(grader, dataset, statistic, level, count) catch _ {
    return proof_only(false)
  }

  proof_only(identical(again, given) and again == given)
}

pub fn the_path_reproduces_a_two_sample_interval(
  student: Stream,
  first: [F64],
  second: [F64],
  statistic: readonly fn([F64], [F64]) -> F64,
  level: Level,
  count: Count,
) -> ProofOnly<Bool> {
  claim if succeeds { result }

  given = resample.two_sample_interval(student, first, second, statistic, level, count)
  grader = from_printed(given.path)
  prove resample.two_sample_interval(grader, first, second, statistic, level, count) returns same
    and identical(same, given)
  again = resample.two_sample_interval(grader, first, second, statistic, level, count) catch _ {
    return proof_only(false)
  }

  proof_only(identical(again, given) and again == given)
}

pub fn the_path_reproduces_a_grouped_interval(
  student: Stream,
  groups: [Group<F64>],
  statistic: readonly fn([Group<F64>]) -> F64,
  level: Level,
  count: Count,
) -> ProofOnly<Bool> {
  claim if succeeds { result }

  given = resample.grouped_interval(student, groups, statistic, level, count)
  grader = from_printed(given.path)
  prove resample.grouped_interval(grader, groups, statistic, level, count) returns same
    and identical(same, given)
  again = resample.grouped_interval(grader, groups, statistic, level, count) catch _ {
    return proof_only(false)
  }

  proof_only(identical(again, given) and again == given)
}

pub fn the_path_reproduces_a_permutation_test(
  student: Stream,
  dataset: [F64],
  statistic: readonly fn([F64]) -> F64,
  alternative: Alternative,
  count: Count,
  tolerance: TieTolerance,
) -> ProofOnly<Bool> {
  claim if succeeds { result }

  given = resample.permutation_test(student, dataset, statistic, alternative, count, tolerance)
  grader = from_printed(given.path)
  again = resample.permutation_test(
    grader, dataset, statistic, alternative, count, tolerance,
  ) catch _ {
    return proof_only(false)
  }

  proof_only(identical(again, given))
}

pub fn the_path_reproduces_a_two_sample_test(
  student: Stream,
  first: [F64],
  second: [F64],
  statistic: readonly fn([F64], [F64]) -> F64,
  alternative: Alternative,
  count: Count,
  tolerance: TieTolerance,
) -> ProofOnly<Bool> {
  claim if succeeds { result }

  given = resample.two_sample_test(student, first, second, statistic, alternative, count, tolerance)
  grader = from_printed(given.path)
  again = resample.two_sample_test(
    grader, first, second, statistic, alternative, count, tolerance,
  ) catch _ {
    return proof_only(false)
  }

  proof_only(identical(again, given))
}

pub fn the_path_reproduces_a_test_within_groups(
  student: Stream,
  groups: [Group<F64>],
  statistic: readonly fn([Group<F64>]) -> F64,
  alternative: Alternative,
  count: Count,
  tolerance: TieTolerance,
) -> ProofOnly<Bool> {
  claim if succeeds { result }

  given = resample.within_groups_test(student, groups, statistic, alternative, count, tolerance)
  grader = from_printed(given.path)
  again = resample.within_groups_test(
    grader, groups, statistic, alternative, count, tolerance,
  ) catch _ {
    return proof_only(false)
  }

  proof_only(identical(again, given))
}

pub fn the_path_reproduces_a_paired_test(
  student: Stream,
  first: [F64],
  second: [F64],
  statistic: readonly fn([F64], [F64]) -> F64,
  alternative: Alternative,
  count: Count,
  tolerance: TieTolerance,
) -> ProofOnly<Bool> {
  claim if succeeds { result }

  given = resample.paired_test(student, first, second, statistic, alternative, count, tolerance)
  grader = from_printed(given.path)
  again = resample.paired_test(
    grader, first, second, statistic, alternative, count, tolerance,
  ) catch _ {
    return proof_only(false)
  }

  proof_only(identical(again, given))
}

pub fn the_path_reproduces_a_test_of_complete_pairs(
  student: Stream,
  first: [F64?],
  second: [F64?],
  statistic: readonly fn([F64], [F64]) -> F64,
  alternative: Alternative,
  count: Count,
  tolerance: TieTolerance,
) -> ProofOnly<Bool> {
  claim if succeeds { result }

  given =
    resample.complete_pairs_test(student, first, second, statistic, alternative, count, tolerance)
  grader = from_printed(given.path)
  again = resample.complete_pairs_test(
    grader, first, second, statistic, alternative, count, tolerance,
  ) catch _ {
    return proof_only(false)
  }

  proof_only(identical(again, given))
}

fn from_printed(path: SeedPath) -> Stream {
  claim result.path == path

  read_back = SeedPath.read(path.text())
  prove read_back == some(path)  // So the panic can't hide a case from the claims above.
  Stream.at(read_back else panic("a printed path reads back"))
}

// # No draw shifts another
//
// The laws about a stream's children are in stream.stet.

// A longer run begins with the statistics of a shorter one.
pub proof fn more_replicates_shift_none(
  stream: Stream,
  dataset: [F64],
  statistic: readonly fn([F64]) -> F64,
  level: Level,
  fewer: Count,
  more: Count,
) {
  require fewer <= more

  claim if resample.bootstrap_interval(stream, dataset, statistic, level, fewer) returns short
      and resample.bootstrap_interval(stream, dataset, statistic, level, more) returns long {
    short.distribution.size <= long.distribution.size
      and identical(long.distribution[..short.distribution.size], short.distribution[..])
      and short.left_out.is_prefix_of(long.left_out)
  }

  if resample.bootstrap_interval(stream, dataset, statistic, level, fewer) returns short
      and resample.bootstrap_interval(stream, dataset, statistic, level, more) returns long {
    resample.agreeing_replicates_give_a_prefix(short, long, fewer, more)
  }
}

pub proof fn more_shuffles_shift_none(
  stream: Stream,
  dataset: [F64],
  statistic: readonly fn([F64]) -> F64,
  alternative: Alternative,
  fewer: Count,
  more: Count,
) {
  require fewer <= more

  claim if resample.permutation_test(stream, dataset, statistic, alternative, fewer) returns short
      and resample.permutation_test(stream, dataset, statistic, alternative, more) returns long {
    identical(long.distribution[..fewer], short.distribution[..])
  }
}

pub proof fn more_shuffles_of_two_groups_shift_none(
  stream: Stream,
  first: [F64],
  second: [F64],
  statistic: readonly fn([F64], [F64]) -> F64,
  alternative: Alternative,
  fewer: Count,
  more: Count,
) {
  require fewer <= more

  claim if resample.two_sample_test(
    stream, first, second, statistic, alternative, fewer,
  ) returns short
      and resample.two_sample_test(
        stream, first, second, statistic, alternative, more,
      ) returns long {
    identical(long.distribution[..fewer], short.distribution[..])
  }
}

// A group draws the same rows wherever it stands, and whatever the other groups are.
pub proof fn other_groups_shift_none(
  stream: Stream,
  before: [Group<F64>],
  after: [Group<F64>],
  i: Size,
  j: Size,
  replicate: Size,
) {
  require i < before.size, j < after.size, identical(before[i], after[j])

  claim if resample.grouped_bootstrap(stream, before, replicate) returns one
      and resample.grouped_bootstrap(stream, after, replicate) returns other {
    identical(one.values[i], other.values[j])
  }

  claim if resample.grouped_shuffle(stream, before, replicate) returns one
      and resample.grouped_shuffle(stream, after, replicate) returns other {
    identical(one.values[i], other.values[j])
  }
}

// # Resamples
//
// These promises are the claims on `bootstrap_indices`, `bootstrap` and `shuffle` in
// designs/one_sample.stet, and `no_index_is_favored` in generator.stet.

// This has those claims proved for Text too.
pub fn resample_text(stream: Stream, dataset: [Text], replicate: Size) {
  _ = resample.bootstrap(stream, dataset, replicate)
  _ = resample.shuffle(stream, dataset, replicate)
}

// # Groups and pairs
//
// Most of these promises are claims on the calls in designs/groups.stet, designs/two_samples.stet
// and designs/pairs.stet.

// This has the grouped resamples' claims proved for Text too.
pub fn resample_grouped_text(stream: Stream, groups: [Group<Text>], replicate: Size) {
  _ = resample.grouped_bootstrap(stream, groups, replicate)
  _ = resample.grouped_shuffle(stream, groups, replicate)
}

// A statistic that looks for a pair that's been split never finds one.
pub fn no_pair_is_split(stream: Stream, first: [Int], second: [Int], count: Count) -> List<F64> {
  claim if succeeds {
    every value in result { value == 0.0 }
  }

  // Without this step, the proof needs a long search.
  if first.size == second.size {
    proof resample.shuffles_keep_or_swap_each_pair(stream, first, second)
  }

  resample.paired_test(
    stream,
    first,
    second,
    (one, other) => if has_same_pairs(one, other, first, second) { 0.0 } else { 1.0 },
    permutations: count,
  ).distribution
}

fn has_same_pairs(one: [Int], other: [Int], first: [Int], second: [Int]) -> Bool {
  one.size == other.size == first.size == second.size and every i in 0..first.size {
    (one[i] == first[i] and other[i] == second[i]) or (one[i] == second[i] and other[i] == first[i])
  }
}

// # Missing measurements
//
// Which pairs are used and which are reported is claimed in designs/missing.stet.

// With nothing missing, either both tests are refused, or both give the very same answer.
pub fn nothing_missing_is_the_paired_test(
  stream: Stream,
  first: [F64],
  second: [F64],
  statistic: readonly fn([F64], [F64]) -> F64,
  alternative: Alternative,
  count: Count,
  tolerance: TieTolerance,
) -> ProofOnly<Bool> {
  claim result

  (one, other) = (first.map(row => some(row)), second.map(row => some(row)))
  if first.size == second.size {
    proof resample.full_lists_give_every_pair(first, second, one, other)
  }

  plain = resample.paired_test(
    stream, first, second, statistic, alternative, count, tolerance,
  ) catch _ {
    _ = resample.complete_pairs_test(
      stream, one, other, statistic, alternative, count, tolerance,
    ) catch _ {
      return proof_only(true)
    }

    return proof_only(false)
  }

  outcome = resample.complete_pairs_test(
    stream, one, other, statistic, alternative, count, tolerance,
  ) catch _ {
    return proof_only(false)
  }

  proof_only(
    identical(outcome.observed, plain.observed)
      and identical(outcome.distribution, plain.distribution)
      and outcome.p_value == plain.p_value
      and outcome.alternative == plain.alternative
      and outcome.path == plain.path
      and outcome.pairs_used == first.size
      and outcome.left_out.is_empty()
  )
}

// Changing, adding or removing measurements whose partners are missing changes nothing.
pub fn lone_measurements_change_nothing(
  stream: Stream,
  first: [F64?],
  second: [F64?],
  new_first: [F64?],
  new_second: [F64?],
  statistic: readonly fn([F64], [F64]) -> F64,
  alternative: Alternative,
  count: Count,
  tolerance: TieTolerance,
) -> ProofOnly<Bool> {
  spec is_alike = resample.have_the_same_complete_pairs(first, second, new_first, new_second)

  claim if succeeds and is_alike { result }

  proof resample.lone_measurements_give_no_pair(first, second, new_first, new_second)
  given =
    resample.complete_pairs_test(stream, first, second, statistic, alternative, count, tolerance)
  again = resample.complete_pairs_test(
    stream, new_first, new_second, statistic, alternative, count, tolerance,
  ) catch _ {
    return proof_only(false)
  }

  proof_only(identical(again, given))
}

// # Intervals and p-values
//
// Each analysis in designs/ claims what its statistics are, when it's refused, and that its result
// `is_sound`, which intervals.stet and permutations.stet define. The laws about a tolerance for
// ties are in proofs/p_value.stet.
