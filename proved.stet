// This file is only here for its proofs. A generic function is proved for the types that it's
// given, so these give it floats and text, with any statistic and any options.
import ./resample { Alternative, Count, Level, SeedPath, Stream, TieTolerance }

pub proof fn the_path_reproduces_the_rows_picked(stream: Stream, size: Size, replicate: Size) {
  spec drawn = resample.bootstrap_indices(stream, size, replicate)

  claim resample.bootstrap_indices(Stream.at(drawn.path), size, drawn.replicate) == drawn
}

pub proof fn the_path_reproduces_a_bootstrap(stream: Stream, dataset: [F64], replicate: Size) {
  spec drawn = resample.bootstrap(stream, dataset, replicate)

  claim identical(resample.bootstrap(Stream.at(drawn.path), dataset, drawn.replicate), drawn)
}

pub proof fn the_path_reproduces_a_shuffle(stream: Stream, dataset: [F64], replicate: Size) {
  spec drawn = resample.shuffle(stream, dataset, replicate)

  claim identical(resample.shuffle(Stream.at(drawn.path), dataset, drawn.replicate), drawn)
}

// If a student gets a result, a grader who repeats the call from its printed path isn't refused,
// and gets the very same one. These are ordinary functions because a lemma would have to show that
// rejection ends.
pub fn the_path_reproduces_an_interval(
  student: Stream,
  dataset: [F64],
  statistic: readonly fn([F64]) -> F64,
  level: Level,
  count: Count,
) -> ProofOnly<Bool> {
  claim if succeeds { result }

  given = resample.bootstrap_interval(student, dataset, statistic, level, count)
  grader = from_printed(given.path)
  again = resample.bootstrap_interval(grader, dataset, statistic, level, count) catch _ {
    return proof_only(false)
  }

  proof_only(identical(again, given))
}

pub fn the_path_reproduces_a_permutation_test(
  student: Stream,
  dataset: [F64],
  statistic: readonly fn([F64]) -> F64,
  alternative: Alternative,
  count: Count,
  tolerance: TieTolerance,
) -> ProofOnly<Bool> {
  claim if succeeds { result }

  given = resample.permutation_test(student, dataset, statistic, alternative, count, tolerance)
  grader = from_printed(given.path)
  again = resample.permutation_test(
    grader, dataset, statistic, alternative, count, tolerance,
  ) catch _ {
    return proof_only(false)
  }

  proof_only(identical(again, given))
}

pub fn the_path_reproduces_a_two_sample_test(
  student: Stream,
  first: [F64],
  second: [F64],
  statistic: readonly fn([F64], [F64]) -> F64,
  alternative: Alternative,
  count: Count,
  tolerance: TieTolerance,
) -> ProofOnly<Bool> {
  claim if succeeds { result }

  given = resample.two_sample_test(student, first, second, statistic, alternative, count, tolerance)
  grader = from_printed(given.path)
  again = resample.two_sample_test(
    grader, first, second, statistic, alternative, count, tolerance,
  ) catch _ {
    return proof_only(false)
  }

  proof_only(identical(again, given))
}

fn from_printed(path: SeedPath) -> Stream {
  claim result.path == path

  read_back = SeedPath.read(path.text())
  prove read_back == some(path)  // So the panic can't hide a case from the claims above.
  Stream.at(read_back else panic("a printed path reads back"))
}

// A longer run begins with the statistics of a shorter one.
pub proof fn more_replicates_shift_none(
  stream: Stream,
  dataset: [F64],
  statistic: readonly fn([F64]) -> F64,
  level: Level,
  fewer: Count,
  more: Count,
) {
  require fewer <= more

  claim if resample.bootstrap_interval(stream, dataset, statistic, level, fewer) returns short
      and resample.bootstrap_interval(stream, dataset, statistic, level, more) returns long {
    identical(long.distribution[..fewer], short.distribution[..])
  }
}

pub proof fn more_shuffles_shift_none(
  stream: Stream,
  dataset: [F64],
  statistic: readonly fn([F64]) -> F64,
  alternative: Alternative,
  fewer: Count,
  more: Count,
) {
  require fewer <= more

  claim if resample.permutation_test(stream, dataset, statistic, alternative, fewer) returns short
      and resample.permutation_test(stream, dataset, statistic, alternative, more) returns long {
    identical(long.distribution[..fewer], short.distribution[..])
  }
}

pub proof fn more_shuffles_of_two_groups_shift_none(
  stream: Stream,
  first: [F64],
  second: [F64],
  statistic: readonly fn([F64], [F64]) -> F64,
  alternative: Alternative,
  fewer: Count,
  more: Count,
) {
  require fewer <= more

  claim if resample.two_sample_test(
    stream, first, second, statistic, alternative, fewer,
  ) returns short
      and resample.two_sample_test(
        stream, first, second, statistic, alternative, more,
      ) returns long {
    identical(long.distribution[..fewer], short.distribution[..])
  }
}

pub fn resample_text(stream: Stream, dataset: [Text], replicate: Size) {
  _ = resample.bootstrap(stream, dataset, replicate)
  _ = resample.shuffle(stream, dataset, replicate)
}

pub fn interval_of_floats(
  stream: Stream,
  dataset: [F64],
  statistic: readonly fn([F64]) -> F64,
  level: Level,
  replicates: Count,
) -> resample.Interval {
  resample.bootstrap_interval(stream, dataset, statistic, level, replicates)
}

pub fn test_of_floats(
  stream: Stream,
  first: [F64],
  second: [F64],
  statistic: readonly fn([F64], [F64]) -> F64,
  alternative: Alternative,
  permutations: Count,
  tie_tolerance: TieTolerance,
) -> resample.PermutationTest {
  resample.two_sample_test(
    stream, first, second, statistic, alternative, permutations, tie_tolerance,
  )
}
