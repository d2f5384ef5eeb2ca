// This file is only here for its proofs. A generic function is proved for the types that it's
// given, so these give it floats and text, with any statistic and any options.
import ./resample { Alternative, Count, Level, Stream, TieTolerance }

pub proof fn the_path_reproduces_the_rows_picked(stream: Stream, size: Size, replicate: Size) {
  spec drawn = resample.bootstrap_indices(stream, size, replicate)

  claim resample.bootstrap_indices(Stream.at(drawn.path), size, drawn.replicate) == drawn
}

pub proof fn the_path_reproduces_a_shuffle(stream: Stream, dataset: [F64], replicate: Size) {
  spec drawn = resample.shuffle(stream, dataset, replicate)

  claim identical(resample.shuffle(Stream.at(drawn.path), dataset, drawn.replicate), drawn)
}

pub fn resample_text(stream: Stream, dataset: [Text], replicate: Size) {
  _ = resample.bootstrap(stream, dataset, replicate)
  _ = resample.shuffle(stream, dataset, replicate)
}

pub fn interval_of_floats(
  stream: Stream,
  dataset: [F64],
  statistic: readonly fn([F64]) -> F64,
  level: Level,
  replicates: Count,
) -> resample.Interval {
  resample.bootstrap_interval(stream, dataset, statistic, level, replicates)
}

pub fn test_of_floats(
  stream: Stream,
  first: [F64],
  second: [F64],
  statistic: readonly fn([F64], [F64]) -> F64,
  alternative: Alternative,
  permutations: Count,
  tie_tolerance: TieTolerance,
) -> resample.PermutationTest {
  resample.two_sample_test(
    stream, first, second, statistic, alternative, permutations, tie_tolerance,
  )
}
