// Bootstrap and permutation resampling from seeded, splittable random streams.

pub module

must only panic explicitly

import ./generator
import ./seed_path
import ./stream as streams

pub type Bound = generator.Bound
pub type SeedPath = seed_path.SeedPath
pub type Stream = streams.Stream

// To get the same values again, repeat the call with `Stream.at(path)` and this replicate.
pub data Resample<T> { values: List<T>, path: SeedPath, replicate: Size }

// Returns the rows that `bootstrap` picks from a dataset of this size.
pub fn bootstrap_indices(stream: Stream, size: Size, replicate: Size) -> Resample<Int>
    uses nothing {
  claim result.values.size == size
  claim every index in result.values { 0 <= index < size }
  claim result.path == stream.path and result.replicate == replicate

  var draws = stream.child("bootstrap-{replicate}"), indices = List<Int>()
  indices.reserve(size)
  for _ in 0..size { indices.push(draws.below(size)) }
  Resample { values: indices, path: stream.path, replicate }
}

// Draws as many rows as the dataset has, with replacement.
pub fn bootstrap<T: Copy>(stream: Stream, dataset: [T], replicate: Size) -> Resample<T>
    uses nothing {
  claim result.values.size == dataset.size
  claim every value in result.values {
    any row in dataset { identical(row, value) }
  }

  claim result.path == stream.path and result.replicate == replicate

  indices = bootstrap_indices(stream, dataset.size, replicate).values
  Resample { values: indices.map(index => dataset[index]), path: stream.path, replicate }
}

// Puts the dataset's rows in a random order, by the Fisher-Yates shuffle.
pub fn shuffle<T: Copy>(stream: Stream, dataset: [T], replicate: Size) -> Resample<T> uses nothing {
  claim is_permutation(result.values, dataset)
  claim result.path == stream.path and result.replicate == replicate

  var draws = stream.child("permutation-{replicate}"), values = copy dataset
  for last in reverse 1..values.size { values.swap(last, draws.below(last + 1)) }
  Resample { values, path: stream.path, replicate }
}
