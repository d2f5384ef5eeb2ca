// Bootstrap and permutation resampling from seeded, splittable random streams.

pub module

must only panic explicitly

import ./draws { GroupedResampler, Resampler }
import ./generator { Generator }
import ./p_value
import ./percentile
import ./seed_path
import ./stream as streams

// The public calls, by the design of the study that they suit.
part designs/one_sample, designs/two_samples, designs/groups, designs/pairs, designs/missing

// What the intervals share, and what the tests do.
part intervals, permutations

part proofs/intervals, proofs/pairs

pub type Alternative = p_value.Alternative
pub type Bound = generator.Bound
pub type Fraction = percentile.Fraction
pub type Level = percentile.Level
pub type SeedPath = seed_path.SeedPath
pub type Stream = streams.Stream
pub type TieTolerance = p_value.TieTolerance

// A number of resamples.
pub type Count = Size where it >= 1

// This leaves room for a statistic to lose six of its digits, as a difference of close means can.
pub const default_tie_tolerance = 1e-9

// A NaN has no rank, and to skip it can bias the answer. So a test refuses any, and an interval
// only leaves out a few, which it reports.
pub type Problem =
  | empty_dataset
  | too_few_replicates(Int)  // This holds the number that the level needs.
  | nan_for_dataset
  | nan_for_replicate(Size)
  | repeated_group_name(Text)
  | empty_group(Text)
  | unequal_sizes(Size, Size)  // This holds the sizes of two lists that should be paired.

pub Problem is Shown {
  fn text(self) -> Text uses nothing {
    match self {
      :empty_dataset => "the dataset, or one of its groups, is empty"
      :too_few_replicates(needed) => "this confidence level needs at least {needed} replicates"
      :nan_for_dataset => "the statistic of the dataset is NaN"
      :nan_for_replicate(replicate) => "the statistic of replicate {replicate} is NaN"
      :repeated_group_name(name) => "more than one group is named \"{name}\""
      :empty_group(name) => "the group \"{name}\" is empty"
      :unequal_sizes(first, second) => "lists of sizes {first} and {second} can't be paired"
    }
  }
}

// Seeds a new stream from the system. This is the package's only source of entropy.
pub restricted fn from_entropy() -> Stream uses Random.bytes {
  weakens "Each run gives different results, which can't be repeated unless their seed path is kept."

  Stream.new(Random.bytes(8).load_le64(0))
}

// To get the same values again, repeat the call with `Stream.at(path)` and this replicate.
pub data Resample<T> { values: List<T>, path: SeedPath, replicate: Size }
