// Bootstrap and permutation resampling from seeded, splittable random streams.

pub module

must only panic explicitly

import ./generator
import ./seed_path
import ./stream as streams

pub type Bound = generator.Bound
pub type SeedPath = seed_path.SeedPath
pub type Stream = streams.Stream
