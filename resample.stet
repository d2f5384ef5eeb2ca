// Bootstrap and permutation resampling from seeded, splittable random streams.

pub module

must only panic explicitly

import ./seed_path

pub type SeedPath = seed_path.SeedPath
