// Bootstrap and permutation resampling from seeded, splittable random streams.

pub module
