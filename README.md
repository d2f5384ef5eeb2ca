# resample

Bootstrap and permutation resampling from seeded, splittable random streams that always reproduce.
