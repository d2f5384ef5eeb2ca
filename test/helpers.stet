// What the scripts in this folder share. A built program can't import tests/helpers.tests.

pub fn mean(values: [F64]) -> F64 { values.sum() / F64(values.size) }

pub fn mean_difference(first: [F64], second: [F64]) -> F64 { mean(first) - mean(second) }

pub data Mismatch { what: Text }

pub fn confirm(holds: Bool, what: Str) {
  if not holds { fail Mismatch { what } }
}
