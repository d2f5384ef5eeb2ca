import resample { Group }

// The heights of seedlings in centimeters, with fertilizer and without.
pub const treated = [24.0, 31.0, 28.0, 35.0, 27.0]
pub const control = [22.0, 25.0, 19.0, 28.0, 21.0, 26.0]

// The extra hours that ten people slept on each of two drugs.
pub const one_drug = [1.9, 0.8, 1.1, 0.1, -0.1, 4.4, 5.5, 1.6, 4.6, 3.4]
pub const other_drug = [0.7, -1.6, -0.2, -1.2, -0.1, 3.4, 3.7, 0.8, 0.0, 2.0]

pub fn mean(values: [F64]) -> F64 {
  var total = 0.0
  for value in values { total += value }
  total / F64(values.size)
}

pub fn mean_difference(first: [F64], second: [F64]) -> F64 { mean(first) - mean(second) }

pub fn is_close(value: F64, expected: F64) -> Bool { (value - expected).abs() <= 1e-9 }

pub data Singular {}

pub fn singular_if(is_singular: Bool) -> F64 {
  if is_singular { fail Singular {} }
  0.0
}

pub fn group(name: Str, rows: [F64]) -> Group<F64> { Group { name, rows } }
