import resample { Group }

pub fn mean(values: [F64]) -> F64 {
  var total = 0.0
  for value in values { total += value }
  total / F64(values.size)
}

pub fn mean_difference(first: [F64], second: [F64]) -> F64 { mean(first) - mean(second) }

pub fn is_close(value: F64, expected: F64) -> Bool { (value - expected).abs() <= 1e-9 }

pub data Singular {}

pub fn singular_if(is_singular: Bool) -> F64 {
  if is_singular { fail Singular {} }
  0.0
}

pub fn group(name: Str, rows: [F64]) -> Group<F64> { Group { name, rows } }
