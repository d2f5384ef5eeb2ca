import resample { Group }

pub fn mean(values: [F64]) -> F64 {
  var total = 0.0
  for value in values { total += value }
  total / F64(values.size)
}

pub fn group(name: Str, rows: [F64]) -> Group<F64> { Group { name, rows } }
