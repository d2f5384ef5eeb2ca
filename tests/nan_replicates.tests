import resample { Stream }
import ./helpers { mean }

// A resample that repeats one of these rows has no spread, so its correlation is NaN.
const points = [(24.0, 3.0), (31.0, 5.0), (28.0, 4.0), (35.0, 8.0), (27.0, 6.0), (22.0, 1.0)]

fn correlation(rows: [(F64, F64)]) -> F64 {
  (x_mean, y_mean) = (mean(rows.map(row => row.0)), mean(rows.map(row => row.1)))
  var xy = 0.0, xx = 0.0, yy = 0.0
  for (x, y) in rows {
    xy += (x - x_mean) * (y - y_mean)
    xx += (x - x_mean) * (x - x_mean)
    yy += (y - y_mean) * (y - y_mean)
  }

  xy / (xx * yy).sqrt()
}

test "every student in a class gets an interval for the correlation of six rows" {
  set_time_limit(120s)
  for student in 0..100 {
    stream = Stream.new(2027).child("student{student}")
    expect resample.bootstrap_interval(stream, points, correlation) succeeds
  }
}
