// A student analyzes an experiment, and a grader repeats the work from its seed path alone.
import resample { SeedPath, Stream }

// The heights of seedlings in centimeters, with fertilizer and without.
const treated = [24.0, 31.0, 28.0, 35.0, 27.0]
const control = [22.0, 25.0, 19.0, 28.0, 21.0, 26.0]

fn mean(values: [F64]) -> F64 { values.sum() / F64(values.size) }

fn print_mean_height(stream: Stream) -> SeedPath {
  interval = resample.bootstrap_interval(stream, treated, mean, level: 0.95)
  Console.print("  mean {interval.observed}, 95% interval {interval.low} to {interval.high}")
  interval.path
}

fn print_effect(stream: Stream) -> SeedPath {
  outcome = resample.two_sample_test(stream, treated, control, (a, b) => mean(a) - mean(b))
  Console.print("  difference {outcome.observed}, p = {outcome.p_value}")
  outcome.path
}

fn main() {
  ann = Stream.new(2027).child("ann")
  Console.print("Ann gets:")
  height_path = "{print_mean_height(ann.child("height"))}"
  effect_path = "{print_effect(ann.child("effect"))}"

  Console.print("From {height_path} and {effect_path}, her grader gets:")
  _ = print_mean_height(stream_from(height_path))
  _ = print_effect(stream_from(effect_path))
}

data InvalidPath { text: Text }

fn stream_from(text: Str) -> Stream {
  Stream.at(SeedPath.read(text) else fail InvalidPath { text })
}
