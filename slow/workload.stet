// Runs one call for slow/compare.sh, and prints a digest of its answer and its CPU time.
// The arguments are the call, the number of rows, pairs or groups, the number of resamples, and how
// many steps of 16 bytes to move the stack down by.
import codec
import resample { Count, Group, Stream }
import sha256
import unix { Process }
import /test/helpers { mean, mean_difference }

type Call =
  | paired_test
  | complete_pairs_test
  | within_groups_test
  | permutation_test
  | two_sample_test
  | bootstrap_interval
  | two_sample_interval
  | grouped_interval
  | bootstrap
  | bootstrap_indices
  | shuffle
  | grouped_bootstrap
  | grouped_shuffle

data BadArguments {}

fn second_total(groups: [Group<F64>]) -> F64 { groups.sum(group => group.rows[1]) }

// Returns a number for each resample.
fn run(call: Call, size: Count, count: Count) -> List<F64> {
  stream = Stream.new(2027).child("sleep")
  first = List.filled_by(size, i => F64(i % 97))
  second = List.filled_by(size, i => F64(i % 97 + i % 3 - 1))
  whole = first.map(value => some(value))
  with_gaps: List<F64?> = List.filled_by(size, i => if i % 7000 == 0 { none } else { second[i] })
  groups = List.filled_by(size, i => Group { name: "g{i}", rows: [first[i], second[i]] })
  match call {
    :paired_test =>
      resample.paired_test(stream, first, second, mean_difference, :greater, count).distribution
    :complete_pairs_test => resample.complete_pairs_test(
      stream, whole, with_gaps, mean_difference, :greater, count,
    ).distribution
    :within_groups_test =>
      resample.within_groups_test(stream, groups, second_total, :greater, count).distribution
    :permutation_test =>
      resample.permutation_test(stream, first, rows => rows[0], :greater, count).distribution
    :two_sample_test =>
      resample.two_sample_test(stream, first, second, mean_difference, :greater, count).distribution
    :bootstrap_interval => resample.bootstrap_interval(stream, first, mean, 0.9, count).distribution
    :two_sample_interval =>
      resample.two_sample_interval(stream, first, second, mean_difference, 0.9, count).distribution
    :grouped_interval =>
      resample.grouped_interval(stream, groups, second_total, 0.9, count).distribution
    :bootstrap => List.filled_by(count, n => resample.bootstrap(stream, first, n).values[0])
    :bootstrap_indices =>
      List.filled_by(count, n => F64(resample.bootstrap_indices(stream, size, n).values[0]))
    :shuffle => List.filled_by(count, n => resample.shuffle(stream, first, n).values[0])
    :grouped_bootstrap =>
      List.filled_by(count, n => second_total(resample.grouped_bootstrap(stream, groups, n).values))
    :grouped_shuffle =>
      List.filled_by(count, n => second_total(resample.grouped_shuffle(stream, groups, n).values))
  }
}

fn count_from(text: Str) -> Count {
  Count.of(text.to_int() else fail BadArguments {}) else fail BadArguments {}
}

fn measure() {
  [name, size, count, _] = Env.args() else fail BadArguments {}
  call = Call.from_name("{name}") else fail BadArguments {}

  start = Process.read_clock(:thread)
  values = run(call, count_from("{size}"), count_from("{count}"))
  time = Process.read_clock(:thread) - start

  var bytes = List<u8>()
  for value in values { bytes.put_le64(value.bits()) }
  Console.print("{codec.hex(sha256.sha256(bytes))} {time}")
}

// The compiler joins each two levels of this into one frame of 16 bytes. Adding to the result keeps
// it from becoming a loop.
fn measure_below(frames: u8) -> Int {
  if frames == 0 {
    measure()
    return 0
  }

  // allow(may-not-terminate): it counts down to 0, and `measure` doesn't call it.
  measure_below(frames - 1) + 1
}

fn main() {
  [_, _, _, steps] = Env.args() else fail BadArguments {}
  frames = u8.of(steps.to_int() else fail BadArguments {}) else fail BadArguments {}

  // With only one caller, `measure` would be inlined into `measure_below`, and enlarge its frames.
  if frames == 0 { measure() } else { _ = measure_below(2 * frames) }
}
