// Times the analyses in a built program, against a plain loop and against themselves. Only
// ratios are checked, so the machine's speed doesn't matter.
import resample { Group, Stream }
import sha256
import unix { Process }
import ./helpers { confirm, mean, mean_difference }

const pairs = 2000
const permutations = 199

fn leading_row(groups: [Group<F64>]) -> F64 { groups[0].rows[0] }

fn cpu_time() -> F64 { F64(Process.read_clock(:thread)) }

// Returns how many times as long `work` takes as `yardstick`. They take turns, and the least CPU
// time of each counts, so that a busy machine doesn't decide the answer.
fn times_as_long<E>(work: fn() fails E, yardstick: fn() fails E) -> F64 fails E {
  var best_work = F64.infinity(), best_yardstick = F64.infinity()
  for _ in 0..9 {
    start = cpu_time()
    work()
    middle = cpu_time()
    yardstick()
    best_work = min(best_work, middle - start)
    best_yardstick = min(best_yardstick, cpu_time() - middle)
  }

  best_work / best_yardstick
}

fn plain_distribution(path: Str, first: [F64], second: [F64]) -> List<F64> {
  List.filled_by(permutations, n => {
    var one = copy first, other = copy second
    for i in 0..first.size {
      // `below(2)` is the top bit of the first draw, which only reads the key's second word.
      key = sha256.sha256("{path}/{i}/permutation-{n}")
      draw = (key.load_le64(8) *% 5).rotate_left(7) *% 9
      if draw >> 63 == 0 { swap(edit one[i], edit other[i]) }
    }

    mean_difference(one, other)
  })
}

fn time_against_a_plain_loop() {
  stream = Stream.new(2027).child("sleep")
  first = List.filled_by(pairs, i => F64(i % 97))
  second = List.filled_by(pairs, i => F64(i % 97 + i % 3 - 1))
  expected = plain_distribution("2027/sleep", first, second)

  ratio = times_as_long(
    () => {
      outcome =
        resample.paired_test(stream, first, second, mean_difference, permutations: permutations)
      confirm(outcome.distribution == expected, "a paired test follows the recipe")
    },
    () => confirm(plain_distribution("2027/sleep", first, second) == expected, "the loop repeats"),
  )

  confirm(ratio < 2.0, "a paired test took {ratio.to_fixed(1)} times as long as a plain loop")
}

type Analysis =
  | bootstrap_interval
  | two_sample_interval
  | grouped_interval
  | permutation_test
  | two_sample_test
  | within_groups_test
  | paired_test
  | complete_pairs_test

// The data is tiny, so that nearly all of the time goes to finding each replicate's draws.
fn run(analysis: Analysis, stream: Stream) {
  count = 20_000
  (first, second) = ([1.0, 2.0, 4.0], [3.0, 5.0, 9.0])
  groups = [Group { name: "a", rows: first }, Group { name: "b", rows: second }]
  entries: List<F64?> = [1.0, none, 4.0]
  distribution = match analysis {
    :bootstrap_interval => resample.bootstrap_interval(stream, first, mean, 0.9, count).distribution
    :two_sample_interval =>
      resample.two_sample_interval(stream, first, second, mean_difference, 0.9, count).distribution
    :grouped_interval =>
      resample.grouped_interval(stream, groups, leading_row, 0.9, count).distribution
    :permutation_test => resample.permutation_test(stream, first, mean, :less, count).distribution
    :two_sample_test =>
      resample.two_sample_test(stream, first, second, mean_difference, :less, count).distribution
    :within_groups_test =>
      resample.within_groups_test(stream, groups, leading_row, :less, count).distribution
    :paired_test =>
      resample.paired_test(stream, first, second, mean_difference, :less, count).distribution
    :complete_pairs_test => resample.complete_pairs_test(
      stream, entries, entries, mean_difference, :less, count,
    ).distribution
  }

  confirm(distribution.size == count, "every replicate is drawn")
}

// The long path is 1,024 bytes longer, so that both end at the same place in a block of SHA-256.
fn time_a_long_path() {
  short = Stream.new(2027)
  long = short.child("x".repeat(1023))
  for analysis in Analysis.all {
    ratio = times_as_long(() => run(analysis, long), () => run(analysis, short))
    confirm(ratio < 2.0, "{analysis.name} took {ratio.to_fixed(1)} times as long on a long path")
  }
}

fn main() {
  time_a_long_path()
  time_against_a_plain_loop()
}
