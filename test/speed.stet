// Times the package against plain loops that follow README.md's recipe, in a built program. Only
// ratios are checked, so the machine's speed doesn't matter.
import resample { Stream }
import sha256

const pairs = 2000
const permutations = 199

fn mean(values: [F64]) -> F64 { values.sum() / F64(values.size) }

fn mean_difference(first: [F64], second: [F64]) -> F64 { mean(first) - mean(second) }

data Mismatch { what: Text }

fn confirm(holds: Bool, what: Str) {
  if not holds { fail Mismatch { what } }
}

// Returns how many times as long `work` takes as `yardstick`. They take turns, and the best time of
// each counts, so that a busy machine doesn't decide the answer.
fn times_as_long<E>(work: fn() fails E, yardstick: fn() fails E) -> F64 fails E {
  var best_work = F64.infinity(), best_yardstick = F64.infinity()
  for _ in 0..9 {
    start = Clock.monotonic()
    work()
    middle = Clock.monotonic()
    yardstick()
    best_work = min(best_work, (middle - start).float_seconds())
    best_yardstick = min(best_yardstick, (Clock.monotonic() - middle).float_seconds())
  }

  best_work / best_yardstick
}

fn plain_distribution(path: Str, first: [F64], second: [F64]) -> List<F64> {
  List.filled_by(permutations, n => {
    var one = copy first, other = copy second
    for i in 0..first.size {
      // `below(2)` is the top bit of the first draw, which only reads the key's second word.
      key = sha256.sha256("{path}/{i}/permutation-{n}")
      draw = (key.load_le64(8) *% 5).rotate_left(7) *% 9
      if draw >> 63 == 0 { swap(edit one[i], edit other[i]) }
    }

    mean_difference(one, other)
  })
}

fn main() {
  stream = Stream.new(2027).child("sleep")
  first = List.filled_by(pairs, i => F64(i % 97))
  second = List.filled_by(pairs, i => F64(i % 97 + i % 3 - 1))
  expected = plain_distribution("2027/sleep", first, second)

  ratio = times_as_long(
    () => {
      outcome =
        resample.paired_test(stream, first, second, mean_difference, permutations: permutations)
      confirm(outcome.distribution == expected, "a paired test follows the recipe")
    },
    () => confirm(plain_distribution("2027/sleep", first, second) == expected, "the loop repeats"),
  )

  confirm(ratio < 2.0, "a paired test took {ratio.to_fixed(1)} times as long as a plain loop")
}
