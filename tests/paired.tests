import resample { Alternative, Problem, Stream }
import ./helpers { Singular, is_close, mean_difference, one_drug, other_drug, singular_if }

// The values in these two tests come from the owner, and must never change.
test "a paired test is the same in every release, and finds what a two-sample test misses" {
  stream = Stream.new(2027).child("sleep")
  outcome = resample.paired_test(stream, one_drug, other_drug, mean_difference)
  expect is_close(outcome.observed, 1.58) and outcome.p_value == 0.0048
  expect "{outcome.path}" == "2027/sleep"
  expect outcome.alternative == :two_sided and outcome.distribution.size == 9999
  expect resample.two_sample_test(stream, one_drug, other_drug, mean_difference).p_value == 0.0838
}

test "overwhelming evidence from pairs gives the smallest p-value, and not zero" {
  (twos, ones) = (List.filled(40, 2.0), List.filled(40, 1.0))
  outcome = resample.paired_test(Stream.new(5), twos, ones, mean_difference, :greater, 99)
  expect outcome.p_value == 0.01
}

// This follows README.md's recipe, on enough pairs that some names have two digits. Each list has
// its own bits of the statistic, so that it shows where every row went.
test "pair i is shuffled on the child named i" (seed: u64, alternative: Alternative) {
  stream = Stream.new(seed)
  (first, second) = (List.filled_by(12, i => 1 << i), List.filled(12, 0))
  by_hand = List.filled_by(3, n => {
    var total = 0
    for i in 0..12 {
      var draws = stream.child("{i}").child("permutation-{n}")
      total += if draws.below(2) == 0 { first[i] << 12 } else { first[i] }
    }

    F64(total)
  })

  outcome = resample.paired_test(
    stream,
    first,
    second,
    (a, b) => F64(a.sum() + (b.sum() << 12)),
    alternative,
    3,
  )
  expect outcome.distribution == by_hand and outcome.alternative == alternative
}

test "a statistic finds each pair at its own position in both lists" (seed: u64) {
  first = ["ann before", "bo before", "cy before"]
  second = ["ann after", "bo after", "cy after"]
  outcome = resample.paired_test(Stream.new(seed), first, second, (a, b) => {
    whole = [0, 1, 2].count(i => [a[i], b[i]].sorted() == [second[i], first[i]])
    F64(whole)
  }, permutations: 5)

  expect outcome.observed == 3.0 and outcome.distribution == List.filled(5, 3.0)
}

// 30 are expected, with a standard deviation of 5.
test "pairs that don't differ are called significant at 10% about a tenth of the time" {
  var alarms = 0
  for trial in 0..300 {
    var stream = Stream.new(1).child("{trial}")
    noise = List.filled_by(20, i => F64(i % 10 * 1_000_000 + stream.below(1_000_000)))
    outcome =
      resample.paired_test(stream, noise[..10], noise[10..], mean_difference, permutations: 19)
    if outcome.p_value <= 0.1 { alarms += 1 }
  }

  expect 15 <= alarms <= 45
}

test "lists of different sizes are refused, with both sizes" {
  (first, second) = each((3, 4), (4, 3), (0, 1))
  expect resample.paired_test(
    Stream.new(1),
    one_drug[..first],
    other_drug[..second],
    mean_difference,
  ) fails :unequal_sizes(a, b) and (a, b) == (first, second)
}

test "a paired test that would mean nothing is refused" {
  (stream, empty) = (Stream.new(1), List<F64>())
  expect resample.paired_test(stream, empty, empty, mean_difference) fails :empty_dataset
  expect resample.paired_test(stream, [F64.nan()], [1.0], mean_difference) fails :nan_for_dataset
  expect resample.paired_test(stream, one_drug, other_drug, (a, _) => if a == one_drug {
    0.0
  } else {
    F64.nan()
  }) fails :nan_for_replicate(0)
}

test "a statistic's own failure reaches the caller, from the pairs or from a shuffle of them" {
  on_dataset = each(true, false)
  expect resample.paired_test(
    Stream.new(1),
    one_drug,
    other_drug,
    (a, _) => singular_if((a == one_drug) == on_dataset),
    permutations: 3,
  ) fails Singular {}
}

expect "{Problem.unequal_sizes(3, 4)}" == "lists of sizes 3 and 4 can't be paired"
