import resample { Alternative, Stream }
import ./helpers { Singular, is_close, mean_difference, one_drug, other_drug, singular_if }

fn median(values: [F64]) -> F64 {
  ordered = values.sorted()
  (ordered[(values.size - 1) / 2] + ordered[values.size / 2]) / 2.0
}

fn present(values: [F64]) -> List<F64?> { values.map(value => some(value)) }

// The values in these six tests come from the owner, and must never change.
test "with nothing missing, the sleep study has the paired test's answer" {
  stream = Stream.new(2027).child("sleep")
  outcome =
    resample.complete_pairs_test(stream, present(one_drug), present(other_drug), mean_difference)
  expect is_close(outcome.observed, 1.58) and outcome.p_value == 0.0048
  expect outcome.pairs_used == 10 and outcome.left_out.is_empty()
  expect outcome.alternative == :two_sided
  expect outcome.distribution
    == resample.paired_test(stream, one_drug, other_drug, mean_difference).distribution
}

test "a measurement whose partner is missing doesn't affect the result" {
  stream = Stream.new(2027).child("sleep")
  outcomes = [(2.2, 0.5), (1_000_000.0, F64.nan())].map(((one, other)) => {
    first = present(one_drug) + [some(one), none]
    second = present(other_drug) + [none, some(other)]
    resample.complete_pairs_test(stream, first, second, mean_difference)
  })

  expect is_close(outcomes[0].observed, 1.58) and outcomes[0].p_value == 0.0048
  expect outcomes[0].pairs_used == 10 and outcomes[0].left_out == [10, 11]
  expect outcomes[1] == outcomes[0]
}

test "a pair that lacks either measurement, or both, is left out" {
  first: List<F64?> = [142.0, 138.0, 150.0, 129.0, 161.0, 147.0, 135.0, none, 158.0]
  second: List<F64?> = [136.0, 139.0, 141.0, 130.0, 149.0, 140.0, none, none, none]
  stream = Stream.new(11).child("clinic")
  outcome = resample.complete_pairs_test(stream, first, second, mean_difference, :greater, 999)
  expect is_close(outcome.observed, 16.0 / 3.0) and outcome.p_value == 0.068
  expect outcome.pairs_used == 6 and outcome.left_out == [6, 7, 8]
  expect "{outcome.path}" == "11/clinic"
}

test "a difference of medians can be tested, with a gap at the very start" {
  first: List<F64?> = [none, 12.0, 15.0, 11.0, none, 18.0, 14.0, 20.0, 13.0, 17.0, 16.0, 19.0]
  second: List<F64?> = [9.0, 10.0, 11.0, 12.0, none, 13.0, none, 15.0, 12.0, 14.0, 17.0, 13.0]
  stream = Stream.new(2027).child("visit")
  (alternative, p) = each((Alternative.greater, 0.066), (Alternative.two_sided, 0.132))
  outcome = resample.complete_pairs_test(
    stream,
    first,
    second,
    (a, b) => median(a) - median(b),
    alternative,
  )
  expect is_close(outcome.observed, 3.0) and outcome.p_value == p
  expect outcome.pairs_used == 9 and outcome.left_out == [0, 4, 6]
}

test "one complete pair is enough" {
  (alternative, p) = each((Alternative.greater, 0.47), (Alternative.less, 1.0))
  (first, second) = ([some(3.0), none], present([1.0, 5.0]))
  outcome =
    resample.complete_pairs_test(Stream.new(5), first, second, mean_difference, alternative, 99)
  expect outcome.observed == 2.0 and outcome.p_value == p and outcome.alternative == alternative
  expect outcome.pairs_used == 1 and outcome.left_out == [1]
}

test "overwhelming evidence from complete pairs gives the smallest p-value, and not zero" {
  twos = present(List.filled(40, 2.0)) + [some(2.0), none]
  ones = present(List.filled(40, 1.0)) + [none, some(1.0)]
  outcome = resample.complete_pairs_test(Stream.new(5), twos, ones, mean_difference, :greater, 99)
  expect outcome.observed == 1.0 and outcome.p_value == 0.01
  expect outcome.pairs_used == 40 and outcome.left_out == [40, 41]
}

// This value comes from a separate implementation in Python. Renumbering the pairs gives 0.1264.
test "a test with gaps before complete pairs is the same in every release" {
  first: List<F64?> = [142.0, 138.0, none, 150.0, 129.0, 161.0, 135.0, 147.0]
  second: List<F64?> = [136.0, 139.0, 144.0, 141.0, 130.0, 149.0, none, 140.0]
  stream = Stream.new(2027).child("clinic")
  outcome = resample.complete_pairs_test(stream, first, second, mean_difference)
  expect outcome.p_value == 0.1338 and outcome.left_out == [2, 6]
}

// This follows README.md's recipe, with gaps anywhere. Each list has its own bits of the statistic,
// so that it shows where every row went.
test "pair i is shuffled on the child named i, whichever others are left out" (
  seed: u64,
  has_first: [Bool; 12],
  has_second: [Bool; 12],
) {
  // The last pair is always complete.
  first: List<Int?> = List.filled_by(13, i => if i == 12 or has_first[i] { 1 << i } else { none })
  second: List<Int?> = List.filled_by(13, i => if i == 12 or has_second[i] { 0 } else { none })
  positions = List.filled_by(13, i => i)
  used = positions.filter(i => i == 12 or (has_first[i] and has_second[i]))

  stream = Stream.new(seed)
  by_hand = List.filled_by(3, n => {
    var total = 0
    for i in used {
      var draws = stream.child("{i}").child("permutation-{n}")
      total += if draws.below(2) == 0 { 1 << (i + 13) } else { 1 << i }
    }

    F64(total)
  })

  outcome = resample.complete_pairs_test(
    stream,
    first,
    second,
    (a, b) => F64(a.sum() + (b.sum() << 13)),
    permutations: 3,
  )
  expect outcome.distribution == by_hand and outcome.pairs_used == used.size
  expect outcome.left_out.map(i => Int(i)) == positions.filter(i => not used.has(i))
}

test "a statistic gets just the complete pairs, in the caller's order" (seed: u64) {
  first: List<Text?> = [none, "di before", "cy before", "bo before", none, "ann before"]
  second: List<Text?> = ["ed after", "di after", none, "bo after", none, "ann after"]
  outcome = resample.complete_pairs_test(Stream.new(seed), first, second, (a, b) => {
    pairs = List.filled_by(a.size, i => [a[i], b[i]].sorted().join(", "))
    expected: List<Text> = ["di after, di before", "bo after, bo before", "ann after, ann before"]
    if a.size == b.size and pairs == expected { 1.0 } else { 0.0 }
  }, permutations: 5)

  expect outcome.observed == 1.0 and outcome.distribution == List.filled(5, 1.0)
  expect outcome.pairs_used == 3 and outcome.left_out == [0, 2, 4]
}

test "a row that's itself an empty optional isn't missing" {
  blank: Int? = none
  first: List<Int??> = [some(blank), none, some(some(1))]
  second: List<Int??> = [some(some(2)), some(blank), some(blank)]
  outcome = resample.complete_pairs_test(
    Stream.new(1),
    first,
    second,
    (a, b) => F64(a.count(row => row is none) + b.count(row => row is none)),
    permutations: 3,
  )
  expect outcome.observed == 2.0 and outcome.pairs_used == 2 and outcome.left_out == [1]
}

test "missing entries count toward the sizes of lists that are refused" {
  (stream, three, four) =
    (Stream.new(1), present([1.0, 2.0, 3.0]), present([4.0, 5.0, 6.0]) + [none])
  expect resample.complete_pairs_test(stream, three, four, mean_difference) fails :unequal_sizes(
    3,
    4,
  )
  expect resample.complete_pairs_test(stream, four, three, mean_difference) fails :unequal_sizes(
    4,
    3,
  )
}

test "having no complete pair is refused as having no pairs" {
  (stream, empty) = (Stream.new(1), List<F64?>())
  expect resample.complete_pairs_test(
    stream,
    [some(1.0), none],
    [none, some(2.0)],
    mean_difference,
  ) fails :empty_dataset
  expect resample.complete_pairs_test(stream, empty, empty, mean_difference) fails :empty_dataset
}

test "a NaN is a value, and isn't left out" {
  (first, second) = ([some(1.0), some(F64.nan()), none], present([2.0, 3.0, 4.0]))
  expect resample.complete_pairs_test(
    Stream.new(1),
    first,
    second,
    mean_difference,
  ) fails :nan_for_dataset

  counted = resample.complete_pairs_test(Stream.new(1), first, second, (a, _) => F64(a.size))
  expect counted.observed == 2.0 and counted.left_out == [2]
}

test "a statistic's NaN or its own failure reaches the caller of a test of complete pairs" {
  stream = Stream.new(1)
  (first, second) = (present(one_drug) + [none], present(other_drug) + [none])
  expect resample.complete_pairs_test(stream, first, second, (a, _) => if a == one_drug {
    0.0
  } else {
    F64.nan()
  }) fails :nan_for_replicate(0)

  on_dataset = each(true, false)
  expect resample.complete_pairs_test(
    stream,
    first,
    second,
    (a, _) => singular_if((a == one_drug) == on_dataset),
    permutations: 3,
  ) fails Singular {}
}
