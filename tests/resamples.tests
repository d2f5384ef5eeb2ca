import resample { Stream }

const rows = [0, 1, 2, 3, 4, 5, 6, 7]

// These values come from a separate implementation in Python, and must never change.
test "resamples are the same in every release" {
  ann = Stream.new(2027).child("ann")
  expect resample.bootstrap(ann, rows, 0).values == [0, 7, 1, 6, 0, 3, 2, 4]
  expect resample.bootstrap(ann, rows, 1).values == [4, 4, 0, 7, 0, 2, 5, 4]
  expect resample.shuffle(ann, rows, 0).values == [0, 2, 4, 6, 3, 5, 1, 7]
  expect resample.shuffle(ann, rows, 1).values == [7, 2, 4, 3, 0, 5, 1, 6]
}

// The fixed values only cover a few rows and the first replicates, so these follow README.md's
// recipe for many more.
fn plain_bootstrap(stream: Stream, size: Size, replicate: Size) -> List<Int> {
  var draws = stream.child("bootstrap-{replicate}")
  List.filled_by(size, _ => draws.below(size))
}

fn plain_shuffle(stream: Stream, size: Size, replicate: Size) -> List<Int> {
  var draws = stream.child("permutation-{replicate}")
  var order = List.filled_by(size, i => i), i = size - 1
  while i >= 1 {
    order.swap(i, draws.below(i + 1))
    i -= 1
  }

  order
}

fn follows_the_recipe(stream: Stream, size: Size, replicate: Size) -> Bool {
  dataset = List.filled_by(size, i => i)
  resample.bootstrap(stream, dataset, replicate).values == plain_bootstrap(stream, size, replicate)
    and resample.shuffle(stream, dataset, replicate).values
      == plain_shuffle(stream, size, replicate)
}

test "resamples follow the published recipe" (seed: u64, size: u8, replicate: Size) {
  expect follows_the_recipe(Stream.new(seed), size, replicate)
}

test "a late resample of a large dataset follows it too" {
  expect follows_the_recipe(Stream.new(2027), 70_000, 5_000_000_000)
}

test "a resample's path reproduces it" (seed: u64, name: Text, dataset: List<u8>, replicate: Size) {
  var stream = Stream.new(seed).child(name)
  _ = stream.next()

  drawn = resample.bootstrap(stream, dataset, replicate)
  expect resample.bootstrap(Stream.at(drawn.path), dataset, drawn.replicate) == drawn

  shuffled = resample.shuffle(stream, dataset, replicate)
  expect resample.shuffle(Stream.at(shuffled.path), dataset, shuffled.replicate) == shuffled
}

test "a bootstrap holds the rows that its indices name" (seed: u64, dataset: List<Text>) {
  stream = Stream.new(seed)
  indices = resample.bootstrap_indices(stream, dataset.size, 0).values
  expect resample.bootstrap(stream, dataset, 0).values == indices.map(index => dataset[index])
}

test "a shuffle keeps every value and its count" (seed: u64, dataset: List<Text>) {
  expect resample.shuffle(Stream.new(seed), dataset, 0).values.sorted() == dataset.sorted()
}

test "datasets of no rows and of one row resample as themselves" {
  dataset = rows[..each(0, 1)]
  expect resample.bootstrap(Stream.new(1), dataset, 0).values == dataset
  expect resample.shuffle(Stream.new(1), dataset, 0).values == dataset
}

// Each outcome is expected 200 times, with a standard deviation of 14.
test "every bootstrap of three rows and every order of four is about equally likely" {
  stream = Stream.new(1)
  var bootstraps = Map<List<Int>, Int>(), orders = Map<List<Int>, Int>()
  for n in 0..27 * 200 {
    bootstraps.increment(resample.bootstrap(stream, rows[..3], n).values)
  }

  for n in 0..24 * 200 {
    orders.increment(resample.shuffle(stream, rows[..4], n).values)
  }

  expect bootstraps.size == 27 and bootstraps.all((_, count) => 150 <= count <= 250)
  expect orders.size == 24 and orders.all((_, count) => 150 <= count <= 250)
}

// This only compiles if a row may be a borrow, and if a resample doesn't borrow its dataset.
fn resample_twice<T: Copy>(stream: Stream, dataset: [T]) -> List<T> {
  resample.shuffle(stream, resample.bootstrap(stream, dataset, 0).values, 0).values
}

expect resample_twice(Stream.new(1), ["ann", "ann"]) == ["ann", "ann"]
