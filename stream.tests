fn first_draws(take stream: Stream) -> List<u64> { List.filled_by(3, _ => stream.next()) }

// These values come from a separate implementation in Python. If they ever change, so does every
// result that anyone has handed in or published.
test "draws are the same in every release" {
  course = Stream.new(2027)
  expect first_draws(course) == [12301670056545188856, 6683450204608504637, 14580286861094318296]
  expect first_draws(course.child("Zoë").child("table 2"))
    == [12182436137478274104, 7656226629766983914, 3053155710498120048]

  var ann = course.child("ann")
  expect List.filled_by(10, _ => ann.below(6)) == [0, 0, 3, 5, 0, 1, 1, 1, 0, 1]
}

// These values come from the owner, and must never change.
test "draws that pass over a rejected raw value are the same in every release" {
  // The first raw value is rejected, so skipping it changes nothing.
  var stream = Stream.new(2027)
  if each(false, true) { _ = stream.next() }
  expect List.filled_by(3, _ => stream.below(6917529027641081856))
    == [2506293826728189238, 1476969366998747017, 5792590727454592097]
}

test "a stream is found again from its printed path" (seed: u64, names: List<Text>) {
  var stream = Stream.new(seed)
  for name in names { stream = stream.child(name) }
  path = SeedPath.read("{stream.path}") else panic("a printed path reads back")
  expect first_draws(Stream.at(path)) == first_draws(stream)
}

test "other draws and other children don't shift a child" (seed: u64, others: List<Text>) {
  var course = Stream.new(seed)
  expected = first_draws(course.child("ann"))
  for name in others {
    _ = course.next()
    _ = first_draws(course.child(name))
  }

  expect first_draws(course.child("ann")) == expected
}

test "paths that are nearly alike have different draws" {
  one = Stream.new(1)
  streams = [
    one,
    Stream.new(12),
    one.child("2"),
    one.child(""),
    one.child("").child(""),
    one.child("ab"),
    one.child("Ab"),
    one.child("a/b"),
    one.child("a%2Fb"),
    one.child("a").child("b"),
    one.child("b").child("a"),
  ]

  expect Set.of(streams.map(stream => first_draws(stream))).size == streams.size
}

// SHA-256 works in blocks of 64 bytes, so these put the number at every place in a block.
test "a series draws as its children do, whatever the length of their paths" {
  parent = Stream.new(2027).child("x".repeat(each(0..130)))
  series = Series.new(parent.path, "bootstrap-")
  for number in [0, 9, 10, 9998, 5_000_000_000] {
    expect series.generator(Numeral(number)) == parent.child("bootstrap-{number}").generator
  }
}

test "a series draws as its children do, whatever their names" (
  path: SeedPath,
  label: Text,
  number: Size,
) {
  expect Series.new(path, label).generator(Numeral(number))
    == Stream.at(path).child("{label}{number}").generator
}
