import resample { Stream }

test "a stream from entropy records its whole seed, so that it can be repeated" {
  Random.bytes.answer_next([1, 2, 3, 4, 5, 6, 7, 8])
  stream = resample.from_entropy()
  expect stream.path.seed == 0x0807_0605_0403_0201
  expect stream == Stream.at(stream.path)
}

test "each call takes a fresh seed" {
  expect resample.from_entropy().path != resample.from_entropy().path
}
