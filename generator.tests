import sha256

test "it draws xoshiro256**'s reference values" {
  var generator = Generator { a: 1, b: 2, c: 3, d: 4 }
  expect List.filled_by(6, _ => generator.next())
    == [11520, 0, 1509978240, 1215971899390074240, 1216172134540287360, 607988272756665600]
}

// 2^64 % 6 is 4, so a die rejects the four raw values whose products have a low half under 4.
expect index_for(0, 6) is none
expect index_for(1, 6) == 0
expect index_for(1 << 63, 6) is none
expect index_for(u64.max_value(), 6) == 5
expect index_for(0, 8) == 0
expect index_for(u64.max_value(), 1) == 0
expect index_for(u64.max_value(), Int.max_value()) == Int.max_value() - 1

fn plain_below(edit generator: Generator, bound: Bound) -> Int {
  span: i128 = 1 << 64
  loop {
    product = i128(generator.next()) * bound
    if product % span >= span % bound { return Int(product / span) }
  }
}

test "bounded draws match plain arithmetic" (seed: List<u8>, bounds: List<Bound>) {
  var fast = Generator.new(sha256.sha256(seed)), plain = Generator.new(sha256.sha256(seed))

  // A quarter of all draws are rejected for the last two.
  for bound in bounds + [3 << 61, 3 << 61] {
    expect fast.below(bound) == plain_below(edit plain, bound)
    expect fast == plain
  }
}

// Without rejection, these three remainders would come up in the ratio 3:3:2.
test "a bound that needs many rejections is still even" {
  var generator = Generator.new(sha256.sha256("even")), counts = [0; 3]
  for _ in 0..9000 { counts[generator.below(3 << 61) % 3] += 1 }
  expect counts.all(count => 2850 <= count <= 3150)
}
