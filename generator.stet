// The random number generator, xoshiro256** (prng.di.unimi.it), and bounded draws from it.
//
// Stet's own `random` has the same generator, but it takes only 64 bits of seed, and the way that
// it bounds a draw has changed between releases. Published results depend on every bit here.

import u128

// The number of values that a bounded draw chooses among.
pub type Bound = Int where it >= 1

pub type Generator { a: u64, b: u64, c: u64, d: u64 }

// The key has to look random, as a hash does. One that's all zeros would only ever draw 0.
pub fn Generator.new(key: [u8; 32]) -> Generator {
  Generator { a: key.load_le64(0), b: key.load_le64(8), c: key.load_le64(16), d: key.load_le64(24) }
}

pub fn Generator.next(edit self) -> u64 {
  raw = (@b *% 5).rotate_left(7) *% 9
  shifted = @b <<% 17
  @c ^= @a
  @d ^= @b
  @b ^= @c
  @a ^= @d
  @c ^= shifted
  @d = @d.rotate_left(45)
  raw
}

// Draws until a raw value is accepted. More than half always are, whatever the bound.
pub fn Generator.below(edit self, bound: Bound) -> Int {
  claim 0 <= result < bound
  claim last Generator.next returned raw and index_for(raw, bound) == some(result)

  // The first raw value that's accepted is the answer. To pass over one would favor other indexes.
  claim before Generator.next(_) {
    every Generator.next returned raw { index_for(raw, bound) is none }
  }

  loop {
    if index_for(@next(), bound) is some(index) { return index }
  }
}

// Maps a raw draw onto 0..bound by Lemire's method, or rejects it. The index is the high half of
// raw * bound, and the low half picks out the 2^64 % bound draws that would favor some indexes.
fn index_for(raw: u64, bound: Bound) -> Int? {
  claim if result is some(index) { 0 <= index < bound }

  size = u64(bound)
  product = u128.mul_wide(raw, size)

  // The surplus is less than the size, so the first test nearly always saves the division.
  if product.low < size and product.low < (0 -% size) % size { return none }
  Int(product.high)
}

// No index is favored: each comes from one run of raw draws, and all the runs are equally long.
pub proof fn no_index_is_favored(raw: u64, bound: Bound, index: Int) {
  require 0 <= index < bound

  spec start = run_start(index, bound)
  spec end = start + (1 << 64) / bound

  claim 0 <= start < end <= 1 << 64
  claim (index_for(raw, bound) == some(index)) == (start <= raw < end)
}

spec fn run_start(index: Int, bound: Bound) -> Int {
  (index * (1 << 64) + (1 << 64) % bound + bound - 1) / bound
}
