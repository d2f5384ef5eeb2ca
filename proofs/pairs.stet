// What a shuffle does to a pair, and which lists sort out into the same pairs. The laws in
// proved.stet rest on these.

part of resample

internal proof fn shuffles_keep_or_swap_each_pair(stream: Stream, first: [Int], second: [Int]) {
  require first.size == second.size

  spec pairs = pairs_of(first, second)

  claim every n: Size {
    if GroupedResampler.new(:shuffle, stream.path, pairs).draw(n) returns drawn {
      (one, other) = (column(drawn, 0), column(drawn, 1))
      every i in 0..first.size {
        (one[i] == first[i] and other[i] == second[i])
          or (one[i] == second[i] and other[i] == first[i])
      }
    }
  }
}

internal proof fn full_lists_give_every_pair(
  first: [F64],
  second: [F64],
  first_entries: [F64?],
  second_entries: [F64?],
) {
  require first.size == second.size == first_entries.size == second_entries.size
  require every i in 0..first.size {
    identical(first_entries[i], some(first[i])) and identical(second_entries[i], some(second[i]))
  }

  claim identical(sort_out_pairs(first_entries, second_entries).complete, pairs_of(first, second))

  all_are_complete(first_entries, second_entries, first.size)
}

proof fn all_are_complete(first: [F64?], second: [F64?], end: Size) {
  require end <= first.size, end <= second.size
  require every i in 0..end { first[i] is not none and second[i] is not none }

  claim complete_positions(first, second, end).size == end
  claim every k in 0..end { complete_positions(first, second, end)[k] == k }

  if end > 0 { all_are_complete(first, second, end - 1) }
}

// The same pairs are incomplete, though they may hold anything, and the others are unchanged.
internal spec fn have_the_same_complete_pairs(
  first: [F64?],
  second: [F64?],
  new_first: [F64?],
  new_second: [F64?],
) -> Bool {
  first.size == second.size == new_first.size == new_second.size and every i in 0..first.size {
    if first[i] is none or second[i] is none {
      new_first[i] is none or new_second[i] is none
    } else {
      identical(new_first[i], first[i]) and identical(new_second[i], second[i])
    }
  }
}

internal proof fn lone_measurements_give_no_pair(
  first: [F64?],
  second: [F64?],
  new_first: [F64?],
  new_second: [F64?],
) {
  claim if have_the_same_complete_pairs(first, second, new_first, new_second) {
    identical(sort_out_pairs(first, second), sort_out_pairs(new_first, new_second))
  }

  if have_the_same_complete_pairs(first, second, new_first, new_second) {
    rising_lists_with_the_same_items_are_equal(
      sort_out_pairs(first, second).left_out,
      sort_out_pairs(new_first, new_second).left_out,
    )
  }
}

proof fn rising_lists_with_the_same_items_are_equal(one: [Size], other: [Size]) {
  require every k in 1..one.size { one[k - 1] < one[k] }
  require every k in 1..other.size { other[k - 1] < other[k] }
  require every i: Size { one.has(i) == other.has(i) }

  claim one == other

  if one.size > 0 and other.size > 0 {
    rising_lists_with_the_same_items_are_equal(one[..one.size - 1], other[..other.size - 1])
  }
}
