// Which lists sort out into the same pairs. The laws in proved.stet rest on these.

part of resample

internal proof fn full_lists_give_every_pair(
  first: [F64],
  second: [F64],
  first_entries: [F64?],
  second_entries: [F64?],
) {
  require first.size == second.size == first_entries.size == second_entries.size
  require every i in 0..first.size {
    identical(first_entries[i], some(first[i])) and identical(second_entries[i], some(second[i]))
  }

  claim identical(sort_out_pairs(first_entries, second_entries).0, pairs_of(first, second))

  all_are_complete(first_entries, second_entries, first.size)
  spec complete = sort_out_pairs(first_entries, second_entries).0
  spec pairs = pairs_of(first, second)
  prove complete.size == pairs.size
  prove every i in 0..pairs.size { complete[i].name == pairs[i].name }
  prove every i in 0..pairs.size { identical(complete[i].rows[..], pairs[i].rows[..]) }
  prove every i in 0..pairs.size { identical(complete[i], pairs[i]) }
}

proof fn all_are_complete(first: [F64?], second: [F64?], end: Size) {
  require end <= first.size, end <= second.size
  require every i in 0..end { first[i] is not none and second[i] is not none }

  claim complete_positions(first, second, end).size == end
  claim every k in 0..end { complete_positions(first, second, end)[k] == k }

  if end > 0 { all_are_complete(first, second, end - 1) }
}

// The same pairs are incomplete, though they may hold anything, and the others are unchanged.
internal spec fn have_the_same_complete_pairs(
  first: [F64?],
  second: [F64?],
  new_first: [F64?],
  new_second: [F64?],
) -> Bool {
  first.size == second.size == new_first.size == new_second.size and every i in 0..first.size {
    if first[i] is none or second[i] is none {
      new_first[i] is none or new_second[i] is none
    } else {
      identical(new_first[i], first[i]) and identical(new_second[i], second[i])
    }
  }
}

internal proof fn lone_measurements_give_no_pair(
  first: [F64?],
  second: [F64?],
  new_first: [F64?],
  new_second: [F64?],
) {
  claim if have_the_same_complete_pairs(first, second, new_first, new_second) {
    identical(sort_out_pairs(first, second), sort_out_pairs(new_first, new_second))
  }

  if not have_the_same_complete_pairs(first, second, new_first, new_second) { return }
  prove every end in 0..=first.size {
    complete_positions(first, second, end) == complete_positions(new_first, new_second, end)
  }

  spec (before, left_before) = sort_out_pairs(first, second)
  spec (after, left_after) = sort_out_pairs(new_first, new_second)
  prove before.size == after.size
  prove every i in 0..before.size { before[i].name == after[i].name }
  prove every i in 0..before.size { identical(before[i].rows[..], after[i].rows[..]) }
  prove every i in 0..before.size { identical(before[i], after[i]) }
  prove identical(before, after)
  prove every i: Size { left_before.has(i) == left_after.has(i) }
  rising_lists_with_the_same_items_are_equal(left_before, left_after)
}

proof fn rising_lists_with_the_same_items_are_equal(one: [Size], other: [Size]) {
  require every k in 1..one.size { one[k - 1] < one[k] }
  require every k in 1..other.size { other[k - 1] < other[k] }
  require every i: Size { one.has(i) == other.has(i) }

  claim one == other

  prove every k in 0..one.size {
    every j in 0..k { one[j] < one[k] }
  }

  prove every k in 0..other.size {
    every j in 0..k { other[j] < other[k] }
  }

  if one.last() is some(top) { prove other.has(top) }
  if other.last() is some(top) { prove one.has(top) }
  if one.size > 0 and other.size > 0 {
    prove one[one.size - 1] == other[other.size - 1]
    prove every i: Size {
      one[..one.size - 1].has(i) == (one.has(i) and i != one[one.size - 1])
    }

    prove every i: Size {
      other[..other.size - 1].has(i) == (other.has(i) and i != other[other.size - 1])
    }

    rising_lists_with_the_same_items_are_equal(one[..one.size - 1], other[..other.size - 1])
  }
}
