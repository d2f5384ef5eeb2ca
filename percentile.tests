fn countdown(from: Size) -> List<F64> { List.filled_by(from, i => F64(from - i)) }

expect estimates_needed(0.95) == 39
expect estimates_needed(0.99) == 199
expect estimates_needed(0.000001) == 2

expect ends(countdown(39), 0.95) == (1.0, 39.0)
expect ends(countdown(999), 0.95) == (25.0, 975.0)
expect ends(countdown(1000), 0.95) == (25.0, 976.0)
expect ends([2.0, 2.0, 2.0], 0.5) == (2.0, 2.0)
expect ends([F64.infinity(), 1.0, -F64.infinity()], 0.5) == (-F64.infinity(), F64.infinity())

// In floats, 1000 * (1 - 0.9) / 2 is just under 50, and would round down to 49.
expect ends(countdown(999), 0.9) == (50.0, 950.0)
