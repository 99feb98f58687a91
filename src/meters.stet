// Meters that wrap around (R2).

// Returns how far a meter has moved, or none if that's so far that it must be a misreading.
pub fn advance(previous: Size, reading: Size, wrap: Size) -> Size? {
  require previous < wrap, reading < wrap

  // The meter reaches this reading from the previous one, by less than half a turn.
  claim if result is some(moved) { 2 * moved < wrap and (previous + moved) % wrap == reading }
  claim (result is none) == (2 * (reading - previous).floor_mod(wrap) >= wrap)

  moved = if reading >= previous { reading - previous } else { reading + wrap - previous }
  if 2 * moved < wrap { moved } else { none }
}

expect advance(999_998, 2, 1_000_000) == 4 and advance(7, 7, 1_000_000) == 0
expect advance(1, 500_000, 1_000_000) == 499_999 and advance(0, 500_000, 1_000_000) is none
expect advance(7, 6, 1_000_000) is none
