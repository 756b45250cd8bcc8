// Changes the masks of a tile's rows and columns, and says what that does to their ends.

import ./damage { tile_size }
import ./geometry { Extent }
import ./marking { end_of, start_of }

// Adds the bit for a row or a column of the frame to a mask of its tile.
pub inline fn with_bit(mask: u32, at: Extent) -> u32 {
  claim start_of(result) == min(start_of(mask), at % tile_size)
  claim end_of(result) == max(end_of(mask), at % tile_size + 1)

  mask | u32(1) << (at % tile_size)
}

pub inline fn joined(a: u32, b: u32) -> u32 {
  claim start_of(result) == min(start_of(a), start_of(b))
  claim end_of(result) == max(end_of(a), end_of(b))

  a | b
}

pub inline fn common(a: u32, b: u32) -> u32 {
  claim start_of(result) >= max(start_of(a), start_of(b))
  claim end_of(result) <= min(end_of(a), end_of(b))

  a & b
}

pub inline fn lone_bit(is_set: Bool, at: Int) -> u32 {
  require 0 <= at < tile_size
  claim if is_set { start_of(result) == at and end_of(result) == at + 1 } else { result == 0 }

  u32(is_set) << at
}

pub inline fn moved_up(mask: u32, count: Int) -> u32 {
  proved require 0 <= count < tile_size, end_of(mask) + count <= tile_size
  claim never panics
  claim if mask == 0 {
    result == 0
  } else {
    start_of(result) == start_of(mask) + count and end_of(result) == end_of(mask) + count
  }

  mask << count
}

pub proof fn bits_are_spanned(mask: u32) {
  claim every k in 0..tile_size {
    if has_bit32(mask, k) { start_of(mask) <= k < end_of(mask) }
  }

  claim mask == 0 or has_bit32(mask, start_of(mask))
}

pub proof fn ends_are_set(mask: u32) {
  claim mask == 0 or (has_bit32(mask, start_of(mask)) and has_bit32(mask, end_of(mask) - 1))
}
