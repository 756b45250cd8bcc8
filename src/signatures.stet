// A small stand-in for both frames, in which scrolled rows are quick to find. A strip is one row of
// one tile, and each strip is reduced to a hash. Two strips may share a hash by accident. That can
// only lead to a worse list, since pixels are compared again before anything is left out of one.

import ./damage { tile_size }
import ./geometry { Frames, Rect }

// One column of tiles, with a hash for each row. A strip that hasn't been hashed is 0 in both.
pub data Column {
  left: Int,
  right: Int,
  before: List<u32>,
  after: List<u32>,
  is_damaged: List<Bool>,
}

// Returns the columns that `changed` spans, with only the damaged tiles hashed. That's enough to
// tell whether anything moved, and most frames need no more.
pub fn damaged_columns(frames: Frames, damage: [Rect], changed: Rect) -> List<Column> {
  layout = frames.layout
  first = changed.left / tile_size
  var columns = List.filled_by(changed.right.ceil_div(tile_size) - first, at => Column {
    left: (first + at) * tile_size,
    right: min((first + at + 1) * tile_size, layout.width),
    before: List.filled(layout.height, u32(0)),
    after: List.filled(layout.height, u32(0)),
    is_damaged: List.filled(layout.height.ceil_div(tile_size), false),
  })

  for box in damage {
    columns[box.left / tile_size - first].is_damaged[box.top / tile_size] = true
  }

  for y in 0..layout.height {
    for edit column in columns {
      if column.is_damaged[y / tile_size] {
        column.before[y] = hash(layout.pixels(frames.before, column.left, column.right, y))
        column.after[y] = hash(layout.pixels(frames.after, column.left, column.right, y))
      }
    }
  }

  columns
}

// Hashes the rest. A scroll may read those tiles, or spoil them.
pub fn hash_clean_tiles(edit columns: [Column], frames: Frames) {
  layout = frames.layout
  for y in 0..layout.height {
    for edit column in columns {
      if not column.is_damaged[y / tile_size] {
        column.before[y] = hash(layout.pixels(frames.before, column.left, column.right, y))
        column.after[y] = column.before[y]
      }
    }
  }
}

inline fn hash(strip: [u8]) -> u32 {
  // Each block has its own key, so that their order counts and none waits for the one before it.
  var sum: u64 = 0, key: u64 = 0x2d35_8dcc_aa6c_78a5, at = 0
  while at + 16 <= strip.size {
    sum +%= mix(strip.load_le64(at), strip.load_le64(at + 8), key)
    key +%= 0x9e37_79b9_7f4a_7c15
    at += 16
  }

  if at < strip.size {
    sum +%= mix(strip[at..].load_le64_padded(), strip[at..].last_items(8).load_le64_padded(), key)
  }

  u32.wrap(sum ^ (sum >> 32))
}

inline fn mix(first: u64, second: u64, key: u64) -> u64 {
  (a, b) = (first ^ key, second ^ 0x8bb8_4b93_962e_acc9)
  a.mul_high(b) ^ (a *% b)
}
