// A small stand-in for both frames, in which scrolled rows are quick to find. A strip is one row of
// one tile, and each strip is reduced to a hash. Two strips may share a hash by accident. That can
// only lead to a worse list, since pixels are compared again before anything is left out of one.

import ./damage { tile_size }
import ./geometry { Extent, Frames, Layout, Rect }

// One column of tiles, with a hash for each row. A strip that hasn't been hashed is 0 in both.
pub data Column {
  left: Extent,
  right: Extent,
  before: List<u32>,
  after: List<u32>,
  is_damaged: List<Bool>,
}

pub spec fn are_columns_of(columns: [Column], layout: Layout) -> Bool {
  columns.size <= layout.width
    and have_height(columns, layout.height)
    and every at, column in columns {
      column.left == columns[0].left + at * tile_size and column.left < column.right <= layout.width
    }
}

pub spec fn have_height(columns: [Column], height: Int) -> Bool {
  every column in columns {
    column.before.size == height
      and column.after.size == height
      and column.is_damaged.size * tile_size >= height
  }
}

// Returns the columns that `changed` spans, with only the damaged tiles hashed. That's enough to
// tell whether anything moved, and most frames need no more.
pub simd fn damaged_columns(frames: Frames, damage: [Rect], changed: Rect) -> List<Column> {
  proved require frames.layout.contains(changed), every box in damage { changed.contains(box) }
  claim are_columns_of(result, frames.layout)

  layout = frames.layout
  first = changed.left / tile_size
  var columns = List.filled_by(changed.right.ceil_div(tile_size) - first, at => Column {
    left: (first + at) * tile_size,
    right: min((first + at + 1) * tile_size, layout.width),
    before: List.filled(layout.height, u32(0)),
    after: List.filled(layout.height, u32(0)),
    is_damaged: List.filled(layout.height.ceil_div(tile_size), false),
  })

  for box in damage {
    columns[box.left / tile_size - first].is_damaged[box.top / tile_size] = true
  }

  for y in 0..layout.height {
    invariant are_columns_of(columns, layout)

    for edit column in columns {
      if column.is_damaged[y / tile_size] {
        column.before[y] = column.hash_strip(frames.before, layout, y)
        column.after[y] = column.hash_strip(frames.after, layout, y)
      }
    }
  }

  columns
}

// Hashes the rest. A scroll may read those tiles, or spoil them.
pub simd fn hash_clean_tiles(edit columns: [Column], frames: Frames) {
  proved require are_columns_of(columns, frames.layout)
  claim are_columns_of(columns, frames.layout), columns.size == old columns.size

  layout = frames.layout
  for y in 0..layout.height {
    for edit column in columns {
      if not column.is_damaged[y / tile_size] {
        column.before[y] = column.hash_strip(frames.before, layout, y)
        column.after[y] = column.before[y]
      }
    }
  }
}

inline fn Column.hash_strip(self, frame: [u8], layout: Layout, y: Extent) -> u32 {
  // Hashing mostly waits for memory, so ask for the strip below this one now.
  below = (y + 1) * layout.stride + @left * layout.bytes_per_pixel
  frame.prefetch(below)
  frame.prefetch(below + 64)
  hash(layout.pixels(frame, @left, @right, y))
}

const lane_keys: [u32; 8] = [
  0x2d35_8dcd, 0xaa6c_78a5, 0x8bb8_4b93, 0x962e_acc9, 0x4b33_a62f, 0xd433_d4a3, 0x4d5a_2da5,
  0x1de1_aa47,
]

inline fn hash(strip: [u8]) -> u32 {
  var lanes = lane_keys, at: Size = 0
  while at + 32 <= strip.size {
    for k in 0..8 { lanes[k] = mix(lanes[k], strip.load_le32(at + 4 * k)) }
    at += 32
  }

  var sum: u32 = 0
  for k in 0..8 { sum +%= lanes[k] *% lane_keys[k] }

  // Only a strip at the frame's right edge can have bytes left over.
  for byte in strip[at..] { sum = mix(sum, byte) }
  sum
}

inline fn mix(state: u32, word: u32) -> u32 {
  product = (state ^ word) *% 0x9e37_79b1
  product ^ (product >> 15)
}
