// The plain version of signatures.stet and matches.stet, in src/scrolls.

import ../../src/geometry { Extent, Frames, Layout, Rect, max_extent }
import ./damage { tile_size }

// One column of tiles, with a hash for each row. A strip that hasn't been hashed is 0 in both.
pub data Column {
  left: Extent,
  right: Extent,
  before: List<u32>,
  after: List<u32>,
  is_damaged: List<Bool>,
}

// Returns the columns that `changed` spans, with only the damaged tiles hashed. That's enough to
// tell whether anything moved, and most frames need no more.
pub fn damaged_columns(frames: Frames, damage: [Rect], changed: Rect) -> List<Column> {
  layout = frames.layout
  first = changed.left / tile_size
  var columns = List.filled_by(changed.right.ceil_div(tile_size) - first, at => Column {
    left: (first + at) * tile_size,
    right: min((first + at + 1) * tile_size, layout.width),
    before: List.filled(layout.height, u32(0)),
    after: List.filled(layout.height, u32(0)),
    is_damaged: List.filled(layout.height.ceil_div(tile_size), false),
  })

  for box in damage {
    columns[box.left / tile_size - first].is_damaged[box.top / tile_size] = true
  }

  for y in 0..layout.height {
    for edit column in columns {
      if column.is_damaged[y / tile_size] {
        column.before[y] = column.hash_strip(frames.before, layout, y)
        column.after[y] = column.hash_strip(frames.after, layout, y)
      }
    }
  }

  columns
}

// Hashes the rest. A scroll may read those tiles, or spoil them.
pub fn hash_clean_tiles(edit columns: [Column], frames: Frames) {
  layout = frames.layout
  for y in 0..layout.height {
    for edit column in columns {
      if not column.is_damaged[y / tile_size] {
        column.before[y] = column.hash_strip(frames.before, layout, y)
        column.after[y] = column.before[y]
      }
    }
  }
}

fn Column.hash_strip(self, frame: [u8], layout: Layout, y: Extent) -> u32 {
  require layout.fits_in(frame.size)

  hash(layout.pixels(frame, @left, @right, y))
}

const lane_keys: [u32; 8] = [
  0x2d35_8dcd, 0xaa6c_78a5, 0x8bb8_4b93, 0x962e_acc9, 0x4b33_a62f, 0xd433_d4a3, 0x4d5a_2da5,
  0x1de1_aa47,
]

pub fn hash(strip: [u8]) -> u32 {
  var lanes = lane_keys, at: Size = 0
  while at + 32 <= strip.size {
    for k in 0..8 { lanes[k] = mix(lanes[k], strip.load_le32(at + 4 * k)) }
    at += 32
  }

  var sum: u32 = 0
  for k in 0..8 { sum +%= lanes[k] *% lane_keys[k] }

  // Only a strip at the frame's right edge can have bytes left over.
  for byte in strip[at..] { sum = mix(sum, byte) }
  sum
}

fn mix(state: u32, word: u32) -> u32 {
  product = (state ^ word) *% 0x9e37_79b1
  product ^ (product >> 15)
}

pub type Shift = Int where -max_extent <= it <= max_extent

// The rows from `top` in one column now show what was `shift` rows below them. `fixed` counts those
// that changed, and that a scroll would therefore put right.
pub data Match { column: Size, top: Extent, shift: Shift, fixed: Extent }

// A single strip often occurs many times, so a match starts from this many in a row.
const key_rows = 4

pub fn find_matches(columns: [Column], height: Extent) -> List<Match> {
  var matches = List<Match>()

  // Where each key first occurs in the old column. A stale or colliding entry is just a bad guess.
  var first_rows = List.filled(2 << height.bit_width(), u32(0))
  for at, column in columns {
    if column.before != column.after { match_column(edit matches, edit first_rows, at, column) }
  }

  matches
}

fn match_column(edit matches: List<Match>, edit first_rows: [u32], at: Size, column: Column) {
  (before, after) = (column.before[..], column.after[..])
  for y in reverse 0..before.size - key_rows + 1 {
    // A flat area matches at any shift, so a key has to begin at an edge.
    if before[y] != before[y + 1] { first_rows[slot(before, y, first_rows.size)] = u32(y) }
  }

  var y = 0
  while y + key_rows <= after.size {
    if after[y..y + 2] == before[y..y + 2] or after[y] == after[y + 1] {
      y += 1
      continue
    }

    from_y = Int(first_rows[slot(after, y, first_rows.size)])
    length = after[y..].common_prefix(before[from_y..]).size
    if length >= key_rows {
      var fixed = 0
      for row in y..y + length { fixed += Int(after[row] != before[row]) }
      matches.push(Match { column: at, top: y, shift: from_y - y, fixed })
    }

    y += max(length, 1)
  }
}

fn slot(strips: [u32], y: Int, slot_count: Size) -> Size {
  var key: u32 = 0
  for strip in strips[y..y + key_rows] { key = key.rotate_left(5) +% strip }
  Int(key) & (slot_count - 1)
}
