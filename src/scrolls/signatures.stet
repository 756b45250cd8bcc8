// A small stand-in for both frames, in which scrolled rows are quick to find. A strip is one row of
// one tile, and each strip is reduced to a hash. Two strips may share a hash by accident. That can
// only lead to a worse list, since pixels are compared again before anything is left out of one.

import ../compare { prefetch_step }
import ../damage { TileRow, max_tiles, tile_row_area, tile_size }
import ../geometry { Frames, Span }
import ../marking { have_same_marks }

// A row of tiles keeps its hashes tile by tile: first the new frame's strips, and then the old
// one's. Strips below the frame are 0. There's room at the end to read a tile's worth from any
// strip.
pub inline fn after_at(column: Size) -> Int { 2 * column * tile_size }
pub inline fn before_at(column: Size) -> Int { (2 * column + 1) * tile_size }

// Whether the row has hashes for all of its tiles, or else has neither hashes nor marks.
pub spec fn has_hashes(tile_row: TileRow) -> Bool {
  count = tile_row.marks.size
  tile_row.hashes.size == if count == 0 { 0 } else { (2 * count + 1) * tile_size }
}

// Whether the row has hashes for this many columns of tiles.
pub spec fn has_columns(tile_row: TileRow, count: Int) -> Bool {
  tile_row.hashes.size >= (2 * count + 1) * tile_size
}

pub spec fn have_columns(tile_rows: [TileRow], count: Int) -> Bool {
  max(tile_rows.size, count) <= max_tiles
    and every tile_row in tile_rows { has_columns(tile_row, count) }
}

pub fn blank_hashes(column_count: Size) -> List<u32> {
  claim result.size == before_at(column_count)

  List.filled(before_at(column_count), u32(0))
}

// Hashes some columns of the rows of tiles that have no damage. A scroll may read those tiles, or
// spoil them.
pub fn hash_clean_rows(edit tile_rows: [TileRow], frames: Frames, columns: Span) {
  proved require tile_rows.size == frames.layout.height.ceil_div(tile_size)
  proved require columns.end <= frames.layout.width.ceil_div(tile_size)
  proved require every tile_row in tile_rows {
    tile_row.hashes.is_empty() or has_columns(tile_row, columns.end)
  }

  claim never panics
  claim have_same_marks(tile_rows, old tile_rows)
  claim have_columns(tile_rows, columns.end)

  tile_rows.parallel_each((at, edit tile_row) => {
    invariant every down, row in tile_rows {
      has_columns(row, columns.end) or (down >= at and row.hashes.is_empty())
    }

    if not tile_row.hashes.is_empty() { return }
    tile_row.hashes = blank_hashes(columns.end)
    hash_tiles(edit tile_row, frames, at, columns)
  })
}

pub fn free_hashes(edit tile_rows: [TileRow]) {
  claim have_same_marks(tile_rows, old tile_rows)

  for edit tile_row in tile_rows { tile_row.hashes = [] }
}

// Hashes some tiles of the row of tiles at `at`, once they've been marked.
pub simd fn hash_tiles(edit tile_row: TileRow, frames: Frames, at: Size, columns: Span) {
  proved require at * tile_size < frames.layout.height
  proved require columns.end <= frames.layout.width.ceil_div(tile_size)
  proved require before_at(columns.end) <= tile_row.hashes.size
  claim never panics
  claim tile_row.marks == old tile_row.marks, tile_row.hashes.size == old tile_row.hashes.size

  layout = frames.layout
  area = tile_row_area(layout, at)
  for row in 0..area.height() {
    y = area.top + row
    for column in columns.start..columns.end {
      (left, right) = (column * tile_size, min((column + 1) * tile_size, layout.width))
      prefetch_step(frames.before, (y + 2) * layout.stride + layout.column(left))

      before = hash(layout.pixels(frames.before, left, right, y))
      tile_row.hashes[before_at(column) + row] = before
      tile_row.hashes[after_at(column) + row] = if tile_row.is_damaged(column) {
        hash(layout.pixels(frames.after, left, right, y))
      } else {
        before
      }
    }
  }
}

const lane_keys: [u32; 8] = [
  0x2d35_8dcd, 0xaa6c_78a5, 0x8bb8_4b93, 0x962e_acc9, 0x4b33_a62f, 0xd433_d4a3, 0x4d5a_2da5,
  0x1de1_aa47,
]

const pair_keys = twice(lane_keys)

fn twice(keys: [u32; 8]) -> [u32; 16] {
  var both = [u32(0); 16]
  for k in 0..16 { both[k] = keys[k % 8] }
  both
}

inline fn hash(strip: [u8]) -> u32 {
  var lanes = lane_keys, at: Size = 0
  while at + 32 <= strip.size {
    for k in 0..8 { lanes[k] = mix(lanes[k], strip.load_le32(at + 4 * k)) }
    at += 32
  }

  var sum: u32 = 0
  for k in 0..8 { sum +%= lanes[k] *% lane_keys[k] }

  // Only a strip at the frame's right edge can have bytes left over.
  for byte in strip[at..] { sum = mix(sum, byte) }
  sum
}

// The first half of `hash` for two strips of 128 bytes, side by side. a's lanes come first.
pub inline fn pair_lanes(a: [u8], b: [u8]) -> [u32; 16] {
  require a.size == 128, b.size == 128

  var lanes = pair_keys
  for half in 0..2 {
    var x = [u32(0); 16], y = [u32(0); 16]
    for k in 0..16 { x[k] = a.load_le32(64 * half + 4 * k) }
    for k in 0..16 { y[k] = b.load_le32(64 * half + 4 * k) }
    for k in 0..16 {
      lanes[k] = mix(lanes[k], if k < 8 { x[k] } else { y[k - 8] })
    }

    for k in 0..16 {
      lanes[k] = mix(lanes[k], if k < 8 { x[k + 8] } else { y[k] })
    }
  }

  for k in 0..16 { lanes[k] *%= pair_keys[k] }
  lanes
}

// The second half, for eight pairs at once. Returns the hash of each a, and then of each b.
pub inline fn pair_hashes(lanes: [[u32; 16]; 8]) -> [u32; 16] {
  folded(
    folded(folded(lanes[0], lanes[1]), folded(lanes[2], lanes[3])),
    folded(folded(lanes[4], lanes[5]), folded(lanes[6], lanes[7])),
  )
}

// Adds neighboring lanes. Each half of the result has four sums from that half of x, and then four
// from y's.
inline fn folded(x: [u32; 16], y: [u32; 16]) -> [u32; 16] {
  var sums = [u32(0); 16]
  for side in 0..2 {
    for k in 0..16 {
      at = k / 8 * 8 + k % 4 * 2 + side
      sums[k] +%= if k % 8 < 4 { x[at] } else { y[at] }
    }
  }

  sums
}

inline fn mix(state: u32, word: u32) -> u32 {
  product = (state ^ word) *% 0x9e37_79b1
  product ^ (product >> 15)
}
