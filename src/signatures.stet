// A small stand-in for both frames, in which scrolled rows are quick to find. A strip is one row of
// one tile, and each strip is reduced to a hash. Two strips may share a hash by accident. That can
// only lead to a worse list, since pixels are compared again before anything is left out of one.

import ./compare { prefetch_step }
import ./damage { TileRow, tile_row_area, tile_size }
import ./geometry { Extent, Frames, Layout, Span }

// A row of tiles keeps its hashes tile by tile: first the new frame's strips, and then the old
// one's. Strips below the frame are 0. There's room at the end to read a tile's worth from any
// strip.
pub inline fn after_at(column: Size) -> Int { 2 * column * tile_size }
pub inline fn before_at(column: Size) -> Int { (2 * column + 1) * tile_size }

pub fn blank_hashes(column_count: Size) -> List<u32> {
  List.filled(before_at(column_count), u32(0))
}

// Hashes some columns of the rows of tiles that have no damage. A scroll may read those tiles, or
// spoil them.
pub fn hash_clean_rows(edit tile_rows: [TileRow], frames: Frames, columns: Span) {
  tile_rows.parallel_each((at, edit tile_row) => {
    if not tile_row.hashes.is_empty() { return }
    tile_row.hashes = blank_hashes(columns.end)
    hash_tiles(edit tile_row, frames, at, columns)
  })
}

// Hashes some tiles of the row of tiles at `at`, once they've been marked.
pub simd fn hash_tiles(edit tile_row: TileRow, frames: Frames, at: Size, columns: Span) {
  layout = frames.layout
  area = tile_row_area(layout, at)
  for row in 0..area.height() {
    y = area.top + row
    for column in columns.start..columns.end {
      (left, right) = (column * tile_size, min((column + 1) * tile_size, layout.width))
      prefetch_step(frames.before, (y + 2) * layout.stride + layout.column(left))

      before = hash(layout.pixels(frames.before, left, right, y))
      tile_row.hashes[before_at(column) + row] = before
      tile_row.hashes[after_at(column) + row] = if tile_row.is_damaged(column) {
        hash(layout.pixels(frames.after, left, right, y))
      } else {
        before
      }
    }
  }
}

const lane_keys: [u32; 8] = [
  0x2d35_8dcd, 0xaa6c_78a5, 0x8bb8_4b93, 0x962e_acc9, 0x4b33_a62f, 0xd433_d4a3, 0x4d5a_2da5,
  0x1de1_aa47,
]

pub inline fn hash(strip: [u8]) -> u32 {
  var lanes = lane_keys, at: Size = 0
  while at + 32 <= strip.size {
    for k in 0..8 { lanes[k] = mix(lanes[k], strip.load_le32(at + 4 * k)) }
    at += 32
  }

  var sum: u32 = 0
  for k in 0..8 { sum +%= lanes[k] *% lane_keys[k] }

  // Only a strip at the frame's right edge can have bytes left over.
  for byte in strip[at..] { sum = mix(sum, byte) }
  sum
}

inline fn mix(state: u32, word: u32) -> u32 {
  product = (state ^ word) *% 0x9e37_79b1
  product ^ (product >> 15)
}
