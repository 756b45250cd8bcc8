// Finds runs of strips that moved up or down within one column.

import ./damage { TileRow, tile_size }
import ./geometry { Extent, Span, max_extent }
import ./signatures { after_at, before_at }

pub type Shift = Int where -max_extent <= it <= max_extent

// The rows from `top` in one column now show what was `shift` rows below them. `fixed` counts those
// that changed, and that a scroll would therefore put right.
pub data Match { column: Size, top: Extent, shift: Shift, fixed: Extent }

// A single strip often occurs many times, so a match starts from this many in a row.
const key_rows = 4

pub fn find_matches(tile_rows: [TileRow], columns: Span, height: Extent) -> List<Match> {
  var matches = List<Match>()

  // Where each key first occurs in the old column. A stale or colliding entry is just a bad guess.
  var first_rows = List.filled(2 << height.bit_width(), u32(0))
  for at in columns.start..columns.end {
    column = damaged_column(tile_rows, at, height)
    if column.before != column.after { match_column(edit matches, edit first_rows, at, column) }
  }

  matches
}

// One column's hashes, with 0 for the strips of tiles that have no damage.
data Column { before: List<u32>, after: List<u32> }

fn damaged_column(tile_rows: [TileRow], at: Size, height: Extent) -> Column {
  var column = Column { before: List.filled(height, u32(0)), after: List.filled(height, u32(0)) }
  for y, tile_row in tile_rows {
    if not tile_row.is_damaged(at) { continue }
    count = min(tile_size, height - y * tile_size)
    column.before[y * tile_size..][..count].copy_from(tile_row.hashes[before_at(at)..][..count])
    column.after[y * tile_size..][..count].copy_from(tile_row.hashes[after_at(at)..][..count])
  }

  column
}

fn match_column(edit matches: List<Match>, edit first_rows: [u32], at: Size, column: Column) {
  (before, after) = (column.before[..], column.after[..])
  for y in reverse 0..before.size - key_rows + 1 {
    // A flat area matches at any shift, so a key has to begin at an edge.
    if before[y] != before[y + 1] { first_rows[slot(before, y, first_rows.size)] = u32(y) }
  }

  var y = 0
  while y + key_rows <= after.size {
    if after[y] == before[y] or after[y] == after[y + 1] {
      y += 1
      continue
    }

    from_y = Int(first_rows[slot(after, y, first_rows.size)])
    length = after[y..].common_prefix(before[from_y..]).size
    if length >= key_rows {
      var fixed = 0
      for row in y..y + length { fixed += Int(after[row] != before[row]) }
      matches.push(Match { column: at, top: y, shift: from_y - y, fixed })
    }

    y += max(length, 1)
  }
}

inline fn slot(strips: [u32], y: Int, slot_count: Size) -> Size {
  var key: u32 = 0
  for strip in strips[y..y + key_rows] { key = key.rotate_left(5) +% strip }
  Int(key) & (slot_count - 1)
}
