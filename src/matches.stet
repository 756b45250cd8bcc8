// Finds runs of strips that moved up or down within one column.

import ./geometry { Extent, max_extent }
import ./signatures { Column, have_height }

pub type Shift = Int where -max_extent <= it <= max_extent

// The rows from `top` in one column now show what was `shift` rows below them. `fixed` counts those
// that changed, and that a scroll would therefore put right.
pub data Match { column: Size, top: Extent, shift: Shift, fixed: Extent }

pub spec fn is_within(found: Match, column_count: Int, height: Int) -> Bool {
  found.column < column_count and found.top < height and -height < found.shift < height
}

// A single strip often occurs many times, so a match starts from this many in a row.
const key_rows = 4

pub fn find_matches(columns: [Column], height: Extent) -> List<Match> {
  proved require have_height(columns, height)
  claim every found in result { is_within(found, columns.size, height) }

  var matches = List<Match>()

  // Where each key first occurs in the old column. A stale or colliding entry is just a bad guess.
  var first_rows = List.filled(2 << height.bit_width(), u32(0))
  for at, column in columns {
    invariant every found in matches { is_within(found, at, height) }

    if column.before != column.after { match_column(edit matches, edit first_rows, at, column) }
  }

  matches
}

fn match_column(edit matches: List<Match>, edit first_rows: [u32], at: Size, column: Column) {
  spec height = column.before.size
  proved require column.after.size == height, height <= max_extent, not first_rows.is_empty()
  proved require every row in first_rows { row < height or row == 0 }
  proved require every found in matches { is_within(found, at + 1, height) }
  claim every row in first_rows { row < height or row == 0 }
  claim every found in matches { is_within(found, at + 1, height) }

  (before, after) = (column.before[..], column.after[..])
  for y in reverse 0..before.size - key_rows + 1 {
    // A flat area matches at any shift, so a key has to begin at an edge.
    if before[y] != before[y + 1] { first_rows[slot(before, y, first_rows.size)] = u32(y) }
  }

  var y = 0
  while y + key_rows <= after.size {
    if after[y] == before[y] or after[y] == after[y + 1] {
      y += 1
      continue
    }

    from_y = Int(first_rows[slot(after, y, first_rows.size)])
    length = after[y..].common_prefix(before[from_y..]).size
    if length >= key_rows {
      var fixed = 0
      for row in y..y + length { fixed += Int(after[row] != before[row]) }
      matches.push(Match { column: at, top: y, shift: from_y - y, fixed })
    }

    y += max(length, 1)
  }
}

inline fn slot(strips: [u32], y: Int, slot_count: Size) -> Size {
  var key: u32 = 0
  for strip in strips[y..y + key_rows] { key = key.rotate_left(5) +% strip }
  Int(key) & (slot_count - 1)
}
