// Finds runs of strips that moved up or down within one column.

import masks
import parallel
import ../damage { TileRow, max_tiles, tile_size }
import ../geometry { Extent, Span, max_extent }
import ./signatures { after_at, before_at, has_hashes }

// The rows from `top` in one column now show what was `shift` rows below them. `fixed` counts those
// that changed, and that a scroll would therefore put right.
pub data Match { column: i32, top: i32, shift: i32, fixed: u32 }

// Whether the match starts in these columns, and both it and its source start in the frame.
pub spec fn is_within(found: Match, columns: Span, height: Int) -> Bool {
  columns.start <= found.column < columns.end
    and 0 <= found.top < height
    and 0 <= Int(found.top) + found.shift < height
}

// A single strip often occurs many times, so a match starts from this many in a row.
const key_rows = 4

// Rows are looked at this many at a time, with a bit for each.
const vector_size = 32

// Marks a slot that no column has filled. It's above every row.
const no_row = u32.max_value()

// A part with fewer columns than this wouldn't be worth its own table.
const min_part_size = 16

pub fn find_matches(tile_rows: [TileRow], columns: Span, height: Extent) -> List<Match> {
  proved require are_hashed(tile_rows, height), columns.end <= max_tiles
  claim never panics
  claim every found in result { is_within(found, columns, height) }

  if height < key_rows { return [] }

  // `flatten` could leave as much again to spare, which a small frame has no memory for.
  parts = matches_by_part(tile_rows, columns, height)
  var matches = List<Match>()
  matches.reserve(parts.sum(part => part.size))
  for part in parts { matches.extend(part) }
  matches
}

// The columns share a table of where each key first occurs in the old frame. An entry that's left
// from an earlier column is just a bad guess, but it can change where the next match starts. So
// that the answer doesn't depend on how the columns are divided, each part first works out what it
// will leave in the table, and then starts from what the earlier parts left.
fn matches_by_part(tile_rows: [TileRow], columns: Span, height: Extent) -> List<List<Match>> {
  proved require are_hashed(tile_rows, height), columns.end <= max_tiles, height >= key_rows
  claim never panics
  claim every part in result {
    every found in part { is_within(found, columns, height) }
  }

  parts = columns.parts(min_part_size)
  var tables = parallel.filled_by(parts.size, at => if at == 0 {
    blank_table(height, 0)
  } else {
    entries_left_by(tile_rows, parts[at - 1], height)
  })

  for at in 1..tables.size {
    invariant every n, table in tables {
      table.size == table_size(height) and has_rows(table, height, n >= at)
    }

    inherit(edit tables[at], tables[at - 1])
  }

  var matches = List.filled(parts.size, List<Match>())
  parallel.each_index(parts.size, at => {
    invariant every table in tables {
      table.size == table_size(height) and has_rows(table, height, false)
    }

    invariant every list in matches {
      every found in list { is_within(found, columns, height) }
    }

    matches[at] = match_part(edit tables[at], tile_rows, parts[at], height)
  })

  matches
}

// Whether there's a row of tiles for each of the frame's, with hashes for any that has marks.
spec fn are_hashed(tile_rows: [TileRow], height: Int) -> Bool {
  tile_rows.size == height.ceil_div(tile_size)
    and every tile_row in tile_rows { has_hashes(tile_row) }
}

// Whether each slot has a row of the frame, or else is unfilled where that's allowed.
spec fn has_rows(table: [u32], height: Int, may_be_unfilled: Bool) -> Bool {
  every row in table { row < height or (may_be_unfilled and row == no_row) }
}

fn table_size(height: Extent) -> Size {
  claim result > 0

  2 << height.bit_width()
}

fn blank_table(height: Extent, row: u32) -> List<u32> { List.filled(table_size(height), row) }

simd fn inherit(edit first_rows: [u32], earlier: [u32]) {
  require earlier.size == first_rows.size
  claim every at, row in first_rows {
    row == if (old first_rows)[at] == no_row { earlier[at] } else { (old first_rows)[at] }
  }

  for at in 0..first_rows.size {
    first_rows[at] = if first_rows[at] == no_row { earlier[at] } else { first_rows[at] }
  }
}

fn entries_left_by(tile_rows: [TileRow], part: Span, height: Extent) -> List<u32> {
  proved require are_hashed(tile_rows, height)
  claim never panics
  claim result.size == table_size(height), has_rows(result, height, true)

  var first_rows = blank_table(height, no_row), column = Column.new(height)
  for at in part.start..part.end {
    if column.load(tile_rows, at) { column.add_keys(edit first_rows) }
  }

  first_rows
}

// A list that doubles as it grows could take too much of a small frame's memory. So a part starts
// with room for all the matches that it could have, up to those of 512 by 512 pixels. A larger
// frame can afford the doubling.
const max_reserved_matches = (512 / tile_size) * (512 / key_rows)

fn match_part(
  edit first_rows: [u32],
  tile_rows: [TileRow],
  part: Span,
  height: Extent,
) -> List<Match> {
  proved require are_hashed(tile_rows, height),
    first_rows.size > 0,
    has_rows(first_rows, height, false)
  claim never panics
  claim has_rows(first_rows, height, false),
    every found in result { is_within(found, part, height) }

  var matches = List<Match>(), column = Column.new(height)
  matches.reserve(min(part.size() * (height / key_rows), max_reserved_matches))
  for at in part.start..part.end {
    if column.load(tile_rows, at) {
      column.add_keys(edit first_rows)
      column.add_matches(edit matches, first_rows, at)
    }
  }

  matches
}

// One column's hashes, with 0 for the strips of tiles that have no damage. Those that aren't 0 lie
// from `top` up to `bottom`. The lists run on below the frame, so a vector can start at any row.
type Column { before: List<u32>, after: List<u32>, height: Extent, top: Size = 0, bottom: Size = 0 }
  claim @before.size == @height + vector_size + key_rows, @after.size == @before.size
  claim @top <= @bottom < @height + tile_size

fn Column.new(height: Extent) -> Column {
  size = height + vector_size + key_rows
  Column { before: List.filled(size, u32(0)), after: List.filled(size, u32(0)), height }
}

// Changes to another column. Returns whether any of its hashes differ between the frames.
simd fn Column.load(edit self, tile_rows: [TileRow], at: Size) -> Bool {
  proved require are_hashed(tile_rows, @height), at <= max_extent
  claim never panics
  claim @height == old @height

  @before[@top..@bottom].fill(0)
  @after[@top..@bottom].fill(0)
  (@top, @bottom) = (0, 0)

  var differing = [u32(0); tile_size]
  for y, tile_row in tile_rows {
    if not tile_row.is_damaged(at) { continue }
    for line in 0..4 { tile_row.hashes.prefetch(after_at(at + 1) + 16 * line) }

    before = tile_row.hashes[before_at(at)..][..tile_size]
    after = tile_row.hashes[after_at(at)..][..tile_size]
    @before[y * tile_size..][..tile_size].copy_from(before)
    @after[y * tile_size..][..tile_size].copy_from(after)
    for k in 0..tile_size { differing[k] |= before[k] ^ after[k] }

    if @bottom == 0 { @top = y * tile_size }
    @bottom = (y + 1) * tile_size
  }

  masks.bitmask_x32(k => differing[k] != 0) != 0
}

simd fn Column.add_keys(self, edit first_rows: [u32]) {
  proved require first_rows.size > 0
  claim never panics
  claim every at, row in first_rows { row < @height or row == (old first_rows)[at] }

  slot_mask = first_rows.size - 1
  start = max(@top - 1, 0)

  // Going upward leaves each key's first row in its slot.
  var end = min(@bottom, @height - key_rows + 1)
  while end > start {
    top = max(end - vector_size, start)
    strips = @before[top..][..vector_size + key_rows]
    keys = keys_of(strips)

    // A flat area matches at any shift, so a key has to begin at an edge.
    var edges = masks.bitmask_x32(k => strips[k] != strips[k + 1]) & first_bits(end - top)
    while edges != 0 {
      invariant edges < 1 << (end - top)
      decreases edges

      k = edges.bit_width() - 1
      edges ^= u32(1) << k
      first_rows[Int(keys[k]) & slot_mask] = u32(top + k)
    }

    end = top
  }
}

simd fn Column.add_matches(self, edit matches: List<Match>, first_rows: [u32], at: Size) {
  proved require first_rows.size > 0, has_rows(first_rows, @height, false), at < max_extent
  claim never panics
  claim (old matches).is_prefix_of(matches)
  claim every n in old matches.size..matches.size {
    is_within(matches[n], Span { start: at, end: at + 1 }, @height)
  }

  slot_mask = first_rows.size - 1
  end = min(@bottom, @height - key_rows + 1)
  var top = max(@top - 1, 0)
  while top < end {
    (before, after) = (@before[top..][..vector_size + 1], @after[top..][..vector_size + key_rows])
    keys = keys_of(after)

    // A match starts at an edge that's new. If it lies between two flat areas, only the row on one
    // side of it has changed, and which one depends on the way that it moved.
    var starts = masks.bitmask_x32(k => {
      (after[k] != after[k + 1]) & ((after[k] != before[k]) | (after[k + 1] != before[k + 1]))
    })

    starts &= first_bits(min(end - top, vector_size))

    var next = top + vector_size
    while starts != 0 {
      invariant starts < 1 << min(end - top, vector_size)

      k = starts.trailing_zeros()
      starts &= starts - 1
      from_y = Int(first_rows[Int(keys[k]) & slot_mask])
      if (after[k] ^ @before[from_y]) | (after[k + 1] ^ @before[from_y + 1]) != 0 { continue }

      y = top + k
      (length, fixed) = @run(y, from_y)
      if length >= key_rows {
        matches.push(Match {
          column: i32(at),
          top: i32(y),
          shift: i32(from_y - y),
          fixed: u32(fixed),
        })
      }

      if k + length >= vector_size {
        next = y + length
        break
      }

      starts &= ~first_bits(k + length)
    }

    top = next
  }
}

// How many of the new strips from `y` equal the old ones from `from_y`, and how many of those
// changed.
inline fn Column.run(self, y: Size, from_y: Size) -> (Size, Size) {
  proved require y < @height, from_y < @height
  claim never panics
  claim result.1 <= result.0 <= @height - max(y, from_y)

  limit = @height - max(y, from_y)
  var length = 0, fixed = 0
  loop {
    invariant 0 <= fixed <= length <= limit

    (before, after) = (@before[y + length..][..vector_size], @after[y + length..][..vector_size])
    moved = @before[from_y + length..][..vector_size]
    count = min(masks.bitmask_x32(k => after[k] != moved[k]).trailing_zeros(), limit - length)
    fixed += (masks.bitmask_x32(k => after[k] != before[k]) & first_bits(count)).count_ones()
    length += count
    if count < vector_size { return (length, fixed) }
  }
}

// The key that starts at each row of a vector.
inline fn keys_of(strips: [u32]) -> [u32; vector_size] {
  require strips.size == vector_size + key_rows

  var keys = [u32(0); vector_size]
  for row in 0..key_rows {
    for k in 0..vector_size { keys[k] = keys[k].rotate_left(5) +% strips[k + row] }
  }

  keys
}

inline fn first_bits(count: Int) -> u32 {
  require 0 <= count <= vector_size
  claim result == (1 << count) - 1

  u32((1 << count) - 1)
}
