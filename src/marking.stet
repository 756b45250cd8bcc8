// What the marks of tiles mean, for the claims in damage.stet and survey.stet. None of this runs.
// Marks are *sound* if a tile only has some when it has a wrong pixel, and *complete* if they hold
// every wrong pixel.

import ./damage { Marks, TileRow, tile_size }
import ./geometry { Frames }
import ./meaning { byte_at, holds, is_wrong, moved_byte }
import ./steps { Move }

// A mask stands for the rows or columns from its lowest bit to its highest.
pub spec fn start_of(mask: u32) -> Int {
  opaque

  claim 0 <= result <= tile_size, (result == tile_size) == (mask == 0)

  mask.trailing_zeros()
}

pub spec fn end_of(mask: u32) -> Int {
  opaque

  claim 0 <= result <= tile_size, (result > start_of(mask)) == (mask != 0)
  claim (result == 0) == (mask == 0)

  mask.bit_width()
}

// Whether the mask reaches a row or a column of the frame, which has to be in its tile.
pub spec fn spans(mask: u32, at: Int) -> Bool { start_of(mask) <= at % tile_size < end_of(mask) }

pub spec fn is_wider(mask: u32, earlier: u32) -> Bool {
  start_of(mask) <= start_of(earlier) and end_of(earlier) <= end_of(mask)
}

pub spec fn has_grown(tile: Marks, earlier: Marks) -> Bool {
  is_wider(tile.rows, earlier.rows) and is_wider(tile.columns, earlier.columns)
}

pub spec fn have_grown(marks: [Marks], earlier: [Marks]) -> Bool {
  marks.size == earlier.size and every at in 0..marks.size { has_grown(marks[at], earlier[at]) }
}

pub spec fn is_wrong_pixel(frames: Frames, moves: [Move], x: Int, y: Int) -> Bool {
  opaque

  size = frames.layout.bytes_per_pixel
  any column in x * size..(x + 1) * size { is_wrong(frames, moves, column, y) }
}

// Whether there's a wrong pixel in the tile that's `across` and `down` tiles from the corner.
pub spec fn has_damage(frames: Frames, moves: [Move], across: Int, down: Int) -> Bool {
  opaque

  any x in 0..frames.layout.width, y in 0..frames.layout.height {
    x / tile_size == across and y / tile_size == down and is_wrong_pixel(frames, moves, x, y)
  }
}

// Whether the marks stand for a box inside the frame, or for nothing.
pub spec fn is_in_frame(tile: Marks, width: Int, height: Int, across: Int, down: Int) -> Bool {
  (tile.rows == 0) == (tile.columns == 0)
    and across * tile_size + end_of(tile.columns) <= width
    and down * tile_size + end_of(tile.rows) <= height
}

pub spec fn is_sound(tile: Marks, frames: Frames, moves: [Move], across: Int, down: Int) -> Bool {
  is_in_frame(tile, frames.layout.width, frames.layout.height, across, down)
    and (tile.rows == 0 or has_damage(frames, moves, across, down))
}

pub spec fn are_sound(marks: [Marks], frames: Frames, moves: [Move], down: Int) -> Bool {
  every across in 0..marks.size { is_sound(marks[across], frames, moves, across, down) }
}

// Whether the marks of its row of tiles hold a pixel.
pub spec fn is_marked(marks: [Marks], x: Int, y: Int) -> Bool {
  marks.get(x / tile_size) is some(tile) and spans(tile.columns, x) and spans(tile.rows, y)
}

// Whether the marks hold every wrong pixel of an area, which may be empty.
pub spec fn are_complete(
  marks: [Marks],
  frames: Frames,
  moves: [Move],
  left: Int,
  top: Int,
  right: Int,
  bottom: Int,
) -> Bool {
  every x in left..right, y in top..bottom {
    if is_wrong_pixel(frames, moves, x, y) { is_marked(marks, x, y) }
  }
}

// Whether a row of tiles has just the marks that it should.
pub spec fn is_exact_row(marks: [Marks], frames: Frames, moves: [Move], down: Int) -> Bool {
  layout = frames.layout
  (top, bottom) = (down * tile_size, min((down + 1) * tile_size, layout.height))
  (marks.is_empty() or marks.size == layout.width.ceil_div(tile_size))
    and are_sound(marks, frames, moves, down)
    and are_complete(marks, frames, moves, 0, top, layout.width, bottom)
}

pub spec fn are_exact_rows(tile_rows: [TileRow], frames: Frames, moves: [Move]) -> Bool {
  tile_rows.size == frames.layout.height.ceil_div(tile_size)
    and every down, tile_row in tile_rows { is_exact_row(tile_row.marks, frames, moves, down) }
}

pub spec fn have_same_marks(tile_rows: [TileRow], earlier: [TileRow]) -> Bool {
  tile_rows.size == earlier.size
    and every down in 0..earlier.size { tile_rows[down].marks == earlier[down].marks }
}

// Whether the region is inside the frame and one row of tiles, and the moves together do for its
// pixels what it would alone.
pub spec fn shows(frames: Frames, moves: [Move], region: Move) -> Bool {
  (layout, area) = (frames.layout, region.to)
  size = layout.bytes_per_pixel
  region.is_inside(layout)
    and area.top / tile_size == (area.bottom - 1) / tile_size
    and every y in area.top..area.bottom, column in area.left * size..area.right * size {
      moved_byte(frames, moves, column, y)
        == byte_at(frames.before, layout, region.from_column(layout, column), region.from_row(y))
    }
}

// Whether, in these rows, the moves only write to the columns of tiles from `start` up to `end`.
pub spec fn write_within(moves: [Move], top: Int, bottom: Int, start: Int, end: Int) -> Bool {
  every move in moves {
    if move.to.top < bottom and top < move.to.bottom {
      start * tile_size <= move.to.left and move.to.right <= end * tile_size
    }
  }
}

pub proof fn wrong_byte_is_damage(frames: Frames, moves: [Move], column: Int, y: Int) {
  require 0 <= column < frames.layout.row_size(), 0 <= y < frames.layout.height
  require is_wrong(frames, moves, column, y)

  spec x = column / frames.layout.bytes_per_pixel
  claim 0 <= x < frames.layout.width, is_wrong_pixel(frames, moves, x, y)
  claim has_damage(frames, moves, x / tile_size, y / tile_size)
}

pub proof fn wrong_pixel_is_damage(frames: Frames, moves: [Move], x: Int, y: Int) {
  require 0 <= x < frames.layout.width, 0 <= y < frames.layout.height
  require is_wrong_pixel(frames, moves, x, y)
  claim has_damage(frames, moves, x / tile_size, y / tile_size)
}

// A tile that no move writes to is as wrong as it was before them, whichever they were.
pub proof fn unwritten_tiles(
  marks: [Marks],
  frames: Frames,
  earlier: [Move],
  moves: [Move],
  down: Int,
  start: Int,
  end: Int,
) {
  spec top = down * tile_size
  spec bottom = min(top + tile_size, frames.layout.height)

  require is_exact_row(marks, frames, earlier, down)
  require write_within(earlier + moves, top, bottom, start, end)

  claim every across in 0..marks.size {
    start <= across < end or is_sound(marks[across], frames, moves, across, down)
  }

  claim every x in 0..frames.layout.width, y in top..bottom {
    if not start <= x / tile_size < end and is_wrong_pixel(frames, moves, x, y) {
      is_marked(marks, x, y)
    }
  }

  prove every x in 0..frames.layout.width, y in top..bottom {
    if not start <= x / tile_size < end {
      is_wrong_pixel(frames, moves, x, y) == is_wrong_pixel(frames, earlier, x, y)
    }
  } by {
    unwritten_pixel(frames, earlier, x, y)
    unwritten_pixel(frames, moves, x, y)
  }
}

proof fn unwritten_pixel(frames: Frames, moves: [Move], x: Int, y: Int) {
  require every move in moves { not move.to.has(x, y) }
  claim is_wrong_pixel(frames, moves, x, y) == is_wrong_pixel(frames, [], x, y)

  size = frames.layout.bytes_per_pixel
  prove every column in x * size..(x + 1) * size {
    is_wrong(frames, moves, column, y) == is_wrong(frames, [], column, y)
  } by {
    unwritten_byte(frames, moves, column, y)
  }
}

proof fn unwritten_byte(frames: Frames, moves: [Move], column: Int, y: Int) {
  require every move in moves { not holds(move.to, frames.layout, column, y) }
  claim moved_byte(frames, moves, column, y) == byte_at(frames.before, frames.layout, column, y)
}
