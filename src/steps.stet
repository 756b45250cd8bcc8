// The steps that a list is made of, and what each does to a buffer.

import ./compare { ahead_of, group_size, prefetch_step, step_size }
import ./geometry { Extent, Layout, Rect, max_extent }
import ./meaning { byte_at, holds }
import ./raw

// A copy that has some pixels, and whose numbers are in range. Inside the library, a scroll is just
// a move that goes straight up or down.
pub data Move { to: Rect, from_left: Extent, from_top: Extent }

pub fn Move.vertical(to: Rect, from_top: Extent) -> Move {
  Move { to, from_left: to.left, from_top }
}

pub fn Move.is_vertical(self) -> Bool { @from_left == @to.left }

// Whether its source would fit the largest frame.
pub spec fn Move.has_source(self) -> Bool {
  @from_left + @to.width() <= max_extent and @from_top + @to.height() <= max_extent
}

pub fn Move.source(self) -> Rect {
  Rect {
    left: @from_left,
    top: @from_top,
    right: @from_left + @to.width(),
    bottom: @from_top + @to.height(),
  }
}

// The move that fills another area from the same distance away.
pub fn Move.onto(self, to: Rect) -> Move {
  Move { to, from_left: @from_left - @to.left + to.left, from_top: @from_top - @to.top + to.top }
}

// How far across and down its source is.
pub fn Move.shift(self) -> (Int, Int) { (@from_left - @to.left, @from_top - @to.top) }

// Whether the other move does a part of what this one does.
pub spec fn Move.has_part(self, other: Move) -> Bool {
  @to.contains(other.to) and other.shift() == @shift()
}

pub fn Move.is_inside(self, layout: Layout) -> Bool {
  layout.contains(@to)
    and @from_left + @to.width() <= layout.width
    and @from_top + @to.height() <= layout.height
}

// Where the move reads the byte that it writes at `column`.
pub spec fn Move.from_column(self, layout: Layout, column: Int) -> Int {
  column + (@from_left - @to.left) * layout.bytes_per_pixel
}

pub spec fn Move.from_row(self, y: Int) -> Int { y - @to.top + @from_top }

pub fn copy_step(move: Move) -> raw.Step {
  (to, from_left, from_top) = (move.to.to_raw(), move.from_left, move.from_top)
  if move.is_vertical() {
    :scroll(raw.Scroll { to, from_top })
  } else {
    :move(raw.Move { to, from_left, from_top })
  }
}

pub fn upload_step(area: Rect) -> raw.Step { :upload(area.to_raw()) }

// A move that goes further up or down than this many bytes of its own would find that the rows it
// overwrites had left the cache since it read them.
const far = 256 << 10

// Rows with fewer bytes than this are only worth reading in order.
const narrow = 1024

pub fn move_rows(edit buffer: [u8], layout: Layout, move: Move) {
  require layout.is_valid(), layout.fits_in(buffer.size), move.is_inside(layout)
  claim every y: Size {
    every column in 0..layout.stride {
      byte_at(buffer, layout, column, y)
        == if holds(move.to, layout, column, y) {
          byte_at(old buffer, layout, move.from_column(layout, column), move.from_row(y))
        } else {
          byte_at(old buffer, layout, column, y)
        }
    }
  }

  to = move.to
  distance = (move.from_top - to.top).abs()

  // Starting from the edge that the rows move toward, each is read before it's overwritten. A far
  // move follows each row with the one that takes its place, which keeps that so.
  row_size = layout.column(to.width())
  period = if row_size >= narrow and distance > far / row_size { distance } else { 1 }
  for first in 0..min(period, to.height()) {
    var done = first
    while done < to.height() {
      invariant done >= 0, done % period == first
      invariant is_partly_moved(buffer, old buffer, layout, move, period, first, done)

      row = if to.top <= move.from_top { done } else { to.height() - 1 - done }
      move_row(edit buffer, layout, move, to.top + row)
      done += period
    }
  }
}

// Whether just these rows have moved, counted from the edge that they move toward: those whose
// remainder by `period` is below `first`, and those with that remainder that come before `done`.
spec fn is_partly_moved(
  buffer: [u8],
  original: [u8],
  layout: Layout,
  move: Move,
  period: Int,
  first: Int,
  done: Int,
) -> Bool {
  to = move.to
  every y: Size {
    every column in 0..layout.stride {
      row = if to.top <= move.from_top { y - to.top } else { to.bottom - 1 - y }
      is_done = row % period < first or (row % period == first and row < done)
      byte_at(buffer, layout, column, y)
        == if holds(to, layout, column, y) and is_done {
          byte_at(original, layout, move.from_column(layout, column), move.from_row(y))
        } else {
          byte_at(original, layout, column, y)
        }
    }
  }
}

fn move_row(edit buffer: [u8], layout: Layout, move: Move, to_y: Extent) {
  require layout.is_valid(), layout.fits_in(buffer.size), move.is_inside(layout)
  require move.to.top <= to_y < move.to.bottom
  claim every y: Size {
    every column in 0..layout.stride {
      byte_at(buffer, layout, column, y)
        == if y == to_y and holds(move.to, layout, column, y) {
          byte_at(old buffer, layout, move.from_column(layout, column), move.from_row(y))
        } else {
          byte_at(old buffer, layout, column, y)
        }
    }
  }

  from = (to_y - move.to.top + move.from_top) * layout.stride + layout.column(move.from_left)
  to = to_y * layout.stride + layout.column(move.to.left)
  buffer.copy_items(from, to, layout.column(move.to.width()))
}

// An upload of more bytes than this is unlikely to be in the cache, so it's copied in groups of
// rows.
const large = 256 << 10

pub simd fn upload_rows(edit buffer: [u8], after: [u8], layout: Layout, area: Rect) {
  require layout.is_valid(), layout.fits_in(buffer.size), layout.fits_in(after.size)
  require layout.contains(area)
  claim every y: Size {
    every column in 0..layout.stride {
      source = if holds(area, layout, column, y) { after } else { old buffer }
      byte_at(buffer, layout, column, y) == byte_at(source, layout, column, y)
    }
  }

  (left, right) = (layout.column(area.left), layout.column(area.right))
  is_large = area.pixel_count() > large / layout.bytes_per_pixel
  var top = area.top
  while top < area.bottom {
    bottom = min(top + group_size, area.bottom)
    var start = left
    while is_large and start + step_size <= right {
      invariant is_partly_uploaded(buffer, old buffer, after, layout, area, top, bottom, start)

      ahead = left + ahead_of(start - left, right - left, layout.stride)
      upload_part(edit buffer, after, layout, top, bottom, start, step_size, ahead)
      start += step_size
    }

    upload_part(edit buffer, after, layout, top, bottom, start, right - start, start)
    top = bottom
  }
}

// Copies `size` bytes from `start` in each of some rows, and prefetches each row at `ahead`.
inline fn upload_part(
  edit buffer: [u8],
  after: [u8],
  layout: Layout,
  top: Extent,
  bottom: Extent,
  start: Size,
  size: Size,
  ahead: Int,
) {
  require layout.is_valid(), layout.fits_in(buffer.size), layout.fits_in(after.size)
  require layout.width > 0,
    top <= bottom <= layout.height,
    start + size <= layout.row_size(),
    0 <= ahead < 1 << 40
  claim every y: Size {
    every column in 0..layout.stride {
      source = if top <= y < bottom and start <= column < start + size { after } else { old buffer }
      byte_at(buffer, layout, column, y) == byte_at(source, layout, column, y)
    }
  }

  for row in top..bottom {
    at = row * layout.stride
    prefetch_step(after, at + ahead)
    prefetch_step(buffer, at + ahead)
    buffer[at + start..at + start + size].copy_from(after[at + start..at + start + size])
  }
}

// Whether just the area's rows above `top` have been uploaded, and those from there to `bottom` up
// to the byte at `end`.
spec fn is_partly_uploaded(
  buffer: [u8],
  original: [u8],
  after: [u8],
  layout: Layout,
  area: Rect,
  top: Int,
  bottom: Int,
  end: Int,
) -> Bool {
  every y: Size {
    every column in 0..layout.stride {
      is_done = y < top or (y < bottom and column < end)
      source = if is_done and holds(area, layout, column, y) { after } else { original }
      byte_at(buffer, layout, column, y) == byte_at(source, layout, column, y)
    }
  }
}
