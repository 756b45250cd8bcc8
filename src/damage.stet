// Finds the pixels that differ between two frames, or that would after some scrolls, tile by tile.

import ./compare { end_of_differences, first_difference, group_size, skip_equal, step_size }
import ./geometry { Extent, Frames, Layout, Rect, Span, bounds, max_extent }
import ./meaning { covers, is_finished, is_wrong }
import ./steps { Scroll }

// The side of a tile, in pixels.
pub const tile_size = 32

// How many parts a job is cut into for several cores, where their results have to be joined.
pub const part_count = 8

// A bit for each row and each column of a tile that has a wrong pixel. Only the outermost matter,
// so those between them may be left out.
pub data Marks { rows: u32 = 0, columns: u32 = 0 }

// One row of tiles. `marks` has an item for each tile, or is empty if nothing in the row is wrong.
// `hashes` is described in signatures.stet.
pub data TileRow { marks: List<Marks> = [], hashes: List<u32> = [] }

pub fn TileRow.is_damaged(self, column: Int) -> Bool {
  @marks.get(column) is some(tile) and tile.rows != 0
}

// Changes the frames' differences into what's still wrong after the scrolls. Only the tiles that
// those write to are compared again.
pub fn compare_scrolled(edit tile_rows: [TileRow], frames: Frames, scrolls: [Scroll]) {
  require tile_rows.size == frames.layout.height.ceil_div(tile_size)
  require scrolls.all(scroll => scroll.is_inside(frames.layout))
  tested claim if is_exact(boxes_of(old tile_rows), frames, []) {
    is_exact(boxes_of(tile_rows), frames, scrolls)
  }

  tile_rows.parallel_each((at, edit tile_row) => {
    whole = tile_row_area(frames.layout, at)
    targets = scrolls.map(scroll => scroll.to).filter(to => to.overlap(whole) > 0)
    written = bounds(targets) else return
    (first, end) = (written.left / tile_size, written.right.ceil_div(tile_size))
    tile_row.marks.grow_to(whole.right.ceil_div(tile_size), Marks {})
    tile_row.marks[first..end].fill(Marks {})

    area = Rect { ..whole, left: first * tile_size, right: min(end * tile_size, whole.right) }
    mark_scrolled(edit tile_row.marks, frames, scrolls, area)
  })
}

// The smallest box around the wrong pixels of each tile that has any, in reading order.
pub fn boxes_of(tile_rows: [TileRow]) -> List<Rect> {
  var boxes = List<Rect>()
  boxes.reserve(tile_rows.sum(tile_row => tile_row.marks.count(tile => tile.rows != 0)))
  for y, tile_row in tile_rows {
    for x, tile in tile_row.marks {
      if tile.rows == 0 { continue }
      boxes.push(Rect {
        left: x * tile_size + tile.columns.trailing_zeros(),
        top: y * tile_size + tile.rows.trailing_zeros(),
        right: x * tile_size + tile.columns.bit_width(),
        bottom: y * tile_size + tile.rows.bit_width(),
      })
    }
  }

  boxes
}

// The columns of tiles from the first that has any damage to the last.
pub fn damaged_columns(tile_rows: [TileRow]) -> Span? {
  var start = max_extent, end = 0
  for tile_row in tile_rows {
    start = min(start, tile_row.marks.find_where(tile => tile.rows != 0) else start)
    if tile_row.marks.find_last_where(tile => tile.rows != 0) is some(last) {
      end = max(end, last + 1)
    }
  }

  if start < end { Span { start, end } } else { none }
}

pub fn tile_row_area(layout: Layout, at: Int) -> Rect {
  top = at * tile_size
  Rect { left: 0, top, right: layout.width, bottom: min(top + tile_size, layout.height) }
}

// Cuts the area into blocks that each moved as a whole. This saves making a scrolled copy of the
// frame.
fn mark_scrolled(edit marks: [Marks], frames: Frames, scrolls: [Scroll], area: Rect) {
  var left = area.left
  while left < area.right {
    var right = area.right
    for scroll in scrolls {
      if scroll.to.left > left { right = min(right, scroll.to.left) }
      if scroll.to.right > left { right = min(right, scroll.to.right) }
    }

    var top = area.top
    while top < area.bottom {
      (from_top, height) = traced(scrolls, left, top, area.bottom - top)
      mark_block(edit marks, frames, Rect { left, top, right, bottom: top + height }, from_top)
      top += height
    }

    left = right
  }
}

// Follows a pixel back through the scrolls. Returns the row of the old frame that it shows, and how
// many pixels from there down, up to `max_height`, came the same way.
fn traced(scrolls: [Scroll], x: Extent, y: Extent, max_height: Extent) -> (Extent, Extent) {
  var from_y = y, height = max_height
  for scroll in reverse scrolls {
    to = scroll.to
    if not to.left <= x < to.right or to.bottom <= from_y { continue }

    if from_y < to.top {
      height = min(height, to.top - from_y)
    } else {
      height = min(height, to.bottom - from_y)
      from_y += scroll.from_top - to.top
    }
  }

  (from_y, height)
}

// Marks where an area, within one row of tiles, differs from the old frame's rows at `from_top`.
pub simd fn mark_block(edit marks: [Marks], frames: Frames, area: Rect, from_top: Extent) {
  Layout { stride, bytes_per_pixel: size, .. } = frames.layout
  row_size = area.width() * size
  for done in 0..area.height() by group_size {
    (top, count) = (area.top + done, min(group_size, area.height() - done))
    shown = frames.before[(from_top + done) * stride + area.left * size..]
    wanted = frames.after[top * stride + area.left * size..]

    var left = area.left
    while left < area.right {
      at = skip_equal(shown, wanted, stride, count, row_size, (left - area.left) * size)
      if at == row_size { break }

      // Look closely at each tile that this step reaches into.
      left = area.left + at / size
      while left < area.right and (left - area.left) * size < at + step_size {
        right = min((left / tile_size + 1) * tile_size, area.right)
        (start, part) = ((left - area.left) * size, Rect { left, top, right, bottom: top + count })
        mark_part(
          edit marks[left / tile_size],
          shown[start..],
          wanted[start..],
          frames.layout,
          part,
        )
        left = right
      }
    }
  }
}

// Marks a part of one tile. Both slices begin at its first pixel.
inline fn mark_part(edit tile: Marks, shown: [u8], wanted: [u8], layout: Layout, part: Rect) {
  size = layout.column(part.width())
  var first = size, end = 0
  for row in 0..part.height() {
    (a, b) = (shown[row * layout.stride..][..size], wanted[row * layout.stride..][..size])
    found = first_difference(a, b, 0)
    if found == size { continue }

    tile.rows |= bit_of(part.top + row)
    first = min(first, found)
    if end < size { end = max(end, end_of_differences(a, b, size)) }
  }

  if first < end {
    tile.columns |= bit_of(part.left + first / layout.bytes_per_pixel)
    tile.columns |= bit_of(part.left + (end - 1) / layout.bytes_per_pixel)
  }
}

// The bit for a row or a column of the frame, in the marks of its tile.
inline fn bit_of(at: Extent) -> u32 { u32(1) << (at % tile_size) }

// Whether the boxes are inside the frame and hold all that's wrong, and are none if nothing is.
pub spec fn is_exact(boxes: [Rect], frames: Frames, scrolls: [Scroll]) -> Bool {
  layout = frames.layout
  boxes.all(box => layout.contains(box))
    and boxes.is_empty() == is_finished(frames, scrolls)
    and every y in 0..layout.height, column in 0..layout.row_size() {
      if is_wrong(frames, scrolls, column, y) { covers(boxes, layout, column, y) }
    }
}
