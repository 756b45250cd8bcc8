// Finds the pixels that differ between two frames, or that would after some moves, tile by tile.

import ./bits { with_bit }
import ./boxing { are_boxes_of, are_clean, can_be_boxed, have_boxes, is_box_in, is_box_of }
import ./compare {
  differs, end_of_differences, first_difference, group_size, skip_equal, step_size,
}
import ./geometry { Extent, Frames, Layout, Rect, Span, max_extent }
import ./marking {
  are_complete, are_exact_rows, are_sound, end_of, has_damage, has_grown, have_grown, is_exact_row,
  is_in_frame, is_sound, is_wider, is_wrong_pixel, shows, spans, unwritten_tiles, write_within,
  wrong_byte_is_damage,
}
import ./meaning { are_inside, is_wrong, moved_byte }
import ./steps { Move }

// The side of a tile, in pixels.
pub const tile_size = 32

// The most tiles that a frame can have in either direction.
pub const max_tiles = max_extent.ceil_div(tile_size)

// A bit for each row and each column of a tile that has a wrong pixel. Only the outermost matter,
// so those between them may be left out.
pub data Marks { rows: u32 = 0, columns: u32 = 0 }

// One row of tiles. `marks` has an item for each tile, or is empty if nothing in the row is wrong.
// `hashes` is described in signatures.stet.
pub data TileRow { marks: List<Marks> = [], hashes: List<u32> = [] }

pub fn TileRow.is_damaged(self, column: Int) -> Bool {
  @marks.get(column) is some(tile) and tile.rows != 0
}

// The box around a tile's wrong pixels, if it has any.
pub inline fn TileRow.box(self, across: Size, down: Size) -> Rect? {
  proved require if @marks.get(across) is some(tile) {
    is_in_frame(tile, max_extent, max_extent, across, down)
  }

  if @is_damaged(across) { @marks[across].box(across, down) } else { none }
}

// Changes what's wrong after the `earlier` moves into what's wrong after these instead. Only the
// tiles that some of them write to are compared again.
pub fn compare_moved(edit tile_rows: [TileRow], frames: Frames, earlier: [Move], moves: [Move]) {
  proved require are_exact_rows(tile_rows, frames, earlier), frames.layout.width > 0
  proved require are_inside(earlier + moves, frames.layout)
  claim never panics
  claim are_exact_rows(tile_rows, frames, moves)

  tile_rows.parallel_each((at, edit tile_row) => {
    invariant every down, row in tile_rows {
      if down < at {
        is_exact_row(row.marks, frames, moves, down)
      } else {
        is_exact_row(row.marks, frames, earlier, down)
      }
    }

    compare_row(edit tile_row.marks, frames, earlier, moves, at)
  })
}

fn compare_row(
  edit marks: List<Marks>,
  frames: Frames,
  earlier: [Move],
  moves: [Move],
  down: Size,
) {
  proved require frames.layout.width > 0, down * tile_size < frames.layout.height
  proved require are_inside(earlier + moves, frames.layout)
  proved require is_exact_row(marks, frames, earlier, down)
  claim never panics
  claim is_exact_row(marks, frames, moves, down)

  whole = tile_row_area(frames.layout, down)
  columns = written_columns(earlier + moves, whole) else {
    proof unwritten_tiles(marks, frames, earlier, moves, down, 0, 0)
    return
  }

  proof unwritten_tiles(marks, frames, earlier, moves, down, columns.start, columns.end)
  marks.grow_to(whole.right.ceil_div(tile_size), Marks {})
  marks[columns.start..columns.end].fill(Marks {})

  (left, right) = (columns.start * tile_size, min(columns.end * tile_size, whole.right))
  mark_moved(edit marks, frames, moves, Rect { ..whole, left, right })
}

// The columns of tiles in which some move writes to these whole rows, and any between those.
fn written_columns(moves: [Move], rows: Rect) -> Span? {
  proved require every move in moves { move.to.right <= rows.right }
  claim if result is some(columns) { columns.end <= rows.right.ceil_div(tile_size) }
  claim write_within(moves, rows.top, rows.bottom, result?.start else 0, result?.end else 0)

  var left = max_extent, right = 0
  for move in moves {
    to = move.to
    if to.top < rows.bottom and rows.top < to.bottom {
      (left, right) = (min(left, to.left), max(right, to.right))
    }
  }

  if left < right {
    Span { start: left / tile_size, end: right.ceil_div(tile_size) }
  } else {
    none
  }
}

// The smallest box around the wrong pixels of each tile that has any, in reading order.
pub fn boxes_of(tile_rows: [TileRow]) -> List<Rect> {
  proved require can_be_boxed(tile_rows)
  claim never panics
  claim are_boxes_of(result, tile_rows)

  var boxes = List<Rect>()
  boxes.reserve(tile_rows.sum(tile_row => tile_row.marks.count(tile => tile.rows != 0)))
  for down, tile_row in tile_rows {
    invariant every box in boxes { is_box_in(box, tile_rows) }
    invariant every done in 0..down { have_boxes(tile_rows[done].marks, done, boxes) }

    spec earlier = boxes
    for across, tile in tile_row.marks {
      invariant every box in boxes { is_box_in(box, tile_rows) }
      invariant earlier.is_prefix_of(boxes), have_boxes(tile_row.marks[..across], down, boxes)

      if tile.rows != 0 { boxes.push(tile.box(across, down)) }
    }
  }

  boxes
}

inline fn Marks.box(self, across: Size, down: Size) -> Rect {
  proved require @rows != 0, is_in_frame(self, max_extent, max_extent, across, down)
  claim never panics
  claim is_box_of(result, self, across, down)

  Rect {
    left: across * tile_size + @columns.trailing_zeros(),
    top: down * tile_size + @rows.trailing_zeros(),
    right: across * tile_size + @columns.bit_width(),
    bottom: down * tile_size + @rows.bit_width(),
  }
}

// The columns of tiles from the first that has any damage to the last.
pub fn damaged_columns(tile_rows: [TileRow]) -> Span? {
  proved require can_be_boxed(tile_rows)
  claim never panics
  claim (result is none) == are_clean(tile_rows)
  claim if result is some(columns) {
    any tile_row in tile_rows { columns.end <= tile_row.marks.size }
  }

  var start = max_extent, end = 0
  for down, tile_row in tile_rows {
    invariant if are_clean(tile_rows[..down]) { end == 0 } else { start < end }

    start = min(start, tile_row.marks.find_where(tile => tile.rows != 0) else start)
    if tile_row.marks.find_last_where(tile => tile.rows != 0) is some(last) {
      end = max(end, last + 1)
    }
  }

  if start < end { Span { start, end } } else { none }
}

pub fn tile_row_area(layout: Layout, at: Int) -> Rect {
  top = at * tile_size
  Rect { left: 0, top, right: layout.width, bottom: min(top + tile_size, layout.height) }
}

// Cuts the area into regions that each moved as a whole. This saves making a moved copy of the
// frame.
fn mark_moved(edit marks: [Marks], frames: Frames, moves: [Move], area: Rect) {
  spec down = area.top / tile_size
  proved require are_inside(moves, frames.layout)
  proved require frames.layout.contains(area), (area.bottom - 1) / tile_size == down
  proved require area.right <= marks.size * tile_size, are_sound(marks, frames, moves, down)
  claim never panics
  claim are_sound(marks, frames, moves, down), have_grown(marks, old marks)
  claim are_complete(marks, frames, moves, area.left, area.top, area.right, area.bottom)

  var left = area.left
  while left < area.right {
    invariant are_sound(marks, frames, moves, down), have_grown(marks, old marks)

    // A region may be narrower than those above it. What they had beyond it is then marked twice,
    // which does no harm.
    var top = area.top, right = area.right
    while top < area.bottom {
      invariant are_complete(marks, frames, moves, area.left, area.top, left, area.bottom)
      invariant are_complete(marks, frames, moves, left, area.top, right, top)

      region = traced(frames, moves, Rect { left, top, right, bottom: area.bottom })
      mark_region(edit marks, frames, region, proof_only(moves))
      (top, right) = (region.to.bottom, region.to.right)
    }

    left = right
  }
}

// Follows an area's top left corner back through the moves. Returns a part of the area that came
// the same way, as one move from the old frame.
fn traced(frames: Frames, moves: [Move], area: Rect) -> Move {
  proved require are_inside(moves, frames.layout)
  proved require frames.layout.contains(area), area.top / tile_size == (area.bottom - 1) / tile_size
  claim never panics
  claim result.to.left == area.left, result.to.top == area.top, area.contains(result.to)
  claim shows(frames, moves, result)

  spec layout = frames.layout
  var left = area.left, top = area.top, width = area.width(), height = area.height()
  for at, move in reverse moves {
    invariant 0 < width <= area.width(), 0 < height <= area.height()
    invariant 0 <= left <= layout.width - width, 0 <= top <= layout.height - height
    invariant every y in area.top..area.top + height, column in layout.column(
      area.left
    )..layout.column(area.left + width) {
      from_column = column + (left - area.left) * layout.bytes_per_pixel
      moved_byte(frames, moves, column, y)
        == moved_byte(frames, moves[..at], from_column, y - area.top + top)
    }

    to = move.to
    if to.right <= left or left + width <= to.left { continue }
    if to.bottom <= top or top + height <= to.top { continue }

    if top < to.top {
      height = to.top - top
    } else if left < to.left {
      width = to.left - left
    } else {
      (width, height) = (min(width, to.right - left), min(height, to.bottom - top))
      (left, top) = (left - to.left + move.from_left, top - to.top + move.from_top)
    }
  }

  to = Rect { ..area, right: area.left + width, bottom: area.top + height }
  Move { to, from_left: left, from_top: top }
}

// Marks where a region, within one row of tiles, differs from its source in the old frame. That's
// what it shows after the moves.
pub simd fn mark_region(
  edit marks: [Marks],
  frames: Frames,
  region: Move,
  moves: ProofOnly<List<Move>>,
) {
  spec down = region.to.top / tile_size
  proved require shows(frames, moves, region), region.to.right <= marks.size * tile_size
  proved require are_sound(marks, frames, moves, down)
  claim never panics
  claim are_sound(marks, frames, moves, down), have_grown(marks, old marks)
  claim are_complete(
    marks, frames, moves, region.to.left, region.to.top, region.to.right, region.to.bottom,
  )

  area = region.to
  var top = area.top
  while top < area.bottom {
    // Whatever is wrong above `top` is marked already.
    invariant are_complete(marks, frames, moves, area.left, area.top, area.right, top)

    group = Rect { ..area, top, bottom: min(top + group_size, area.bottom) }
    mark_group(edit marks, frames, region.onto(group), moves)
    top = group.bottom
  }
}

inline fn mark_group(
  edit marks: [Marks],
  frames: Frames,
  region: Move,
  moves: ProofOnly<List<Move>>,
) {
  spec down = region.to.top / tile_size
  proved require shows(frames, moves, region), region.to.height() <= group_size
  proved require region.to.right <= marks.size * tile_size, are_sound(marks, frames, moves, down)
  claim never panics
  claim are_sound(marks, frames, moves, down), have_grown(marks, old marks)
  claim are_complete(
    marks, frames, moves, region.to.left, region.to.top, region.to.right, region.to.bottom,
  )

  group = region.to
  var left = group.left
  while left < group.right {
    invariant are_sound(marks, frames, moves, down), have_grown(marks, old marks)
    invariant are_complete(marks, frames, moves, group.left, group.top, left, group.bottom)
    decreases group.right - left

    step = next_wrong_step(frames, region, left, moves) else break

    // Look closely at each tile that this step reaches into.
    left = step.start
    while left < step.end {
      invariant are_sound(marks, frames, moves, down), have_grown(marks, old marks)

      right = min((left / tile_size + 1) * tile_size, group.right)
      part = Rect { ..group, left, right }
      mark_part(edit marks[left / tile_size], frames, region.onto(part), moves)
      left = right
    }
  }
}

// The pixels that the group's first step with a difference reaches into, from `left` on.
pub inline fn next_wrong_step(
  frames: Frames,
  region: Move,
  left: Extent,
  moves: ProofOnly<List<Move>>,
) -> Span? {
  proved require shows(frames, moves, region), region.to.height() <= group_size
  proved require region.to.left <= left < region.to.right
  claim never panics
  claim if result is some(step) { left <= step.start and step.end <= region.to.right }
  claim every x in left..(result?.start
    else region.to.right), y in region.to.top..region.to.bottom {
      not is_wrong_pixel(frames, moves, x, y)
    }

  group = region.to
  (stride, size) = (frames.layout.stride, frames.layout.bytes_per_pixel)
  start = group.left * size
  shown = frames.before[region.from_top * stride + region.from_left * size..]
  wanted = frames.after[group.top * stride + start..]
  row_size = group.width() * size
  at = start + skip_equal(shown, wanted, stride, group.height(), row_size, left * size - start)
  prove every x in left..at / size, y in group.top..group.bottom {
    not is_wrong_pixel(frames, moves, x, y)
  } by {
    prove every column in x * size..(x + 1) * size { not is_wrong(frames, moves, column, y) } by {
      prove not differs(shown, wanted, stride, y - group.top, column - start)
    }
  }

  if at == start + row_size { return none }
  Span { start: at / size, end: min((at + step_size).ceil_div(size), group.right) }
}

// Marks a part of one tile.
inline fn mark_part(edit tile: Marks, frames: Frames, region: Move, moves: ProofOnly<List<Move>>) {
  spec across = region.to.left / tile_size
  spec down = region.to.top / tile_size
  proved require shows(frames, moves, region)
  proved require (region.to.right - 1) / tile_size == across,
    is_sound(tile, frames, moves, across, down)
  claim never panics
  claim is_sound(tile, frames, moves, across, down), has_grown(tile, old tile)
  claim every x in region.to.left..region.to.right, y in region.to.top..region.to.bottom {
    if is_wrong_pixel(frames, moves, x, y) { spans(tile.columns, x) and spans(tile.rows, y) }
  }

  (part, source) = (region.to, region.source())
  layout = frames.layout
  size = layout.column(part.width())
  spec start = layout.column(part.left)
  var first = size, end = 0
  for y in part.top..part.bottom {
    invariant tile.columns == old tile.columns, is_wider(tile.rows, old tile.rows)
    invariant down * tile_size + end_of(tile.rows) <= layout.height
    invariant if first == size {
      end == 0 and tile.rows == old tile.rows
    } else {
      0 <= first < end <= size and tile.rows != 0 and has_damage(frames, moves, across, down)
    }

    invariant every done in part.top..y, column in start..start + size {
      if is_wrong(frames, moves, column, done) {
        spans(tile.rows, done) and start + first <= column < start + end
      }
    }

    shown = layout.pixels(frames.before, source.left, source.right, source.top + y - part.top)
    wanted = layout.pixels(frames.after, part.left, part.right, y)

    // Comparing these two is the same as comparing the moved frame with the new one.
    prove every column in start..start + size {
      is_wrong(frames, moves, column, y) == (shown[column - start] != wanted[column - start])
    }

    found = first_difference(shown, wanted, 0)
    if found == size { continue }

    proof wrong_byte_is_damage(frames, moves, start + found, y)
    prove part.left <= (start + found) / layout.bytes_per_pixel < part.right
    tile.rows = with_bit(tile.rows, y)
    first = min(first, found)
    if end < size { end = max(end, end_of_differences(shown, wanted, size)) }
  }

  if first < end {
    leftmost = part.left + first / layout.bytes_per_pixel
    rightmost = part.left + (end - 1) / layout.bytes_per_pixel
    prove part.left <= leftmost <= rightmost < part.right
    tile.columns = with_bit(with_bit(tile.columns, leftmost), rightmost)
    prove every x in part.left..part.right, y in part.top..part.bottom {
      if is_wrong_pixel(frames, moves, x, y) { leftmost <= x <= rightmost and spans(tile.rows, y) }
    }
  }
}
