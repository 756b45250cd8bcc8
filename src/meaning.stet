// What a list of steps means, for claims to use. None of this runs. A `column` counts bytes from
// the start of a row.

import ./costs { Costs }
import ./geometry { Frames, Rect, bounds }
import ./raw { Layout, Step }
import ./steps { Move, upload_step }

// Whether a number is from 0 to C's INT32_MAX.
spec fn is_size(number: Int) -> Bool { 0 <= number <= 2_147_483_647 }

// Whether its numbers are sizes, a pixel has bytes, and a row's pixels end before the next row
// starts.
pub spec fn makes_sense(layout: Layout) -> Bool {
  is_size(layout.width)
    and is_size(layout.height)
    and is_size(layout.bytes_per_pixel)
    and is_size(layout.stride)
    and layout.bytes_per_pixel > 0
    and layout.width * layout.bytes_per_pixel <= layout.stride
}

// Whether the layout makes sense, and a buffer of this size reaches its last pixel.
pub spec fn has_room(layout: Layout, buffer_size: Int) -> Bool {
  row_size = layout.width * layout.bytes_per_pixel
  is_empty = layout.width == 0 or layout.height == 0
  makes_sense(layout)
    and (is_empty or (layout.height - 1) * layout.stride + row_size <= buffer_size)
}

// Whether all that the step reads and writes is inside the frame.
pub spec fn stays_inside(step: Step, layout: Layout) -> Bool {
  match step {
    :upload(area) => is_in_frame(area, layout)
    :scroll(raw.Scroll { to, from_top }) =>
      is_in_frame(to, layout) and 0 <= from_top and from_top + to.bottom - to.top <= layout.height
    :move(raw.Move { to, from_left, from_top }) => is_in_frame(to, layout)
      and 0 <= from_left
      and from_left + to.right - to.left <= layout.width
      and 0 <= from_top
      and from_top + to.bottom - to.top <= layout.height
  }
}

spec fn is_in_frame(area: raw.Rect, layout: Layout) -> Bool {
  0 <= area.left <= area.right <= layout.width and 0 <= area.top <= area.bottom <= layout.height
}

// Whether the step writes at least one pixel.
spec fn has_pixels(step: Step) -> Bool {
  area = match step {
    :upload(uploaded) => uploaded
    :scroll(scroll) => scroll.to
    :move(move) => move.to
  }

  area.left < area.right and area.top < area.bottom
}

pub spec fn byte_at(frame: [u8], layout: Layout, column: Int, y: Int) -> u8 {
  frame.get(y * layout.stride + column) else 0
}

// Whether the byte belongs to one of the area's pixels.
pub spec fn holds(area: Rect, layout: Layout, column: Int, y: Int) -> Bool {
  raw_holds(area.to_raw(), layout, column, y)
}

spec fn raw_holds(area: raw.Rect, layout: Layout, column: Int, y: Int) -> Bool {
  area.top <= y < area.bottom
    and area.left * layout.bytes_per_pixel <= column < area.right * layout.bytes_per_pixel
}

// What a byte of the old buffer becomes. A copy reads the buffer as the earlier steps left it.
pub spec fn byte_after(
  steps: [Step],
  before: [u8],
  after: [u8],
  layout: Layout,
  column: Int,
  y: Int,
) -> u8 {
  last = steps.last() else return byte_at(before, layout, column, y)
  earlier = steps[..steps.size - 1]
  match last {
    :upload(area) if raw_holds(area, layout, column, y) => byte_at(after, layout, column, y)
    :scroll(scroll) if raw_holds(scroll.to, layout, column, y) =>
      byte_after(earlier, before, after, layout, column, y - scroll.to.top + scroll.from_top)
    :move(move) if raw_holds(move.to, layout, column, y) => {
      from_column = column + (move.from_left - move.to.left) * layout.bytes_per_pixel
      byte_after(earlier, before, after, layout, from_column, y - move.to.top + move.from_top)
    }
    else => byte_after(earlier, before, after, layout, column, y)
  }
}

// Whether the steps all have pixels and stay inside the frame, and turn each byte of the old
// frame's pixels into the new frame's.
pub spec fn repaints(steps: [Step], before: [u8], after: [u8], layout: Layout) -> Bool {
  steps.all(step => has_pixels(step) and stays_inside(step, layout))
    and every y in 0..layout.height, column in 0..layout.width * layout.bytes_per_pixel {
      byte_after(steps, before, after, layout, column, y) == byte_at(after, layout, column, y)
    }
}

// Whether the two frames have the same pixels, whatever is in their padding.
pub spec fn are_identical(before: [u8], after: [u8], layout: Layout) -> Bool {
  every y in 0..layout.height, column in 0..layout.width * layout.bytes_per_pixel {
    byte_at(before, layout, column, y) == byte_at(after, layout, column, y)
  }
}

// Whether the list has all of its scrolls and moves first, and no more than `most` of them.
pub spec fn has_copies_first(steps: [Step], most: Int) -> Bool {
  every at, step in steps {
    if step is not :upload(_) {
      at < most and every earlier in steps[..at] { earlier is not :upload(_) }
    }
  }
}

pub spec fn has_move(steps: [Step]) -> Bool {
  any step in steps { step is :move(_) }
}

// Whether no move goes straight up or down.
pub spec fn moves_go_sideways(steps: [Step]) -> Bool {
  every step in steps {
    if step is :move(move) { move.from_left != move.to.left }
  }
}

// Whether each side is on a multiple of the block size, or is the frame's right or bottom edge.
pub spec fn is_whole(area: raw.Rect, block_size: Int, layout: Layout) -> Bool {
  block_size > 0
    and area.left % block_size == 0
    and area.top % block_size == 0
    and (area.right % block_size == 0 or area.right == layout.width)
    and (area.bottom % block_size == 0 or area.bottom == layout.height)
}

pub spec fn are_whole(areas: [Rect], block_size: Int, layout: Layout) -> Bool {
  every area in areas { is_whole(area.to_raw(), block_size, layout) }
}

// Whether the areas are whole blocks, in any size and frame for which the boxes are.
pub spec fn stay_whole(areas: [Rect], boxes: [Rect]) -> Bool {
  every block_size: Int, layout: Layout {
    if are_whole(boxes, block_size, layout) { are_whole(areas, block_size, layout) }
  }
}

pub spec fn has_whole_uploads(steps: [Step], block_size: Int, layout: Layout) -> Bool {
  every step in steps {
    if step is :upload(area) { is_whole(area, block_size, layout) }
  }
}

pub spec fn covers(areas: [Rect], layout: Layout, column: Int, y: Int) -> Bool {
  any area in areas { holds(area, layout, column, y) }
}

// Whether all that the moves read and write is inside the frame.
pub spec fn are_inside(moves: [Move], layout: geometry.Layout) -> Bool {
  every move in moves { move.is_inside(layout) }
}

// What a byte of the old frame becomes after some moves.
pub spec fn moved_byte(frames: Frames, moves: [Move], column: Int, y: Int) -> u8 {
  layout = frames.layout
  last = moves.last() else return byte_at(frames.before, layout, column, y)
  earlier = moves[..moves.size - 1]
  if holds(last.to, layout, column, y) {
    moved_byte(frames, earlier, last.from_column(layout, column), last.from_row(y))
  } else {
    moved_byte(frames, earlier, column, y)
  }
}

// Whether a byte still differs from the new frame's after some moves.
pub spec fn is_wrong(frames: Frames, moves: [Move], column: Int, y: Int) -> Bool {
  moved_byte(frames, moves, column, y) != byte_at(frames.after, frames.layout, column, y)
}

// Whether the old frame's pixels all equal the new one's after some moves.
pub spec fn is_finished(frames: Frames, moves: [Move]) -> Bool {
  every y in 0..frames.layout.height, column in 0..frames.layout.row_size() {
    not is_wrong(frames, moves, column, y)
  }
}

pub spec fn lie_within(areas: [Rect], outer: Rect) -> Bool {
  every area in areas { outer.contains(area) }
}

// Whether each box is inside one of the areas.
pub spec fn enclose(areas: [Rect], boxes: [Rect]) -> Bool {
  every box in boxes {
    any area in areas { area.contains(box) }
  }
}

// Whether the areas lie within the box around `boxes`.
pub spec fn stay_within(areas: [Rect], boxes: [Rect]) -> Bool {
  every outer: Rect {
    if lie_within(boxes, outer) { lie_within(areas, outer) }
  }
}

// Whether the areas hold all of the boxes, within the box around those and on the same blocks.
pub spec fn are_merged_from(areas: [Rect], boxes: [Rect]) -> Bool {
  enclose(areas, boxes) and stay_within(areas, boxes) and stay_whole(areas, boxes)
}

// Whether they also cost no more than one upload of the box around them all.
pub spec fn is_cover(areas: [Rect], boxes: [Rect], costs: Costs) -> Bool {
  are_merged_from(areas, boxes)
    and if bounds(boxes) is some(box) {
      cost_of_uploads(areas, costs) <= cost_of_step(upload_step(box), costs)
    } else {
      areas.is_empty()
    }
}

// Whether no gain is further than `most` from 0.
pub spec fn are_within(gains: [Int], most: Int) -> Bool {
  every gain in gains { -most <= gain <= most }
}

pub spec fn cost_of(steps: [Step], costs: Costs) -> Int {
  steps.sum(step => cost_of_step(step, costs))
}

pub spec fn full_repaint_cost(layout: Layout, costs: Costs) -> Int {
  Int(costs.per_upload) + layout.width * layout.height * costs.per_uploaded_pixel
}

pub spec fn cost_of_uploads(areas: [Rect], costs: Costs) -> Int {
  cost_of(areas.map(area => upload_step(area)), costs)
}

pub spec fn cost_of_step(step: Step, costs: Costs) -> Int {
  match step {
    :upload(area) => Int(costs.per_upload)
      + (area.right - area.left) * (area.bottom - area.top) * costs.per_uploaded_pixel
    :scroll(raw.Scroll { to, .. }) | :move(raw.Move { to, .. }) =>
      Int(costs.per_scroll) + (to.right - to.left) * (to.bottom - to.top) * costs.per_scrolled_pixel
  }
}
