// Finds the pixels that would still be wrong after some scrolls, tile by tile.

import ./compare { end_of_differences, first_difference }
import ./geometry { Extent, Frames, Layout, Rect }
import ./meaning { byte_at, covers, holds, is_finished, is_wrong, source_row }
import ./steps { Scroll }

// The side of a tile, in pixels.
pub const tile_size = 32

// Compares the new frame with what the scrolls would make of the old one, within `area`. Returns
// the smallest box around the wrong pixels of each tile that has any, in reading order.
pub fn find_damage(frames: Frames, scrolls: [Scroll], area: Rect) -> List<Rect> {
  spec start = frames.layout.column(area.left)
  spec end = frames.layout.column(area.right)
  proved require can_compare(frames.layout, scrolls, area)
  claim every box in result { frames.layout.contains(box) }
  claim if is_finished(frames, scrolls) { result.is_empty() }
  claim every y in area.top..area.bottom, column in start..end {
    if is_wrong(frames, scrolls, column, y) { covers(result, frames.layout, column, y) }
  }

  var damage = List<Rect>()
  var top = area.top
  while top < area.bottom {
    // Whatever is wrong above `top` is in a box already.
    invariant every y in area.top..top, column in start..end {
      if is_wrong(frames, scrolls, column, y) { covers(damage, frames.layout, column, y) }
    }

    bottom = min(tile_end(top), area.bottom)
    damage.append(damage_in_tile_row(frames, scrolls, Rect { ..area, top, bottom }))
    top = bottom
  }

  damage
}

fn damage_in_tile_row(frames: Frames, scrolls: [Scroll], area: Rect) -> List<Rect> {
  spec start = frames.layout.column(area.left)
  spec end = frames.layout.column(area.right)
  proved require can_compare(frames.layout, scrolls, area)
  claim every box in result { frames.layout.contains(box) }
  claim if is_finished(frames, scrolls) { result.is_empty() }
  claim every y in area.top..area.bottom, column in start..end {
    if is_wrong(frames, scrolls, column, y) { covers(result, frames.layout, column, y) }
  }

  var boxes = List<Rect?>.filled(area.right.ceil_div(tile_size), none)

  // Going along whole rows reads memory in order. Taking the outer ones first soon stretches a busy
  // tile's box over the inner ones, which then needn't be read.
  var top = area.top, bottom = area.bottom
  while top < bottom {
    invariant every y in area.top..area.bottom, column in start..end {
      if not top <= y < bottom and is_wrong(frames, scrolls, column, y) {
        is_marked(boxes, frames.layout, column, y)
      }
    }

    if top - area.top <= area.bottom - bottom {
      mark_row(edit boxes, frames, scrolls, area, top)
      top += 1
    } else {
      bottom -= 1
      mark_row(edit boxes, frames, scrolls, area, bottom)
    }
  }

  boxes.filter_map(box => box)
}

// Where the tile that holds this row or column ends.
inline fn tile_end(at: Extent) -> Int { (at / tile_size + 1) * tile_size }

fn mark_row(edit boxes: [Rect?], frames: Frames, scrolls: [Scroll], area: Rect, row: Extent) {
  spec start = frames.layout.column(area.left)
  spec end = frames.layout.column(area.right)
  proved require can_compare(frames.layout, scrolls, area), row < frames.layout.height
  proved require area.right <= boxes.size * tile_size, are_sound(boxes, frames, scrolls)
  claim are_sound(boxes, frames, scrolls), have_grown(boxes, old boxes)
  claim every column in start..end {
    if is_wrong(frames, scrolls, column, row) { is_marked(boxes, frames.layout, column, row) }
  }

  var x = area.left
  while x < area.right {
    run = traced(scrolls, frames.layout, Run { left: x, right: area.right, y: row, from_y: row })
    mark_run(edit boxes, frames, scrolls, run)
    x = run.right
  }
}

// The pixels from `left` up to `right` in row y, which show what the old frame had in row `from_y`.
data Run { left: Extent, right: Extent, y: Extent, from_y: Extent }

// Follows a run back through the scrolls, and cuts it short where its pixels part ways. This
// saves making a scrolled copy of the frame.
fn traced(scrolls: [Scroll], layout: Layout, start: Run) -> Run {
  proved require every scroll in scrolls { scroll.is_inside(layout) }
  proved require start.left < start.right, start.from_y == start.y, start.y < layout.height
  claim result.left == start.left, start.left < result.right <= start.right
  claim result.y == start.y, result.from_y < layout.height
  claim is_traced(result, scrolls, layout)

  var run = start
  for at, scroll in reverse scrolls {
    invariant every column in layout.column(run.left)..layout.column(run.right) {
      source_row(scrolls, layout, column, run.y)
        == source_row(scrolls[..at], layout, column, run.from_y)
    }

    to = scroll.to
    if not to.top <= run.from_y < to.bottom or to.right <= run.left { continue }

    if run.left < to.left {
      run.right = min(run.right, to.left)
    } else {
      run.right = min(run.right, to.right)
      run.from_y += scroll.from_top - to.top
    }
  }

  run
}

// Grows each tile's box to hold the run's wrong pixels.
simd fn mark_run(edit boxes: [Rect?], frames: Frames, scrolls: [Scroll], run: Run) {
  proved require run.left < run.right <= frames.layout.width, run.right <= boxes.size * tile_size
  proved require run.y < frames.layout.height, run.from_y < frames.layout.height
  proved require is_traced(run, scrolls, frames.layout), are_sound(boxes, frames, scrolls)
  claim are_sound(boxes, frames, scrolls), have_grown(boxes, old boxes)
  claim every column in frames.layout.column(run.left)..frames.layout.column(run.right) {
    if is_wrong(frames, scrolls, column, run.y) { is_marked(boxes, frames.layout, column, run.y) }
  }

  size = frames.layout.bytes_per_pixel
  shown = frames.layout.pixels(frames.before, 0, run.right, run.from_y)
  wanted = frames.layout.pixels(frames.after, 0, run.right, run.y)
  prove every column in frames.layout.column(run.left)..frames.layout.column(run.right) {
    is_wrong(frames, scrolls, column, run.y) == (shown[column] != wanted[column])
  }

  var x = run.left
  while x < run.right {
    invariant every column in frames.layout.column(run.left)..frames.layout.column(x) {
      if shown[column] != wanted[column] { is_marked(boxes, frames.layout, column, run.y) }
    }

    end = min(tile_end(x), run.right)
    if boxes[x / tile_size] is some(box) and box.has(x, run.y) and end <= box.right {
      x = end
      continue
    }

    left = first_difference(shown, wanted, x * size) / size
    if left == run.right { return }

    x = min(tile_end(left), run.right)
    right = end_of_differences(shown, wanted, x * size).ceil_div(size)
    changed = Rect { left, top: run.y, right, bottom: run.y + 1 }
    tile = left / tile_size
    boxes[tile] = if boxes[tile] is some(box) { box.joined(changed) } else { changed }
  }
}

// Whether the area and the scrolls are all inside the frame.
spec fn can_compare(layout: Layout, scrolls: [Scroll], area: Rect) -> Bool {
  layout.contains(area) and every scroll in scrolls { scroll.is_inside(layout) }
}

// Whether every byte of the run really comes from its `from_y`.
spec fn is_traced(run: Run, scrolls: [Scroll], layout: Layout) -> Bool {
  every column in layout.column(run.left)..layout.column(run.right) {
    source_row(scrolls, layout, column, run.y) == run.from_y
  }
}

spec fn is_marked(boxes: [Rect?], layout: Layout, column: Int, y: Int) -> Bool {
  any tile in 0..boxes.size { boxes[tile] is some(box) and holds(box, layout, column, y) }
}

// No box leaves the frame, and there are none unless something is wrong.
spec fn are_sound(boxes: [Rect?], frames: Frames, scrolls: [Scroll]) -> Bool {
  every tile in 0..boxes.size {
    if boxes[tile] is some(box) {
      frames.layout.contains(box) and not is_finished(frames, scrolls)
    }
  }
}

spec fn have_grown(boxes: [Rect?], earlier: [Rect?]) -> Bool {
  boxes.size == earlier.size and every tile in 0..earlier.size {
    if earlier[tile] is some(was) { boxes[tile] is some(box) and box.contains(was) }
  }
}
