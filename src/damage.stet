// Finds the pixels that would still be wrong after some scrolls, tile by tile.

import ./compare { end_of_differences, first_difference }
import ./geometry { Frames, Rect }
import ./steps { Scroll }

// The side of a tile, in pixels.
pub const tile_size = 32

// Compares the new frame with what the scrolls would make of the old one, within `area`. Returns
// the smallest box around the wrong pixels of each tile that has any, in reading order.
pub fn find_damage(frames: Frames, scrolls: [Scroll], area: Rect) -> List<Rect> {
  var damage = List<Rect>()
  var boxes = List<Rect?>.filled(area.right.ceil_div(tile_size), none)
  var top = area.top
  while top < area.bottom {
    bottom = min(tile_end(top), area.bottom)

    // Going along whole rows reads memory in order. Taking the outer ones first soon stretches a
    // busy tile's box over the inner ones, which then needn't be read.
    for done in 0..(bottom - top).ceil_div(2) {
      mark_row(edit boxes, frames, scrolls, area, top + done)
      if bottom - 1 - done > top + done {
        mark_row(edit boxes, frames, scrolls, area, bottom - 1 - done)
      }
    }

    for edit box in boxes {
      if box.take() is some(changed) { damage.push(changed) }
    }

    top = bottom
  }

  damage
}

// Where the tile that holds this row or column ends.
inline fn tile_end(at: Int) -> Int { (at / tile_size + 1) * tile_size }

fn mark_row(edit boxes: [Rect?], frames: Frames, scrolls: [Scroll], area: Rect, y: Int) {
  var x = area.left
  while x < area.right {
    run = traced(scrolls, Run { left: x, right: area.right, y, from_y: y })
    mark_run(edit boxes, frames, run)
    x = run.right
  }
}

// The pixels from `left` up to `right` in row y, which show what the old frame had in row `from_y`.
data Run { left: Int, right: Int, y: Int, from_y: Int }

// Follows a run back through the scrolls, and cuts it short where its pixels part ways. This
// saves making a scrolled copy of the frame.
fn traced(scrolls: [Scroll], start: Run) -> Run {
  var run = start
  for scroll in reverse scrolls {
    to = scroll.to
    if not to.top <= run.from_y < to.bottom or to.right <= run.left { continue }

    if run.left < to.left {
      run.right = min(run.right, to.left)
    } else {
      run.right = min(run.right, to.right)
      run.from_y += scroll.from_top - to.top
    }
  }

  run
}

// Grows each tile's box to hold the run's wrong pixels.
simd fn mark_run(edit boxes: [Rect?], frames: Frames, run: Run) {
  size = frames.layout.bytes_per_pixel
  shown = frames.layout.pixels(frames.before, 0, run.right, run.from_y)
  wanted = frames.layout.pixels(frames.after, 0, run.right, run.y)
  var x = run.left
  while x < run.right {
    end = min(tile_end(x), run.right)
    if boxes[x / tile_size] is some(box) and box.has(x, run.y) and end <= box.right {
      x = end
      continue
    }

    left = first_difference(shown, wanted, x * size) / size
    if left == run.right { return }

    x = min(tile_end(left), run.right)
    right = end_of_differences(shown, wanted, x * size).ceil_div(size)
    changed = Rect { left, top: run.y, right, bottom: run.y + 1 }
    tile = left / tile_size
    boxes[tile] = if boxes[tile] is some(box) { box.joined(changed) } else { changed }
  }
}
