// Finds the pixels that would still be wrong after some scrolls, tile by tile.

import ./geometry { Frames, Rect }
import ./steps { Scroll }

// The side of a tile, in pixels.
pub const tile_size = 32

// Compares the new frame with what the scrolls would make of the old one, within `area`. Returns
// the smallest box around the wrong pixels of each tile that has any, in reading order.
pub fn find_damage(frames: Frames, scrolls: [Scroll], area: Rect) -> List<Rect> {
  var damage = List<Rect>()
  var boxes = List<Rect?>.filled(area.right.ceil_div(tile_size), none)
  for y in area.top..area.bottom {
    // Going along whole rows, and not down each tile, reads memory in order.
    var x = area.left
    while x < area.right {
      run = traced(scrolls, Run { left: x, right: area.right, y, from_y: y })
      mark_changes(edit boxes, frames, run)
      x = run.right
    }

    if (y + 1) % tile_size == 0 or y + 1 == area.bottom {
      for edit box in boxes {
        if box.take() is some(changed) { damage.push(changed) }
      }
    }
  }

  damage
}

// The pixels from `left` up to `right` in row y, which show what the old frame had in row `from_y`.
data Run { left: Int, right: Int, y: Int, from_y: Int }

// Follows a run back through the scrolls, and cuts it short where its pixels part ways. This
// saves making a scrolled copy of the frame.
fn traced(scrolls: [Scroll], start: Run) -> Run {
  var run = start
  for scroll in reverse scrolls {
    to = scroll.to
    if not to.top <= run.from_y < to.bottom or to.right <= run.left { continue }

    if run.left < to.left {
      run.right = min(run.right, to.left)
    } else {
      run.right = min(run.right, to.right)
      run.from_y += scroll.from_top - to.top
    }
  }

  run
}

// Grows each tile's box to hold the run's wrong pixels.
fn mark_changes(edit boxes: [Rect?], frames: Frames, run: Run) {
  var x = run.left
  while x < run.right {
    left = x + equal_at_start(frames, Run { ..run, left: x })
    if left == run.right { return }

    tile = left / tile_size
    x = min((tile + 1) * tile_size, run.right)
    right = x - equal_at_end(frames, Run { ..run, left, right: x })
    changed = Rect { left, top: run.y, right, bottom: run.y + 1 }
    boxes[tile] = if boxes[tile] is some(box) { box.joined(changed) } else { changed }
  }
}

fn equal_at_start(frames: Frames, run: Run) -> Int {
  layout = frames.layout
  shown = layout.pixels(frames.before, run.left, run.right, run.from_y)
  wanted = layout.pixels(frames.after, run.left, run.right, run.y)
  shown.common_prefix(wanted).size / layout.bytes_per_pixel
}

fn equal_at_end(frames: Frames, run: Run) -> Int {
  layout = frames.layout
  shown = layout.pixels(frames.before, run.left, run.right, run.from_y)
  wanted = layout.pixels(frames.after, run.left, run.right, run.y)
  shown.common_suffix(wanted).size / layout.bytes_per_pixel
}
