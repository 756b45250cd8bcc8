// Finds the pixels that differ, tile by tile.

import ./geometry { Frames, Rect }

// The side of a tile, in pixels.
pub const tile_size = 32

// Returns the smallest box around the changed pixels of each tile that has any within `area`, in
// reading order.
pub fn find_damage(frames: Frames, area: Rect) -> List<Rect> {
  require frames.layout.contains(area)

  var damage = List<Rect>()
  var boxes = List<Rect?>.filled(area.right.ceil_div(tile_size), none)
  for y in area.top..area.bottom {
    // Going along whole rows, and not down each tile, reads memory in order.
    mark_changes(edit boxes, frames, area.left, area.right, y)
    if (y + 1) % tile_size == 0 or y + 1 == area.bottom {
      for edit box in boxes {
        if box.take() is some(changed) { damage.push(changed) }
      }
    }
  }

  damage
}

// Grows each tile's box to hold its changed pixels from `left` up to `right` in row y.
fn mark_changes(edit boxes: [Rect?], frames: Frames, left: Int, right: Int, y: Int) {
  var x = left
  while x < right {
    first = x + equal_at_start(frames, x, right, y)
    if first == right { return }

    tile = first / tile_size
    x = min((tile + 1) * tile_size, right)
    changed = Rect {
      left: first,
      top: y,
      right: x - equal_at_end(frames, first, x, y),
      bottom: y + 1,
    }

    boxes[tile] = if boxes[tile] is some(box) { box.joined(changed) } else { changed }
  }
}

fn equal_at_start(frames: Frames, left: Int, right: Int, y: Int) -> Int {
  layout = frames.layout
  shown = layout.pixels(frames.before, left, right, y)
  shown.common_prefix(layout.pixels(frames.after, left, right, y)).size / layout.bytes_per_pixel
}

fn equal_at_end(frames: Frames, left: Int, right: Int, y: Int) -> Int {
  layout = frames.layout
  shown = layout.pixels(frames.before, left, right, y)
  shown.common_suffix(layout.pixels(frames.after, left, right, y)).size / layout.bytes_per_pixel
}
