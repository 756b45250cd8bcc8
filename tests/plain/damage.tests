// The plain version of src/damage.stet.

import ../../src/geometry { Frames, Rect }
import ../../src/steps { Move, copy_step }
import ../model { plainly_applied, rect }

pub const tile_size = 32

// The smallest box around each tile's pixels that the moves leave wrong, in reading order.
pub fn find_damage(frames: Frames, moves: [Move]) -> List<Rect> {
  Frames { before, after, layout } = frames
  shown = plainly_applied(before, after, layout, moves.map(move => copy_step(move)))

  var damage = List<Rect>()
  for top in 0..layout.height by tile_size {
    for left in 0..layout.width by tile_size {
      var wrong: Rect? = none
      for y in top..min(top + tile_size, layout.height) {
        for x in left..min(left + tile_size, layout.width) {
          if layout.pixels(shown, x, x + 1, y) == layout.pixels(after, x, x + 1, y) { continue }
          pixel = rect(x, y, x + 1, y + 1)
          wrong = pixel.joined(wrong else pixel)
        }
      }

      if wrong is some(box) { damage.push(box) }
    }
  }

  damage
}
