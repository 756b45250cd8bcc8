// The plain version of src/blocks.stet.

import ../../src/geometry { Rect }
import ../../src/raw { Layout }

// Moves each side outward, until it's on a multiple of the block size or the frame's edge.
pub fn whole_blocks(area: Rect, block_size: Int, layout: Layout) -> Rect {
  var left = area.left, top = area.top, right = area.right, bottom = area.bottom
  while left % block_size != 0 { left -= 1 }
  while top % block_size != 0 { top -= 1 }
  while right % block_size != 0 and right < layout.width { right += 1 }
  while bottom % block_size != 0 and bottom < layout.height { bottom += 1 }
  Rect { left, top, right, bottom }
}

pub fn in_blocks(areas: [Rect], block_size: Int, layout: Layout) -> List<Rect> {
  areas.map(area => whole_blocks(area, block_size, layout))
}
