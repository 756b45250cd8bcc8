// Widens uploads to whole blocks, for a platform that takes nothing smaller.

import ./geometry { Layout, Rect, max_extent }
import ./meaning { are_whole, is_whole }

// The side of a block, in pixels. Blocks are counted from the frame's first pixel.
pub type BlockSize = Int where 1 <= it <= max_extent

// The blocks that the area reaches into. No step may leave the frame, so they stop at its edge.
pub inline fn widened(area: Rect, block_size: BlockSize, layout: Layout) -> Rect {
  proved require layout.contains(area)
  claim result.contains(area),
    layout.contains(result),
    is_whole(result.to_raw(), block_size, layout)

  Rect {
    left: area.left - area.left % block_size,
    top: area.top - area.top % block_size,
    right: min(area.right.round_up(block_size), layout.width),
    bottom: min(area.bottom.round_up(block_size), layout.height),
  }
}

pub fn widen_all(edit areas: [Rect], block_size: BlockSize, layout: Layout) {
  proved require every area in areas { layout.contains(area) }
  claim areas.size == old areas.size, are_whole(areas, block_size, layout)
  claim every at, area in areas { area.contains((old areas)[at]) and layout.contains(area) }

  // This only saves the time of dividing by 1.
  if block_size == 1 { return }
  for edit area in areas { area = widened(area, block_size, layout) }
}
