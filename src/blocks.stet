// Widens uploads to whole blocks, for a platform that takes nothing smaller.

import ./cores { both }
import ./costs { Costs }
import ./geometry { Extent, Layout, Rect, max_extent }
import ./meaning { are_whole, cost_of_uploads, enclose, full_repaint_cost, is_cover, is_whole }
import ./merge { cheaper_of, cover, cover_tiles }
import ./settings { BlockSize, Settings }

// The blocks that the area reaches into. No step may leave the frame, so they stop at its edge.
pub inline fn widened(area: Rect, block_size: BlockSize, layout: Layout) -> Rect {
  proved require layout.contains(area)
  claim result.contains(area),
    layout.contains(result),
    is_whole(result.to_raw(), block_size, layout)

  Rect {
    left: area.left - area.left % block_size,
    top: area.top - area.top % block_size,
    right: min(area.right.round_up(block_size), layout.width),
    bottom: min(area.bottom.round_up(block_size), layout.height),
  }
}

fn all_widened(areas: [Rect], block_size: BlockSize, layout: Layout) -> List<Rect> {
  proved require every area in areas { layout.contains(area) }
  claim result.size == areas.size, are_whole(result, block_size, layout)
  claim enclose(result, areas), every area in result { layout.contains(area) }

  areas.map(area => widened(area, block_size, layout))
}

// Whether the areas are inside the frame, and cost no more than one upload of all of it.
spec fn suit(areas: [Rect], layout: Layout, costs: Costs) -> Bool {
  areas.all(area => layout.contains(area))
    and cost_of_uploads(areas, costs) <= full_repaint_cost(layout, costs)
}

// Any cover of some boxes in the frame does.
proof fn cover_suits(areas: [Rect], boxes: [Rect], layout: Layout, costs: Costs) {
  require layout.width > 0, layout.height > 0, every box in boxes { layout.contains(box) }
  require is_cover(areas, boxes, costs)
  claim suit(areas, layout, costs)

  whole = Rect { left: 0, top: 0, right: layout.width, bottom: layout.height }
  prove every area in areas { whole.contains(area) }
}

// Covers the boxes of tiles as `cover_tiles` does, but with whole blocks.
pub fn cover_in_blocks(
  boxes: [Rect],
  uncovered: [Rect],
  layout: Layout,
  settings: Settings,
  limit: Extent,
) -> List<Rect> {
  proved require limit > 0, layout.width > 0, layout.height > 0
  proved require every box in boxes { layout.contains(box) }
  proved require every area in uncovered { layout.contains(area) }
  claim result.size <= limit, enclose(result, boxes), are_whole(result, settings.block_size, layout)
  claim suit(result, layout, settings.costs)

  Settings { costs, block_size, .. } = settings
  if not settings.has_blocks() {
    areas = cover_tiles(boxes, uncovered, costs, limit)
    proof cover_suits(areas, boxes, layout, costs)
    return areas
  }

  // If the boxes are widened first, each merge is judged at the size that would be uploaded. But
  // they can then overlap, which hides what a merge wastes. So it's tried in both orders.
  wide_boxes = all_widened(boxes, block_size, layout)
  wide_uncovered = all_widened(uncovered, block_size, layout)
  (wide, tight) = both(
    layout,
    () => cover_tiles(wide_boxes, wide_uncovered, costs, limit),
    () => cover_tiles(boxes, uncovered, costs, limit),
  )

  proof {
    cover_suits(wide, wide_boxes, layout, costs)
    cover_suits(tight, boxes, layout, costs)
  }

  loose = all_widened(tight, block_size, layout)
  merged_again = cover(loose, costs, limit)
  proof cover_suits(merged_again, loose, layout, costs)
  cheaper_of(wide, merged_again, costs)
}
