// The plain version of src/blocks.stet and src/pruning.stet.

import ../../src/costs { Costs }
import ../../src/geometry { Frames, Rect }
import ../../src/raw { Layout }
import ../../src/steps { Move, copy_step, upload_step }
import ../model { plain_cost }
import ./damage { find_damage }
import ./merge { cover, cover_tiles }

// Moves each side outward, until it's on a multiple of the block size or the frame's edge.
pub fn whole_blocks(area: Rect, block_size: Int, layout: Layout) -> Rect {
  var left = area.left, top = area.top, right = area.right, bottom = area.bottom
  while left % block_size != 0 { left -= 1 }
  while top % block_size != 0 { top -= 1 }
  while right % block_size != 0 and right < layout.width { right += 1 }
  while bottom % block_size != 0 and bottom < layout.height { bottom += 1 }
  Rect { left, top, right, bottom }
}

fn in_blocks(areas: [Rect], block_size: Int, layout: Layout) -> List<Rect> {
  areas.map(area => whole_blocks(area, block_size, layout))
}

// Widens the damage and then merges it, unless it's cheaper to merge, widen and merge again.
pub fn cover_in_blocks(
  damage: [Rect],
  costs: Costs,
  block_size: Int,
  layout: Layout,
  limit: Int,
) -> List<Rect> {
  areas = cover_tiles(in_blocks(damage, block_size, layout), costs, limit)
  others = cover(in_blocks(cover_tiles(damage, costs, limit), block_size, layout), costs, limit)
  if block_size > 1 and costs.of_uploads(others) < costs.of_uploads(areas) { others } else { areas }
}

// From the last scroll to the first, drops each one if the list is no dearer with uploads in its
// place. `plain` is the uploads that would do without any scrolls.
pub fn paying_scrolls(
  frames: Frames,
  scrolls: [Move],
  plain: [Rect],
  costs: Costs,
  block_size: Int,
  limit: Int,
) -> List<Move> {
  left_over = find_damage(frames, scrolls)
  var kept = copy scrolls
  var uploads = cover_in_blocks(left_over, costs, block_size, frames.layout, limit - scrolls.size)
  for scroll in scrolls.reversed() {
    others = kept.filter(other => other != scroll)
    blocks = whole_blocks(scroll.to, block_size, frames.layout)
    more =
      cover(uploads + plain.filter_map(area => area.clipped(blocks)), costs, limit - others.size)
    if list_cost(others, more, costs) <= list_cost(kept, uploads, costs) {
      (kept, uploads) = (others, more)
    }
  }

  kept
}

fn list_cost(scrolls: [Move], uploads: [Rect], costs: Costs) -> Int {
  plain_cost(
    scrolls.map(scroll => copy_step(scroll)) + uploads.map(area => upload_step(area)),
    costs,
  )
}
