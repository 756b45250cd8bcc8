// The planner as it was before it was tuned. The library has to give exactly the same lists, so to
// change what it answers, change this folder first.

import ../../src/costs { Costs }
import ../../src/geometry { Extent, Frames }
import ../../src/raw { Step }
import ../../src/steps { copy_step, upload_step }
import ./blocks { in_blocks, paying_scrolls }
import ./damage { find_damage }
import ./merge { cover_tiles }
import ./scrolls { find_scrolls }

pub fn plain_plan(frames: Frames, costs: Costs, limit: Extent, block_size: Int = 1) -> List<Step> {
  damage = find_damage(frames, [])
  if damage.is_empty() { return [] }

  uploads = cover_tiles(in_blocks(damage, block_size, frames.layout), costs, limit)
  plain = uploads.map(area => upload_step(area))
  var scrolls = find_scrolls(frames, damage, uploads, costs, block_size, limit)
  if block_size > 1 and scrolls.size > 1 {
    scrolls = paying_scrolls(frames, scrolls, uploads, costs, block_size, limit)
  }

  if scrolls.is_empty() { return plain }

  var scrolled = scrolls.map(scroll => copy_step(scroll))
  left_over = in_blocks(find_damage(frames, scrolls), block_size, frames.layout)
  if not left_over.is_empty() {
    if scrolls.size >= limit { return plain }
    scrolled += cover_tiles(left_over, costs, limit - scrolls.size).map(area => upload_step(area))
  }

  if costs.of_steps(scrolled) < costs.of_steps(plain) { scrolled } else { plain }
}
