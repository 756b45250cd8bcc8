// The planner without moves, written plainly, with no vectors or threads. The library has to give
// exactly the same lists, so to change what it answers, change this folder first.

import ../../src/costs { Costs }
import ../../src/geometry { Extent, Frames }
import ../../src/raw { Step }
import ../../src/steps { copy_step, upload_step }
import ./blocks { cover_in_blocks, paying_scrolls }
import ./damage { find_damage }
import ./scrolls { find_scrolls }

pub fn plain_plan(frames: Frames, costs: Costs, limit: Extent, block_size: Int = 1) -> List<Step> {
  damage = find_damage(frames, [])
  if damage.is_empty() { return [] }

  uploads = cover_in_blocks(damage, costs, block_size, frames.layout, limit)
  plain = uploads.map(area => upload_step(area))
  var scrolls = find_scrolls(frames, damage, uploads, costs, block_size, limit)
  if block_size > 1 and scrolls.size > 1 {
    scrolls = paying_scrolls(frames, scrolls, uploads, costs, block_size, limit)
  }

  if scrolls.is_empty() { return plain }

  var scrolled = scrolls.map(scroll => copy_step(scroll))
  left_over = find_damage(frames, scrolls)
  if not left_over.is_empty() {
    if scrolls.size >= limit { return plain }
    more = cover_in_blocks(left_over, costs, block_size, frames.layout, limit - scrolls.size)
    scrolled += more.map(area => upload_step(area))
  }

  if costs.of_steps(scrolled) < costs.of_steps(plain) { scrolled } else { plain }
}
