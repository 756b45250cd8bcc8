// Drops the copies that whole blocks have made pointless. The searches may credit a copy with every
// block that it reaches, but one wrong pixel is enough to have a block uploaded anyway.

import ./blocks { widened }
import ./geometry { Layout, Rect, max_extent }
import ./meaning { are_inside }
import ./merge { cover }
import ./settings { Settings }
import ./steps { Move, copy_step }

// Returns the copies that should save more than they cost, in their order. `uploads` is what would
// follow them all, and `plain` is what would do without any.
pub fn paying_copies(
  copies: [Move],
  take uploads: List<Rect>,
  plain: [Rect],
  layout: Layout,
  settings: Settings,
) -> List<Move> {
  proved require copies.size <= settings.capacity, uploads.size <= max_extent
  proved require are_inside(copies, layout)
  claim never panics
  claim result.size <= copies.size, every move in result { copies.has(move) }

  costs = settings.costs
  var kept = copy copies
  for at, move in reverse copies {
    // Without this copy, whatever changed beneath it has to be uploaded too.
    blocks = widened(move.to, settings.block_size, layout)
    var needed = copy uploads
    needed += plain.filter_map(area => area.clipped(blocks))
    instead = cover(needed, costs, settings.upload_limit(kept.size - 1))
    if costs.of_uploads(instead) - costs.of_uploads(uploads) <= costs.of_step(copy_step(move)) {
      _ = kept.remove(at)
      uploads = instead
    }
  }

  kept
}
