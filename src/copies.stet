// What the search for scrolls and the search for moves have in common.

import ./blocks { widened }
import ./geometry { Frames, Layout, Rect }
import ./settings { BlockSize, max_copies }
import ./steps { Move }

// Repeated content, such as a table's stripes, matches at several shifts. So the most popular few
// are all tried, and the one that explains the most wins.
pub const shifts_to_try = 6

// One copy can overwrite what a later one reads. Returns the place in the list where a new one
// would spoil the fewest pixels in that way, and how many.
pub fn best_place(copies: [Move], added: Move) -> (Size, i128) {
  proved require copies.size <= 2 * max_copies
  proved require every move in copies + [added] { move.has_source() }
  claim never panics
  claim result.0 <= copies.size, -(1 << 70) <= result.1 <= 1 << 70

  var spoiled = added.to.total_overlap(copies.map(later => later.source()))
  var best = (Size(0), spoiled)
  for at, passed in copies {
    spoiled += passed.to.overlap(added.source()) - added.to.overlap(passed.source())
    if spoiled < best.1 { best = (at + 1, spoiled) }
  }

  best
}

// Where a copy may spare the uploads: in all of the blocks that it reaches. But one that clashes
// with the other copies in some pixels costs whole blocks too, so it's credited with only its own.
pub fn credited_area(move: Move, clashing: i128, block_size: BlockSize, layout: Layout) -> Rect {
  proved require layout.contains(move.to)

  if clashing > 0 { move.to } else { widened(move.to, block_size, layout) }
}

// One of a move's rows as it was, as the move would leave it, and as it should be.
pub inline fn rows_of(frames: Frames, move: Move, row: Size) -> ([u8], [u8], [u8]) {
  proved require move.is_inside(frames.layout), row < move.to.height()

  (layout, to, source) = (frames.layout, move.to, move.source())
  size = layout.column(to.width())
  (
    layout.pixels(frames.before, to.left, to.right, to.top + row)[..size],
    layout.pixels(frames.before, source.left, source.right, source.top + row)[..size],
    layout.pixels(frames.after, to.left, to.right, to.top + row)[..size],
  )
}
