// Moves a scroll's sides from the edges of tiles to the edges of its pane.

import parallel
import ./damage { tile_size }
import ./geometry { Frames, Rect, Span, max_extent, part_count }
import ./meaning { are_within }
import ./steps { Move }

const side_size = 2 * tile_size

// Rows are counted in batches, which are short enough that a count fits an i8.
const batch_size = 64

// A pixel has fewer than 2^31 bytes, so its column gains or loses less than this in a batch.
const max_batch_gain = batch_size << 31

// The most batches that one core is given.
const max_part_size = max_extent.ceil_div(batch_size * part_count)

// Each side may move by up to a tile, in or out.
pub fn fitted_to_pane(frames: Frames, scroll: Move) -> Move {
  require scroll.is_inside(frames.layout), scroll.is_vertical()
  claim never panics
  claim result.is_inside(frames.layout), result.is_vertical()

  to = scroll.to
  (left_inner, right_inner) =
    (min(to.left + tile_size, to.right), max(to.right - tile_size, to.left))
  left_side = Span { start: max(to.left - tile_size, 0), end: left_inner }
  right_side = Span { start: right_inner, end: min(to.right + tile_size, frames.layout.width) }

  batches = Span { start: 0, end: to.height().ceil_div(batch_size) }
  parts = parallel.map(batches.parts(), part => {
    (pixel_gains(frames, scroll, left_side, part), pixel_gains(frames, scroll, right_side, part))
  })

  var left_gains = [0; side_size], right_gains = [0; side_size]
  for done, (left_part, right_part) in parts {
    invariant are_within(left_gains, done * max_part_size * max_batch_gain)
    invariant are_within(right_gains, done * max_part_size * max_batch_gain)

    for x in 0..side_size { left_gains[x] += left_part[x] }
    for x in 0..side_size { right_gains[x] += right_part[x] }
  }

  left = left_inner - best_reach(left_gains[..left_side.size()].reversed())
  right = right_inner + best_reach(right_gains[..right_side.size()])
  if left < right { scroll.onto(Rect { ..to, left, right }) } else { scroll }
}

// For each column of pixels in `side`, the bytes that scrolling it would put right, less those that
// it would leave wrong. It covers some batches of the scroll's rows.
fn pixel_gains(frames: Frames, scroll: Move, side: Span, batches: Span) -> [Int; side_size] {
  proved require scroll.is_inside(frames.layout), side.end <= frames.layout.width
  proved require side.size() <= side_size, batches.size() <= max_part_size
  claim never panics
  claim are_within(result, max_part_size * max_batch_gain)

  var gains = [0; side_size]
  for batch in batches.start..batches.end {
    invariant are_within(gains, (batch - batches.start) * max_batch_gain)

    by_byte = byte_gains(frames, scroll, side, batch * batch_size)
    for x in 0..side.size() {
      gains[x] += total_of(by_byte[frames.layout.column(x)..frames.layout.column(x + 1)])
    }
  }

  gains
}

// The same for each column of bytes, in the batch of rows from `first`.
simd fn byte_gains(frames: Frames, scroll: Move, side: Span, first: Size) -> List<i8> {
  proved require scroll.is_inside(frames.layout), side.end <= frames.layout.width
  claim never panics
  claim result.size == frames.layout.column(side.size())
  claim every gain in result { -batch_size <= gain <= batch_size }

  layout = frames.layout
  var by_byte = List.filled(layout.column(side.size()), i8(0))
  for row in first..min(first + batch_size, scroll.to.height()) {
    invariant every gain in by_byte { first - row <= gain <= row - first }

    (y, from_y) = (scroll.to.top + row, scroll.from_top + row)

    // Each row is in another page, where the processor wouldn't think to look ahead.
    ahead = 4 * layout.stride + layout.column(side.start)
    for at in ahead..ahead + by_byte.size + 63 by 64 {
      frames.before.prefetch(y * layout.stride + at)
      frames.before.prefetch(from_y * layout.stride + at)
      frames.after.prefetch(y * layout.stride + at)
    }

    before = layout.pixels(frames.before, side.start, side.end, y)[..by_byte.size]
    moved = layout.pixels(frames.before, side.start, side.end, from_y)[..by_byte.size]
    after = layout.pixels(frames.after, side.start, side.end, y)[..by_byte.size]
    for at in 0..by_byte.size {
      by_byte[at] += if moved[at] != after[at] { -1 } else { i8(before[at] != after[at]) }
    }
  }

  by_byte
}

inline fn total_of(pixel: [i8]) -> Int {
  proved require pixel.size <= max_extent, every gain in pixel { -batch_size <= gain <= batch_size }
  claim result.abs() <= max_batch_gain

  var total = 0
  for at, gain in pixel {
    invariant total.abs() <= at * batch_size

    total += gain
  }

  total
}

// The fewest gains from the start that give the largest total.
fn best_reach(gains: [Int]) -> Size {
  claim result <= gains.size

  var best: Size = 0, best_total: i128 = 0, total: i128 = 0
  for at, gain in gains {
    total += gain
    if total > best_total { (best, best_total) = (at + 1, total) }
  }

  best
}
