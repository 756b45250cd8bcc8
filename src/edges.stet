// Moves a scroll's sides from the edges of tiles to the edges of its pane.

import parallel
import ./damage { tile_size }
import ./geometry { Frames, Rect, Span, part_count }
import ./steps { Scroll }

const side_size = 2 * tile_size

// Rows are counted in batches, which are short enough that a count fits an i8.
const batch_size = 64

// Each side may move by up to a tile, in or out.
pub fn fitted_to_pane(frames: Frames, scroll: Scroll) -> Scroll {
  require scroll.is_inside(frames.layout)
  claim result.is_inside(frames.layout)

  to = scroll.to
  (left_inner, right_inner) =
    (min(to.left + tile_size, to.right), max(to.right - tile_size, to.left))
  left_side = Span { start: max(to.left - tile_size, 0), end: left_inner }
  right_side = Span { start: right_inner, end: min(to.right + tile_size, frames.layout.width) }

  (left_gains, right_gains) = parallel.fold(
    to.height().ceil_div(batch_size),
    part_count,
    ([0; side_size], [0; side_size]),
    (edit gains, batch) => {
      add_pixel_gains(edit gains.0, frames, scroll, left_side, batch * batch_size)
      add_pixel_gains(edit gains.1, frames, scroll, right_side, batch * batch_size)
    },
    (edit gains, take part) => {
      for x in 0..side_size {
        gains.0[x] += part.0[x]
        gains.1[x] += part.1[x]
      }
    },
  )

  left = left_inner - best_reach(left_gains[..left_side.size()].reversed())
  right = right_inner + best_reach(right_gains[..right_side.size()])
  if left < right { Scroll { ..scroll, to: Rect { ..to, left, right } } } else { scroll }
}

// For each column of pixels in `side`, adds the bytes that scrolling it would put right, less those
// that it would spoil. It covers a batch of the scroll's rows, from `first`.
simd fn add_pixel_gains(
  edit gains: [Int],
  frames: Frames,
  scroll: Scroll,
  side: Span,
  first: Size,
) {
  layout = frames.layout
  var by_byte = List.filled(layout.column(side.size()), i8(0))
  for row in first..min(first + batch_size, scroll.to.height()) {
    (y, from_y) = (scroll.to.top + row, scroll.from_top + row)

    // Each row is in another page, where the processor wouldn't think to look ahead.
    ahead = 4 * layout.stride + layout.column(side.start)
    for at in ahead..ahead + by_byte.size + 63 by 64 {
      frames.before.prefetch(y * layout.stride + at)
      frames.before.prefetch(from_y * layout.stride + at)
      frames.after.prefetch(y * layout.stride + at)
    }

    before = layout.pixels(frames.before, side.start, side.end, y)[..by_byte.size]
    moved = layout.pixels(frames.before, side.start, side.end, from_y)[..by_byte.size]
    after = layout.pixels(frames.after, side.start, side.end, y)[..by_byte.size]
    for at in 0..by_byte.size {
      by_byte[at] += i8(moved[at] == after[at]) - i8(before[at] == after[at])
    }
  }

  for x in 0..side.size() {
    for gain in by_byte[layout.column(x)..layout.column(x + 1)] { gains[x] += gain }
  }
}

// The fewest gains from the start that give the largest total.
fn best_reach(gains: [Int]) -> Size {
  claim result <= gains.size

  var best: Size = 0, best_total: i128 = 0, total: i128 = 0
  for at, gain in gains {
    total += gain
    if total > best_total { (best, best_total) = (at + 1, total) }
  }

  best
}
