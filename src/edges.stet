// Moves a scroll's sides from the edges of tiles to the edges of its pane.

import ./damage { tile_size }
import ./geometry { Extent, Frames, Rect }
import ./steps { Scroll }

// Each side may move by up to a tile, in or out.
pub fn fitted_to_pane(frames: Frames, scroll: Scroll) -> Scroll {
  require scroll.is_inside(frames.layout)
  claim result.is_inside(frames.layout)

  to = scroll.to
  left_inner = min(to.left + tile_size, to.right)
  left_gains = pixel_gains(frames, scroll, max(to.left - tile_size, 0), left_inner)
  left = left_inner - best_reach(left_gains.reversed())

  right_inner = max(to.right - tile_size, to.left)
  right_outer = min(to.right + tile_size, frames.layout.width)
  right = right_inner + best_reach(pixel_gains(frames, scroll, right_inner, right_outer))

  if left < right { Scroll { ..scroll, to: Rect { ..to, left, right } } } else { scroll }
}

// For each column of pixels from `left` up to `right`: the bytes that scrolling it would put right,
// less those that it would spoil.
simd fn pixel_gains(frames: Frames, scroll: Scroll, left: Extent, right: Extent) -> List<Int> {
  require scroll.is_inside(frames.layout), left <= right <= frames.layout.width
  claim result.size == right - left

  layout = frames.layout
  var gains = List.filled((right - left) * layout.bytes_per_pixel, 0)
  for row in 0..scroll.to.height() {
    invariant every gain in gains { -row <= gain <= row }

    // Each row is in another page, where the processor wouldn't think to look ahead.
    ahead = (scroll.to.top + row + 8) * layout.stride + left * layout.bytes_per_pixel
    for at in ahead..ahead + gains.size by 64 {
      frames.before.prefetch(at)
      frames.after.prefetch(at)
    }

    before = layout.pixels(frames.before, left, right, scroll.to.top + row)
    moved = layout.pixels(frames.before, left, right, scroll.from_top + row)
    after = layout.pixels(frames.after, left, right, scroll.to.top + row)
    for at in 0..gains.size {
      gains[at] += Int(moved[at] == after[at]) - Int(before[at] == after[at])
    }
  }

  List.filled_by(right - left, x => gains[layout.column(x)..layout.column(x + 1)].sum())
}

// The fewest gains from the start that give the largest total.
fn best_reach(gains: [Int]) -> Size {
  claim result <= gains.size

  var best: Size = 0, best_total: i128 = 0, total: i128 = 0
  for at, gain in gains {
    total += gain
    if total > best_total { (best, best_total) = (at + 1, total) }
  }

  best
}
