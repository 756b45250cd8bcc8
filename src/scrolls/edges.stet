// Moves a scroll's edges from where whole strips put them to the edges of its pane.

import parallel
import ../copies { rows_of }
import ../damage { tile_size }
import ../geometry { Extent, Frames, Rect, Span, max_extent, part_count }
import ../meaning { are_within }
import ../steps { Move }

const side_size = 2 * tile_size

// Rows are counted in batches, which are short enough that a count fits an i8.
const batch_size = 64

// A pixel has fewer than 2^31 bytes, so its column gains or loses less than this in a batch.
const max_batch_gain = batch_size << 31

// The most batches that one core is given.
const max_part_size = max_extent.ceil_div(batch_size * part_count)

// Each side may move by up to a tile, in or out.
pub fn fitted_to_pane(frames: Frames, scroll: Move) -> Move {
  require scroll.is_inside(frames.layout), scroll.is_vertical()
  claim never panics
  claim result.is_inside(frames.layout), result.shift() == scroll.shift()

  to = scroll.to
  (left_inner, right_inner) =
    (min(to.left + tile_size, to.right), max(to.right - tile_size, to.left))
  left_side = Span { start: max(to.left - tile_size, 0), end: left_inner }
  right_side = Span { start: right_inner, end: min(to.right + tile_size, frames.layout.width) }

  left = left_inner - best_reach(side_gains(frames, scroll, left_side).reversed()).0
  right = right_inner + best_reach(side_gains(frames, scroll, right_side)).0
  if left < right { scroll.onto(Rect { ..to, left, right }) } else { scroll }
}

// Two panes that scroll together may both reach into the tiles between them, and each scroll would
// then spoil the other. Returns the two with only the columns that each does better on.
pub fn pulled_apart(frames: Frames, one: Move, other: Move) -> (Move, Move) {
  proved require one.is_inside(frames.layout), other.is_inside(frames.layout)
  claim never panics
  claim one.has_part(result.0), other.has_part(result.1)

  if one.shift() != other.shift() or one.to.overlap(other.to) == 0 { return (one, other) }
  if one.to.left < other.to.left { return shared_out(frames, one, other) }

  (left, right) = shared_out(frames, other, one)
  (right, left)
}

fn shared_out(frames: Frames, left: Move, right: Move) -> (Move, Move) {
  proved require left.is_inside(frames.layout), right.is_inside(frames.layout)
  proved require right.to.left < left.to.right
  claim never panics
  claim left.has_part(result.0), right.has_part(result.1)

  start = max(left.to.right - side_size, left.to.left + 1)
  end = min(right.to.left + side_size, right.to.right - 1)
  if right.to.left < start or end < left.to.right { return (left, right) }

  // Both lists go outward. Each scroll may reach as far as a border, which is tried everywhere.
  left_gains = side_gains(frames, left, Span { start, end: left.to.right })
  right_gains = side_gains(frames, right, Span { start: right.to.left, end }).reversed()
  var best = (start, end), most: i128 = 0
  for border in right.to.left..left.to.right + 1 {
    (left_reach, left_total) = best_reach(left_gains[..border - start])
    (right_reach, right_total) = best_reach(right_gains[..end - border])
    if left_total + right_total > most {
      (best, most) = ((start + left_reach, end - right_reach), left_total + right_total)
    }
  }

  (left.onto(Rect { ..left.to, right: best.0 }), right.onto(Rect { ..right.to, left: best.1 }))
}

// Adds the rows above and below a fitted scroll that it puts wholly right, unless they're `taken`.
// Whole strips can miss those in a narrow pane, since its outer ones hold something else too.
pub fn lengthened(frames: Frames, scroll: Move, taken: [Rect]) -> Move {
  proved require scroll.is_inside(frames.layout)
  claim never panics
  claim result.is_inside(frames.layout), result.has_part(scroll)

  (to, source) = (scroll.to, scroll.source())
  highest = to.top - min(to.top, source.top)
  lowest = to.bottom - 1 + frames.layout.height - max(to.bottom, source.bottom)
  top = last_fixed_row(frames, scroll, taken, to.top, highest)
  bottom = last_fixed_row(frames, scroll, taken, to.bottom - 1, lowest) + 1
  scroll.onto(Rect { ..to, top, bottom })
}

// A scroll is lengthened over no more blank rows than this at a time.
const max_blank_rows = 64

// Goes up or down from the scroll's row at `start`, no further than `end`.
fn last_fixed_row(
  frames: Frames,
  scroll: Move,
  taken: [Rect],
  start: Extent,
  end: Extent,
) -> Extent {
  proved require scroll.is_inside(frames.layout), scroll.to.top <= start < scroll.to.bottom
  proved require end < frames.layout.height, 0 <= end + scroll.shift().1 < frames.layout.height
  claim never panics
  claim min(start, end) <= result <= max(start, end)

  var y = start, last = start
  while y != end and (y - last).abs() <= max_blank_rows {
    invariant min(start, end) <= y <= max(start, end), min(start, end) <= last <= max(start, end)

    y += if y < end { 1 } else { -1 }
    row = Rect { ..scroll.to, top: y, bottom: y + 1 }
    (before, moved, after) = rows_of(frames, scroll.onto(row), 0)
    if moved != after or row.total_overlap(taken) > 0 { break }
    if before != after { last = y }
  }

  last
}

// For each column of pixels in `side`, the bytes that scrolling it would put right, less those that
// it would leave wrong.
fn side_gains(frames: Frames, scroll: Move, side: Span) -> List<Int> {
  proved require scroll.is_inside(frames.layout), side.end <= frames.layout.width
  proved require side.size() <= side_size
  claim never panics
  claim result.size == side.size()

  batches = Span { start: 0, end: scroll.to.height().ceil_div(batch_size) }
  parts = parallel.map(batches.parts(), part => pixel_gains(frames, scroll, side, part))
  var gains = [0; side_size]
  for done, part in parts {
    invariant are_within(gains, done * max_part_size * max_batch_gain)

    for x in 0..side_size { gains[x] += part[x] }
  }

  copy gains[..side.size()]
}

// The same, over some batches of the scroll's rows.
fn pixel_gains(frames: Frames, scroll: Move, side: Span, batches: Span) -> [Int; side_size] {
  proved require scroll.is_inside(frames.layout), side.end <= frames.layout.width
  proved require side.size() <= side_size, batches.size() <= max_part_size
  claim never panics
  claim are_within(result, max_part_size * max_batch_gain)

  var gains = [0; side_size]
  for batch in batches.start..batches.end {
    invariant are_within(gains, (batch - batches.start) * max_batch_gain)

    by_byte = byte_gains(frames, scroll, side, batch * batch_size)
    for x in 0..side.size() {
      gains[x] += total_of(by_byte[frames.layout.column(x)..frames.layout.column(x + 1)])
    }
  }

  gains
}

// The same for each column of bytes, in the batch of rows from `first`.
simd fn byte_gains(frames: Frames, scroll: Move, side: Span, first: Size) -> List<i8> {
  proved require scroll.is_inside(frames.layout), side.end <= frames.layout.width
  claim never panics
  claim result.size == frames.layout.column(side.size())
  claim every gain in result { -batch_size <= gain <= batch_size }

  layout = frames.layout
  var by_byte = List.filled(layout.column(side.size()), i8(0))
  for row in first..min(first + batch_size, scroll.to.height()) {
    invariant every gain in by_byte { first - row <= gain <= row - first }

    (y, from_y) = (scroll.to.top + row, scroll.from_top + row)

    // Each row is in another page, where the processor wouldn't think to look ahead.
    ahead = 4 * layout.stride + layout.column(side.start)
    for at in ahead..ahead + by_byte.size + 63 by 64 {
      frames.before.prefetch(y * layout.stride + at)
      frames.before.prefetch(from_y * layout.stride + at)
      frames.after.prefetch(y * layout.stride + at)
    }

    before = layout.pixels(frames.before, side.start, side.end, y)[..by_byte.size]
    moved = layout.pixels(frames.before, side.start, side.end, from_y)[..by_byte.size]
    after = layout.pixels(frames.after, side.start, side.end, y)[..by_byte.size]
    for at in 0..by_byte.size {
      by_byte[at] += if moved[at] != after[at] { -1 } else { i8(before[at] != after[at]) }
    }
  }

  by_byte
}

inline fn total_of(pixel: [i8]) -> Int {
  proved require pixel.size <= max_extent, every gain in pixel { -batch_size <= gain <= batch_size }
  claim result.abs() <= max_batch_gain

  var total = 0
  for at, gain in pixel {
    invariant total.abs() <= at * batch_size

    total += gain
  }

  total
}

// The fewest gains from the start that give the largest total, and that total.
fn best_reach(gains: [Int]) -> (Size, i128) {
  claim result.0 <= gains.size, 0 <= result.1 <= gains.size << 63

  var best: Size = 0, best_total: i128 = 0, total: i128 = 0
  for at, gain in gains {
    total += gain
    if total > best_total { (best, best_total) = (at + 1, total) }
  }

  (best, best_total)
}
