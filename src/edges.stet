// Says what a copy would gain in each line of pixels, so that its sides can go from the edges of
// tiles to the edges of its pane.

import parallel
import ./damage { tile_size }
import ./geometry { Frames, Rect, Span, max_extent, part_count }
import ./meaning { are_within }
import ./steps { Move }

const side_size = 2 * tile_size

// Rows are counted in batches, which are short enough that a count fits an i8.
const batch_size = 64

// A pixel has fewer than 2^31 bytes, so its column gains or loses less than this in a batch.
const max_batch_gain = batch_size << 31

// The most batches that one core is given.
const max_part_size = max_extent.ceil_div(batch_size * part_count)

// Each side may move by up to a tile, in or out.
pub fn fitted_to_pane(frames: Frames, scroll: Move) -> Move {
  require scroll.is_inside(frames.layout), scroll.is_vertical()
  claim never panics
  claim result.is_inside(frames.layout), result.is_vertical()

  to = scroll.to
  (left_inner, right_inner) =
    (min(to.left + tile_size, to.right), max(to.right - tile_size, to.left))
  right_outer = min(to.right + tile_size, frames.layout.width)
  left_side = scroll.onto(Rect { ..to, left: max(to.left - tile_size, 0), right: left_inner })
  right_side = scroll.onto(Rect { ..to, left: right_inner, right: right_outer })

  batches = Span { start: 0, end: to.height().ceil_div(batch_size) }
  parts = parallel.map(batches.parts(), part => {
    (pixel_gains(frames, left_side, part), pixel_gains(frames, right_side, part))
  })

  var left_gains = [0; side_size], right_gains = [0; side_size]
  for done, (left_part, right_part) in parts {
    invariant are_within(left_gains, done * max_part_size * max_batch_gain)
    invariant are_within(right_gains, done * max_part_size * max_batch_gain)

    for x in 0..side_size { left_gains[x] += left_part[x] }
    for x in 0..side_size { right_gains[x] += right_part[x] }
  }

  left = left_inner - best_reach(left_gains[..left_side.to.width()].reversed())
  right = right_inner + best_reach(right_gains[..right_side.to.width()])
  if left < right { scroll.onto(Rect { ..to, left, right }) } else { scroll }
}

// For each column of pixels in a narrow move, the bytes that it would put right, less those that it
// would leave wrong.
pub fn column_gains(frames: Frames, side: Move) -> List<Int> {
  proved require side.is_inside(frames.layout), side.to.width() <= side_size
  claim never panics
  claim result.size == side.to.width()

  batches = Span { start: 0, end: side.to.height().ceil_div(batch_size) }
  parts = parallel.map(batches.parts(), part => pixel_gains(frames, side, part))
  var gains = [0; side_size]
  for done, part in parts {
    invariant are_within(gains, done * max_part_size * max_batch_gain)

    for x in 0..side_size { gains[x] += part[x] }
  }

  copy gains[..side.to.width()]
}

// The same for each row of a move.
pub fn row_gains(frames: Frames, move: Move) -> List<Int> {
  proved require move.is_inside(frames.layout)
  claim never panics
  claim result.size == move.to.height()

  parallel.filled_by(move.to.height(), row => row_gain(frames, move, row))
}

simd fn row_gain(frames: Frames, move: Move, row: Size) -> Int {
  proved require move.is_inside(frames.layout), row < move.to.height()
  claim never panics

  (before, moved, after) = rows_of(frames, move, row)
  var total: i32 = 0
  for at in 0..after.size { total += byte_gain(before[at], moved[at], after[at]) }
  total
}

// The columns' gains in some batches of the move's rows.
fn pixel_gains(frames: Frames, side: Move, batches: Span) -> [Int; side_size] {
  proved require side.is_inside(frames.layout)
  proved require side.to.width() <= side_size, batches.size() <= max_part_size
  claim never panics
  claim are_within(result, max_part_size * max_batch_gain)

  var gains = [0; side_size]
  for batch in batches.start..batches.end {
    invariant are_within(gains, (batch - batches.start) * max_batch_gain)

    by_byte = byte_gains(frames, side, batch * batch_size)
    for x in 0..side.to.width() {
      gains[x] += total_of(by_byte[frames.layout.column(x)..frames.layout.column(x + 1)])
    }
  }

  gains
}

// The same for each column of bytes, in the batch of rows from `first`.
simd fn byte_gains(frames: Frames, side: Move, first: Size) -> List<i8> {
  proved require side.is_inside(frames.layout)
  claim never panics
  claim result.size == frames.layout.column(side.to.width())
  claim every gain in result { -batch_size <= gain <= batch_size }

  layout = frames.layout
  var by_byte = List.filled(layout.column(side.to.width()), i8(0))
  for row in first..min(first + batch_size, side.to.height()) {
    invariant every gain in by_byte { first - row <= gain <= row - first }

    // Each row is in another page, where the processor wouldn't think to look ahead.
    ahead = (side.to.top + row + 4) * layout.stride + layout.column(side.to.left)
    from_ahead = (side.from_top + row + 4) * layout.stride + layout.column(side.from_left)
    for at in 0..by_byte.size + 63 by 64 {
      frames.before.prefetch(ahead + at)
      frames.before.prefetch(from_ahead + at)
      frames.after.prefetch(ahead + at)
    }

    (before, moved, after) = rows_of(frames, side, row)
    for at in 0..by_byte.size { by_byte[at] += byte_gain(before[at], moved[at], after[at]) }
  }

  by_byte
}

// One of a move's rows as it was, as the move would leave it, and as it should be.
inline fn rows_of(frames: Frames, move: Move, row: Size) -> ([u8], [u8], [u8]) {
  proved require move.is_inside(frames.layout), row < move.to.height()

  (layout, to, source) = (frames.layout, move.to, move.source())
  size = layout.column(to.width())
  (
    layout.pixels(frames.before, to.left, to.right, to.top + row)[..size],
    layout.pixels(frames.before, source.left, source.right, source.top + row)[..size],
    layout.pixels(frames.after, to.left, to.right, to.top + row)[..size],
  )
}

inline fn byte_gain(before: u8, moved: u8, after: u8) -> i8 {
  if moved != after { -1 } else { i8(before != after) }
}

inline fn total_of(pixel: [i8]) -> Int {
  proved require pixel.size <= max_extent, every gain in pixel { -batch_size <= gain <= batch_size }
  claim result.abs() <= max_batch_gain

  var total = 0
  for at, gain in pixel {
    invariant total.abs() <= at * batch_size

    total += gain
  }

  total
}

// The fewest gains from the start that give the largest total.
fn best_reach(gains: [Int]) -> Size {
  claim result <= gains.size

  var best: Size = 0, best_total: i128 = 0, total: i128 = 0
  for at, gain in gains {
    total += gain
    if total > best_total { (best, best_total) = (at + 1, total) }
  }

  best
}
