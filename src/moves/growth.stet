// Grows a vote into the move of a whole pane: first by whole tiles, from a sample of their rows,
// and then to the pixel.

import parallel
import ../boxing { can_be_boxed }
import ../compare { first_difference }
import ../copies { rows_of }
import ../damage { TileRow, max_tiles, tile_size }
import ../gains { best_span }
import ../geometry { Extent, Frames, Rect, Span, max_extent }
import ../meaning { are_within }
import ../steps { Move }
import ./keys { patch_width }
import ./lines { column_gains, row_gains }
import ./votes { Vote }

// The largest move by the vote's shift that writes only inside `area`.
pub fn widest_move(frames: Frames, vote: Vote, area: Rect) -> Move? {
  proved require vote.is_inside(frames.layout)
  claim never panics
  claim if result is some(move) { move.is_inside(frames.layout) }

  (across, down) = (Int(vote.across), Int(vote.down))
  to = try area.clipped(Rect {
    left: max(-across, 0),
    top: max(-down, 0),
    right: frames.layout.width - max(across, 0),
    bottom: frames.layout.height - max(down, 0),
  })

  Move { to, from_left: to.left + across, from_top: to.top + down }
}

// What a move is judged on. `taken` is what earlier moves were given.
pub data Ground { frames: Frames, tile_rows: [TileRow], taken: [Rect] }

pub spec fn Ground.is_valid(self) -> Bool {
  can_be_boxed(@tile_rows) and @tile_rows.size == @frames.layout.height.ceil_div(tile_size)
}

// The tiles around a vote that are best moved with it, within `widest`. Takes turns choosing the
// rows and the columns, as for a scroll's band. Returns their move and its gain.
pub fn rough_move(ground: Ground, vote: Vote, widest: Move) -> (Move, Int)? {
  proved require ground.is_valid(), widest.is_inside(ground.frames.layout)
  claim never panics
  claim if result is some((move, _)) { widest.has_part(move) }

  all = widest.to
  middle = Int(vote.left) + patch_width / 2
  var part =
    try all.clipped(Rect { ..all, left: middle - tile_size / 2, right: middle + tile_size / 2 })
  var gain = 0
  for turn in 0..3 {
    (part, gain) = try if turn % 2 == 0 {
      best_rows(ground, widest.onto(Rect { ..part, top: all.top, bottom: all.bottom }))
    } else {
      best_columns(ground, widest.onto(Rect { ..part, left: all.left, right: all.right }))
    }
  }

  (widest.onto(part), gain)
}

fn tiles_over(start: Extent, end: Extent) -> Span {
  Span { start: start / tile_size, end: end.ceil_div(tile_size) }
}

fn best_rows(ground: Ground, move: Move) -> (Rect, Int)? {
  proved require ground.is_valid(), move.is_inside(ground.frames.layout)
  claim never panics
  claim if result is some((part, _)) { move.to.contains(part) }

  to = move.to
  rows = tiles_over(to.top, to.bottom)
  gains = parallel.filled_by(rows.size(), at => total_of(tile_gains(ground, move, rows.start + at)))
  (best, gain) = try best_run(gains, tiles_over(to.left, to.right).size())
  top = max((rows.start + best.start) * tile_size, to.top)
  (Rect { ..to, top, bottom: min((rows.start + best.end) * tile_size, to.bottom) }, gain)
}

fn best_columns(ground: Ground, move: Move) -> (Rect, Int)? {
  proved require ground.is_valid(), move.is_inside(ground.frames.layout)
  claim never panics
  claim if result is some((part, _)) { move.to.contains(part) }

  to = move.to
  (rows, columns) = (tiles_over(to.top, to.bottom), tiles_over(to.left, to.right))
  var gains = List.filled(columns.size(), 0)
  by_row = parallel.filled_by(rows.size(), at => tile_gains(ground, move, rows.start + at))
  for done, row in by_row {
    invariant gains.size == columns.size(), are_within(gains, done * wrong_loss)

    for at, gain in row { gains[at] += gain }
  }

  (best, gain) = try best_run(gains, rows.size())
  left = max((columns.start + best.start) * tile_size, to.left)
  (Rect { ..to, left, right: min((columns.start + best.end) * tile_size, to.right) }, gain)
}

// The best of some lines of `length` tiles. One that's largely wrong parts two panes, even if they
// went the same way, since it would spoil every line of pixels that crossed it.
fn best_run(gains: [Int], length: Size) -> (Span, Int)? {
  proved require gains.size <= max_tiles, are_within(gains, max_tiles * wrong_loss)
  claim never panics
  claim if result is some((span, _)) { span.end <= gains.size }

  best_span(gains.map(gain => if gain < -max(length, 2 * wrong_loss) { -barrier } else { gain }))
}

// More than the tiles of any screen could make up for.
const barrier = 1 << 32

fn total_of(gains: [Int]) -> Int {
  proved require gains.size <= max_tiles, are_within(gains, wrong_loss)
  claim result.abs() <= max_tiles * wrong_loss

  var total = 0
  for at, gain in gains {
    invariant total.abs() <= at * wrong_loss

    total += gain
  }

  total
}

// A tile that a move leaves wrong outweighs this many that it puts right. A grid's lines match at
// many shifts, and it's the few numbers between them that tell those apart.
const wrong_loss = 4

// What it's worth to move each tile that the move reaches, in one row of tiles.
simd fn tile_gains(ground: Ground, move: Move, down: Size) -> List<Int> {
  proved require ground.is_valid(), move.is_inside(ground.frames.layout)
  proved require move.to.top / tile_size <= down < move.to.bottom.ceil_div(tile_size)
  claim never panics
  claim result.size == tiles_over(move.to.left, move.to.right).size(),
    are_within(result, wrong_loss)

  to = move.to
  (top, bottom) = (max(down * tile_size, to.top), min((down + 1) * tile_size, to.bottom))
  columns = tiles_over(to.left, to.right)
  var gains = List.filled(columns.size(), 0)
  for at, edit gain in gains {
    across = columns.start + at
    (left, right) = (max(across * tile_size, to.left), min((across + 1) * tile_size, to.right))
    tile = Rect { left, top, right, bottom }
    is_taken = ground.taken.any(area => 2 * area.overlap(tile) > tile.pixel_count())
    wrong = ground.tile_rows[down].box(across, down)?.clipped(tile)
    gain = if is_taken { -wrong_loss } else { tile_gain(ground.frames, move.onto(tile), wrong) }
  }

  gains
}

// Judges a move within one tile by two of its rows. `wrong` is the box that the scrolls leave wrong
// there, whose first row is sure to show something.
inline fn tile_gain(frames: Frames, move: Move, wrong: Rect?) -> Int {
  proved require move.is_inside(frames.layout), if wrong is some(box) { move.to.contains(box) }
  claim -wrong_loss <= result <= 1

  sample = wrong else move.to
  var is_needed = wrong is not none
  for y in [sample.top, sample.top + sample.height() / 2] {
    (before, moved, after) = rows_of(frames, move, y - move.to.top)
    if first_difference(moved, after, 0) < after.size { return -wrong_loss }
    is_needed = is_needed or first_difference(before, after, 0) < after.size
  }

  Int(is_needed)
}

type Side = top | bottom | left | right

// Moves each side of a rough move to where the pixels stop matching, within `widest`.
pub fn fitted_move(frames: Frames, rough: Move, widest: Move) -> Move {
  proved require widest.is_inside(frames.layout), widest.has_part(rough)
  claim never panics
  claim widest.has_part(result)

  // Each side is first fitted alone. One may go too far, over blank space that has come into view,
  // and what's wrong there mustn't hold the others back.
  sides = parallel.map(Side.all, side => fitted_side(frames, widest, rough.to, side, tile_size))
  (top, bottom, left, right) = (sides[0].top, sides[1].bottom, sides[2].left, sides[3].right)
  var to = if left < right and top < bottom { Rect { left, top, right, bottom } } else { rough.to }

  // What's in a corner only shows once another side has reached it.
  for side in Side.all { to = fitted_side(frames, widest, to, side, 0) }

  widest.onto(to)
}

// A caret, and its old image, leave no more lines than this wrong. More mean that the pane has
// ended.
const max_wrong_lines = 8

// Starts `inset` lines inside the side and goes outward, a tile's lines at a time. That takes it
// across blank space to any text beyond.
fn fitted_side(frames: Frames, widest: Move, to: Rect, side: Side, inset: Extent) -> Rect {
  proved require widest.is_inside(frames.layout), widest.to.contains(to)
  claim never panics
  claim widest.to.contains(result)

  // Places along the way are counted in lines from the opposite side.
  (size, limit) = (side.line_count(to, to), side.line_count(to, widest.to))
  var done = max(size - inset, 1), best = done, best_total = 0, total = 0, wrong_lines = 0
  while done < limit and wrong_lines <= max_wrong_lines {
    invariant 0 < best <= done <= limit, -2 * done <= total <= done

    end = min(done + tile_size, limit)
    lines_ahead = widest.onto(side.lines(to, done, end))
    var gains = if side is :top | :bottom {
      row_gains(frames, lines_ahead)
    } else {
      column_gains(frames, lines_ahead)
    }

    if side is :top | :left { gains.reverse() }
    for at, gain in gains {
      invariant 0 < best <= done + at, -2 * (done + at) <= total <= done + at

      wrong_lines += Int(gain < 0)
      if wrong_lines > max_wrong_lines { break }

      total += gain
      if total > best_total { (best, best_total) = (done + at + 1, total) }
    }

    done = end
  }

  side.lines(to, 0, best)
}

// How many lines there are from the opposite side of `area` to this side of `outer`.
fn Side.line_count(self, area: Rect, outer: Rect) -> Int {
  match self {
    :top => area.bottom - outer.top
    :bottom => outer.bottom - area.top
    :left => area.right - outer.left
    :right => outer.right - area.left
  }
}

const largest = Rect { left: 0, top: 0, right: max_extent, bottom: max_extent }

// Some of those lines.
fn Side.lines(self, area: Rect, start: Extent, end: Extent) -> Rect {
  proved require start < end <= @line_count(area, largest)
  claim never panics

  match self {
    :top => Rect { ..area, top: area.bottom - end, bottom: area.bottom - start }
    :bottom => Rect { ..area, top: area.top + start, bottom: area.top + end }
    :left => Rect { ..area, left: area.right - end, right: area.right - start }
    :right => Rect { ..area, left: area.left + start, right: area.left + end }
  }
}
