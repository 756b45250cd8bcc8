// The plain version of bands.stet, in src/scrolls.

import ../../src/geometry { Extent, Rect }
import ./damage { tile_size }
import ./matches { Column, Match, Shift }

pub data Span { start: Extent, end: Extent } where start < end

// Some strips, to be filled from `shift` rows below. `gain` is their total, and `limits` is what
// they were chosen from. Each strip counts as one pixel of these rectangles.
pub data Band { strips: Rect, limits: Rect, shift: Shift, gain: i128 = 0 }

// The hash that marks a strip of the new frame as belonging to a band.
const reserved: u32 = 1

// What it's worth to scroll one strip. A band has to put right more than it leaves wrong, or the
// blank lines that fit by chance would draw it across a pane that scrolled by another distance.
fn strip_gain(before: u32, moved: u32, after: u32) -> Int {
  if moved != after { -1 } else { Int(before != after) }
}

// The gain of each of the band's rows in one column. A strip between two wrong ones in its tile
// counts as wrong.
pub fn Band.gains_in(self, column: Column) -> List<Int> {
  var gains = List<Int>(), last_wrong: Int? = none
  for y in @strips.top..@strips.bottom {
    gain = strip_gain(column.before[y], column.before[y + @shift], column.after[y])
    gains.push(gain)
    if y % tile_size == 0 { last_wrong = none }
    if gain < 0 {
      gains[(last_wrong else y) - @strips.top..].fill(-1)
      last_wrong = y
    }
  }

  gains
}

// Takes turns choosing the best rows for the columns and the best columns for the rows.
pub fn grown_band(columns: [Column], seed: Rect, limits: Rect, shift: Shift) -> Band? {
  var best = Band { strips: seed, limits, shift }
  for _ in 0..4 {
    tall = Band { ..best, strips: Rect { ..best.strips, top: limits.top, bottom: limits.bottom } }
    gains = columns[tall.strips.left..tall.strips.right].map(column => tall.gains_in(column))
    (rows, _) = best_span(List.filled_by(limits.height(), y => gains.sum(it => it[y]))) else break

    (top, bottom) = (limits.top + rows.start, limits.top + rows.end)
    wide = Band { ..best, strips: Rect { ..limits, top, bottom } }
    totals = columns[limits.left..limits.right].map(column => wide.gains_in(column).sum())
    (span, gain) = best_span(totals) else break

    (left, right) = (limits.left + span.start, limits.left + span.end)
    if gain > best.gain {
      best = Band { ..best, strips: Rect { left, top, right, bottom }, gain }
    }
  }

  if best.gain > 0 { best } else { none }
}

// Returns the span with the largest total, without any ends that add nothing, and that total.
// Returns none if no gain is positive.
pub fn best_span(gains: [Int]) -> (Span, i128)? {
  var best: Span? = none, best_total: i128 = 0, start = 0, total: i128 = 0
  for at, gain in gains {
    if total <= 0 { (start, total) = (at, 0) }
    total += gain
    if total > best_total { (best, best_total) = (Span { start, end: at + 1 }, total) }
  }

  (try best, best_total)
}

// Keeps later bands out of this one.
pub fn Band.reserve(self, edit columns: [Column]) {
  for at in @strips.left..@strips.right {
    columns[at].after[@strips.top..@strips.bottom].fill(reserved)
  }
}

// Whether a match's middle is in the band, or it has the band's shift and its first half is in or
// beside it.
pub fn Band.rules_out(self, found: Match) -> Bool {
  (x, y) = (found.column, found.top + found.fixed.ceil_div(2))
  around = Rect { left: max(x - 1, 0), top: found.top, right: x + 2, bottom: y + 1 }
  @strips.has(x, y) or (found.shift == @shift and @strips.overlap(around) > 0)
}
