// Grows a match into the band of strips that's best scrolled with it.

import ./geometry { Extent, Layout, max_extent }
import ./matches { Match, Shift, is_within }
import ./signatures { Column, are_columns_of, have_height }

pub data Span { start: Extent, end: Extent } where start < end

// Some rows of some columns, to be filled from `shift` rows below. `gain` is its strips' total.
pub data Band { columns: Span, rows: Span, shift: Shift, gain: i128 }

pub spec fn fits(band: Band, column_count: Int, height: Int) -> Bool {
  band.columns.end <= column_count and can_shift(band.rows, band.shift, height)
}

spec fn can_shift(rows: Span, shift: Int, height: Int) -> Bool {
  rows.end <= height and 0 <= rows.start + shift and rows.end + shift <= height
}

// The hash that marks a strip of the new frame as belonging to a band.
const reserved: u32 = 1

// What it's worth to scroll one strip. One that's wrong either way counts a little against the
// band, so that chance matches aren't joined across a picture that changed altogether.
inline fn strip_gain(before: u32, moved: u32, after: u32) -> Int {
  if moved == after {
    if before == after { 0 } else { 8 }
  } else {
    if before == after or after == reserved { -8 } else { -1 }
  }
}

// Takes turns choosing the best rows for the columns and the best columns for the rows. No turn can
// lower the gain, and two of each are enough for a pane.
pub fn grown_band(columns: [Column], height: Extent, seed: Match) -> Band? {
  proved require columns.size <= max_extent, have_height(columns, height)
  proved require is_within(seed, columns.size, height)
  claim if result is some(band) { fits(band, columns.size, height) }

  shift = seed.shift
  reachable = Span { start: max(-shift, 0), end: min(height - shift, height) }
  var band = Band {
    columns: Span { start: seed.column, end: seed.column + 1 },
    rows: reachable,
    shift,
    gain: 0,
  }

  for _ in 0..2 {
    invariant fits(band, columns.size, height), band.shift == shift

    (rows, _) =
      try best_span(row_gains(columns[band.columns.start..band.columns.end], reachable, shift))
    band.rows = Span { start: reachable.start + rows.start, end: reachable.start + rows.end }
    (band.columns, band.gain) =
      try best_span(columns.map(column => column_gain(column, band.rows, shift)))
  }

  band
}

simd fn row_gains(columns: [Column], rows: Span, shift: Shift) -> List<Int> {
  proved require every column in columns {
    column.after.size == column.before.size and can_shift(rows, shift, column.before.size)
  }

  claim result.size == rows.end - rows.start

  var gains = List.filled(rows.end - rows.start, 0)
  for at, column in columns {
    invariant every gain in gains { gain.abs() <= 8 * at }

    before = column.before[rows.start..rows.end]
    moved = column.before[rows.start + shift..rows.end + shift]
    after = column.after[rows.start..rows.end]
    for y in 0..gains.size { gains[y] += strip_gain(before[y], moved[y], after[y]) }
  }

  gains
}

simd fn column_gain(column: Column, rows: Span, shift: Shift) -> Int {
  before = column.before[rows.start..rows.end]
  moved = column.before[rows.start + shift..rows.end + shift]
  after = column.after[rows.start..rows.end]
  var gain = 0
  for y in 0..after.size { gain += strip_gain(before[y], moved[y], after[y]) }
  gain
}

// Returns the span with the largest total, without any ends that add nothing, and that total.
// Returns none if no gain is positive.
pub fn best_span(gains: [Int]) -> (Span, i128)? {
  require gains.size <= max_extent
  claim if result is some((span, _)) { span.start < span.end <= gains.size }

  var best: Span? = none, best_total: i128 = 0, start = 0, total: i128 = 0
  for at, gain in gains {
    if total <= 0 { (start, total) = (at, 0) }
    total += gain
    if total > best_total { (best, best_total) = (Span { start, end: at + 1 }, total) }
  }

  (try best, best_total)
}

// How many of the band's strips would still need uploading after it's scrolled.
pub fn Band.wrong_strips(self, columns: [Column], height: Extent) -> Int {
  proved require have_height(columns, height), fits(self, columns.size, height)
  claim result >= 0

  var count = 0
  for column in columns[@columns.start..@columns.end] {
    moved = column.before[@rows.start + @shift..@rows.end + @shift]
    for y, strip in column.after[@rows.start..@rows.end] { count += Int(strip != moved[y]) }
  }

  count
}

// Keeps later bands out of this one.
pub fn Band.reserve(self, edit columns: [Column], layout: Layout) {
  proved require are_columns_of(columns, layout), fits(self, columns.size, layout.height)
  claim are_columns_of(columns, layout), columns.size == old columns.size

  for at in @columns.start..@columns.end {
    columns[at].after[@rows.start..@rows.end].fill(reserved)
  }
}

pub fn unreserved(matches: [Match], columns: [Column], height: Extent) -> List<Match> {
  proved require have_height(columns, height)
  proved require every found in matches { is_within(found, columns.size, height) }
  claim every found in result { is_within(found, columns.size, height) }

  matches.filter(found => columns[found.column].after[found.top] != reserved)
}
