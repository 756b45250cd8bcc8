// Grows a match into the band of strips that's best scrolled with it.

import parallel
import ./damage { TileRow, part_count, tile_size }
import ./geometry { Extent, Span, max_extent }
import ./marking { have_same_marks }
import ./matches { Match }
import ./signatures { after_at, before_at }

type Shift = Int where -max_extent <= it <= max_extent

// Some rows of some columns, to be filled from `shift` rows below.
pub data Band { columns: Span, rows: Span, shift: Shift }

// The hash that marks a strip of the new frame as belonging to a band.
const reserved: u32 = 1

// What it's worth to scroll one strip. One that's wrong either way counts a little against the
// band, so that chance matches aren't joined across a picture that changed altogether.
inline fn strip_gain(before: u32, moved: u32, after: u32) -> i32 {
  if moved == after {
    if before == after { 0 } else { 8 }
  } else {
    if (before == after) | (after == reserved) { -8 } else { -1 }
  }
}

// Takes turns choosing the best rows for the columns and the best of `columns` for the rows. No
// turn can lower the gain, and two of each are enough for a pane. Returns the band and its total
// gain.
pub fn grown_band(
  tile_rows: [TileRow],
  columns: Span,
  height: Extent,
  seed: Match,
) -> (Band, Int)? {
  shift = Int(seed.shift)
  reachable = Span { start: max(-shift, 0), end: min(height - shift, height) }
  seed_column = Span { start: seed.column, end: seed.column + 1 }
  first_rows = try best_rows(tile_rows, Band { columns: seed_column, rows: reachable, shift })
  var gains = column_gains(tile_rows, Band { columns, rows: first_rows, shift })
  (first_columns, _) = try best_span(gains)

  rows = try best_rows(tile_rows, Band {
    columns: first_columns.moved(columns.start),
    rows: reachable,
    shift,
  })

  update_column_gains(edit gains, tile_rows, Band { columns, rows, shift }, first_rows)
  (best_columns, gain) = try best_span(gains)
  (Band { columns: best_columns.moved(columns.start), rows, shift }, gain)
}

// What a band covers of one row of tiles. Its strips come from `upper`, starting `offset` rows into
// each tile, and then from the top of `lower`.
data Slab { own: [u32], upper: [u32], lower: [u32], offset: TileOffset, rows: Span }
type TileOffset = Int where 0 <= it < tile_size

fn Band.tile_rows(self) -> Span {
  Span { start: @rows.start / tile_size, end: @rows.end.ceil_div(tile_size) }
}

// The band's rows in a row of tiles, counted from the top of that.
fn Band.rows_in(self, at: Size) -> Span {
  Span {
    start: max(@rows.start - at * tile_size, 0),
    end: min(@rows.end - at * tile_size, tile_size),
  }
}

inline fn Band.slab(self, tile_rows: [TileRow], at: Size) -> Slab {
  // Where a source lies outside the frame, so do its rows outside the band, and any will do.
  upper = at + @shift.floor_div(tile_size)
  Slab {
    own: tile_rows[at].hashes,
    upper: tile_rows[max(upper, 0)].hashes,
    lower: tile_rows[min(upper + 1, tile_rows.size - 1)].hashes,
    offset: @shift.floor_mod(tile_size),
    rows: @rows_in(at),
  }
}

// Scores each strip of one tile, or gives it 0 if it's outside the band.
inline fn Slab.scores(self, column: Size, score: fn(u32, u32, u32) -> i32) -> [i32; tile_size] {
  before = @own[before_at(column)..][..tile_size]
  after = @own[after_at(column)..][..tile_size]
  upper = @upper[before_at(column) + @offset..][..tile_size]
  lower = @lower[before_at(column) + @offset - tile_size..][..tile_size]
  (split, start, end) = (i32(tile_size - @offset), i32(@rows.start), i32(@rows.end))

  var scores = [i32(0); tile_size]
  for k in 0..tile_size {
    (from_upper, from_lower) = (upper[k], lower[k])
    found = score(before[k], if i32(k) < split { from_upper } else { from_lower }, after[k])
    scores[k] = if (start <= i32(k)) & (i32(k) < end) { found } else { 0 }
  }

  scores
}

// Adds up each row's scores. A row has at most 2^26 strips, so the totals fit.
inline fn Slab.row_totals(
  self,
  columns: Span,
  score: fn(u32, u32, u32) -> i32,
) -> [i32; tile_size] {
  var totals = [i32(0); tile_size]
  for column in columns.start..columns.end {
    scores = @scores(column, score)
    for k in 0..tile_size { totals[k] += scores[k] }
  }

  totals
}

fn best_rows(tile_rows: [TileRow], band: Band) -> Span? {
  span = band.tile_rows()
  var gains = List.filled(span.size() * tile_size, 0)
  parallel.each_index(span.size(), at => {
    set_gains_by_row(edit gains.chunk(at, tile_size), tile_rows, band, span.start + at)
  })

  // The rows outside the band gain nothing, so they're never at an end of the best span.
  (rows, _) = try best_span(gains)
  rows.moved(span.start * tile_size)
}

simd fn set_gains_by_row(edit gains: [Int], tile_rows: [TileRow], band: Band, at: Size) {
  require gains.size == tile_size

  totals = band.slab(tile_rows, at).row_totals(band.columns, strip_gain)
  for k in 0..tile_size { gains[k] = totals[k] }
}

// Changes the gains that the band's columns had over `earlier` rows into those over its own. Its
// ends have seldom moved far, so it's usually quicker to count only the rows that they passed.
fn update_column_gains(edit gains: List<Int>, tile_rows: [TileRow], band: Band, earlier: Span) {
  rows = band.rows
  if (rows.start - earlier.start).abs() + (rows.end - earlier.end).abs() >= rows.size() {
    gains = column_gains(tile_rows, band)
    return
  }

  for (from, to) in [(rows.start, earlier.start), (earlier.end, rows.end)] {
    if from == to { continue }
    passed = Span { start: min(from, to), end: max(from, to) }
    for at, gain in column_gains(tile_rows, Band { ..band, rows: passed }) {
      gains[at] += (to - from).sign() * gain
    }
  }
}

fn column_gains(tile_rows: [TileRow], band: Band) -> List<Int> {
  span = band.tile_rows()
  parallel.fold(
    span.size(),
    part_count,
    List.filled(band.columns.size(), 0),
    (edit gains, at) => add_gains_by_column(edit gains, tile_rows, band, span.start + at),
    (edit gains, take part) => {
      for at, gain in part { gains[at] += gain }
    },
  )
}

simd fn add_gains_by_column(edit gains: [Int], tile_rows: [TileRow], band: Band, at: Size) {
  slab = band.slab(tile_rows, at)
  for column, edit gain in gains {
    scores = slab.scores(band.columns.start + column, strip_gain)
    var total: i32 = 0
    for k in 0..tile_size { total += scores[k] }
    gain += total
  }
}

// Returns the span with the largest total, without any ends that add nothing, and that total.
// Returns none if no gain is positive.
pub fn best_span(gains: [Int]) -> (Span, Int)? {
  claim if result is some((span, _)) { span.start < span.end <= gains.size }

  // The loop only finds the end, which it can do without a branch that's hard to predict.
  var end = 0, best_total = 0, total = 0
  for at, gain in gains {
    total = max(total, 0) + gain
    end = if total > best_total { at + 1 } else { end }
    best_total = max(best_total, total)
  }

  var missing = best_total
  for start in reverse 0..end {
    missing -= gains[start]
    if missing == 0 { return (Span { start, end }, best_total) }
  }

  none
}

// How many of the band's strips would still need uploading after it's scrolled.
pub fn Band.wrong_strips(self, tile_rows: [TileRow]) -> Int {
  span = @tile_rows()
  parallel.filled_by(span.size(), at => count_wrong(tile_rows, self, span.start + at)).sum()
}

simd fn count_wrong(tile_rows: [TileRow], band: Band, at: Size) -> Int {
  totals =
    band.slab(tile_rows, at).row_totals(band.columns, (_, moved, after) => i32(moved != after))
  totals.sum(count => Int(count))
}

// Keeps later bands out of this one.
pub fn Band.reserve(self, edit tile_rows: [TileRow]) {
  claim have_same_marks(tile_rows, old tile_rows)

  span = @tile_rows()
  tile_rows[span.start..span.end].parallel_each((at, edit tile_row) => {
    rows = @rows_in(span.start + at)
    for column in @columns.start..@columns.end {
      tile_row.hashes[after_at(column)..][rows.start..rows.end].fill(reserved)
    }
  })
}

// Whether a match begins at a reserved strip, once this band has been reserved. Most such matches
// lie in the band, which saves looking them up.
pub fn Band.rules_out(self, found: Match, tile_rows: [TileRow]) -> Bool {
  (column, top) = (Int(found.column), Int(found.top))
  if @columns.start <= column < @columns.end and @rows.start <= top < @rows.end { return true }
  tile_rows[top / tile_size].hashes[after_at(column) + top % tile_size] == reserved
}
