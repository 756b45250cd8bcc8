// Grows a match into the band of strips that's best scrolled with it.

import parallel
import ./damage { TileRow, part_count, tile_size }
import ./geometry { Extent, Span, max_extent }
import ./matches { Match, Shift }
import ./signatures { after_at, before_at }

// Some rows of some columns, to be filled from `shift` rows below.
pub data Band { columns: Span, rows: Span, shift: Shift }

// The hash that marks a strip of the new frame as belonging to a band.
const reserved: u32 = 1

// What it's worth to scroll one strip. One that's wrong either way counts a little against the
// band, so that chance matches aren't joined across a picture that changed altogether.
inline fn strip_gain(before: u32, moved: u32, after: u32) -> i32 {
  if moved == after {
    if before == after { 0 } else { 8 }
  } else {
    if (before == after) | (after == reserved) { -8 } else { -1 }
  }
}

// Takes turns choosing the best rows for the columns and the best of `columns` for the rows. No
// turn can lower the gain, and two of each are enough for a pane. Returns the band and its total
// gain.
pub fn grown_band(
  tile_rows: [TileRow],
  columns: Span,
  height: Extent,
  seed: Match,
) -> (Band, i128)? {
  shift = seed.shift
  reachable = Span { start: max(-shift, 0), end: min(height - shift, height) }
  var band = Band {
    columns: Span { start: seed.column, end: seed.column + 1 },
    rows: reachable,
    shift,
  }

  var gain: i128 = 0

  for turn in 0..2 {
    (best_rows, _) = try best_span(row_gains(tile_rows, Band { ..band, rows: reachable }))
    rows = Span { start: reachable.start + best_rows.start, end: reachable.start + best_rows.end }
    if turn > 0 and rows == band.rows { break }

    (best_columns, total) = try best_span(column_gains(tile_rows, Band { columns, rows, shift }))
    band.rows = rows
    band.columns = Span {
      start: columns.start + best_columns.start,
      end: columns.start + best_columns.end,
    }

    gain = total
  }

  (band, gain)
}

// What a band covers of one row of tiles. Its strips come from `upper`, starting `offset` rows into
// each tile, and then from the top of `lower`.
data Slab { own: [u32], upper: [u32], lower: [u32], offset: TileOffset, rows: Span }
type TileOffset = Int where 0 <= it < tile_size

fn Band.tile_rows(self) -> Span {
  Span { start: @rows.start / tile_size, end: @rows.end.ceil_div(tile_size) }
}

// The band's rows in a row of tiles, counted from the top of that.
fn Band.rows_in(self, at: Size) -> Span {
  Span {
    start: max(@rows.start - at * tile_size, 0),
    end: min(@rows.end - at * tile_size, tile_size),
  }
}

inline fn Band.slab(self, tile_rows: [TileRow], at: Size) -> Slab {
  // Where a source lies outside the frame, so do its rows outside the band, and any will do.
  upper = at + @shift.floor_div(tile_size)
  Slab {
    own: tile_rows[at].hashes,
    upper: tile_rows[max(upper, 0)].hashes,
    lower: tile_rows[min(upper + 1, tile_rows.size - 1)].hashes,
    offset: @shift.floor_mod(tile_size),
    rows: @rows_in(at),
  }
}

// Scores each strip of one tile, or gives it 0 if it's outside the band.
inline fn Slab.scores(self, column: Size, score: fn(u32, u32, u32) -> i32) -> [i32; tile_size] {
  before = @own[before_at(column)..][..tile_size]
  after = @own[after_at(column)..][..tile_size]
  upper = @upper[before_at(column) + @offset..][..tile_size]
  lower = @lower[before_at(column) + @offset - tile_size..][..tile_size]
  (split, start, end) = (i32(tile_size - @offset), i32(@rows.start), i32(@rows.end))

  var scores = [i32(0); tile_size]
  for k in 0..tile_size {
    (from_upper, from_lower) = (upper[k], lower[k])
    found = score(before[k], if i32(k) < split { from_upper } else { from_lower }, after[k])
    scores[k] = if (start <= i32(k)) & (i32(k) < end) { found } else { 0 }
  }

  scores
}

// Adds up each row's scores. A row has under 2^26 strips and a score is at most 8, so nothing
// wraps.
inline fn Slab.row_totals(
  self,
  columns: Span,
  score: fn(u32, u32, u32) -> i32,
) -> [i32; tile_size] {
  var totals = [i32(0); tile_size]
  for column in columns.start..columns.end {
    scores = @scores(column, score)
    for k in 0..tile_size { totals[k] +%= scores[k] }
  }

  totals
}

fn row_gains(tile_rows: [TileRow], band: Band) -> List<Int> {
  span = band.tile_rows()
  totals = parallel.filled_by(span.size(), at => gains_by_row(tile_rows, band, span.start + at))
  List.filled_by(band.rows.size(), row => {
    y = band.rows.start + row
    Int(totals[y / tile_size - span.start][y % tile_size])
  })
}

simd fn gains_by_row(tile_rows: [TileRow], band: Band, at: Size) -> [i32; tile_size] {
  band.slab(tile_rows, at).row_totals(band.columns, strip_gain)
}

fn column_gains(tile_rows: [TileRow], band: Band) -> List<Int> {
  span = band.tile_rows()
  parallel.fold(
    span.size(),
    part_count,
    List.filled(band.columns.size(), 0),
    (edit gains, at) => add_gains_by_column(edit gains, tile_rows, band, span.start + at),
    (edit gains, take part) => {
      for at, gain in part { gains[at] += gain }
    },
  )
}

simd fn add_gains_by_column(edit gains: [Int], tile_rows: [TileRow], band: Band, at: Size) {
  slab = band.slab(tile_rows, at)
  for column, edit gain in gains {
    scores = slab.scores(band.columns.start + column, strip_gain)
    var total: i32 = 0
    for k in 0..tile_size { total +%= scores[k] }
    gain += total
  }
}

// Returns the span with the largest total, without any ends that add nothing, and that total.
// Returns none if no gain is positive.
pub fn best_span(gains: [Int]) -> (Span, i128)? {
  require gains.size <= max_extent
  claim if result is some((span, _)) { span.start < span.end <= gains.size }

  var best: Span? = none, best_total: i128 = 0, start = 0, total: i128 = 0
  for at, gain in gains {
    if total <= 0 { (start, total) = (at, 0) }
    total += gain
    if total > best_total { (best, best_total) = (Span { start, end: at + 1 }, total) }
  }

  (try best, best_total)
}

// How many of the band's strips would still need uploading after it's scrolled.
pub fn Band.wrong_strips(self, tile_rows: [TileRow]) -> Int {
  span = @tile_rows()
  parallel.filled_by(span.size(), at => count_wrong(tile_rows, self, span.start + at)).sum()
}

simd fn count_wrong(tile_rows: [TileRow], band: Band, at: Size) -> Int {
  totals =
    band.slab(tile_rows, at).row_totals(band.columns, (_, moved, after) => i32(moved != after))
  totals.sum(count => Int(count))
}

// Keeps later bands out of this one.
pub fn Band.reserve(self, edit tile_rows: [TileRow]) {
  span = @tile_rows()
  tile_rows[span.start..span.end].parallel_each((at, edit tile_row) => {
    rows = @rows_in(span.start + at)
    for column in @columns.start..@columns.end {
      tile_row.hashes[after_at(column)..][rows.start..rows.end].fill(reserved)
    }
  })
}

pub fn is_reserved(found: Match, tile_rows: [TileRow]) -> Bool {
  tile_rows[found.top / tile_size].hashes[after_at(found.column) + found.top % tile_size]
    == reserved
}
