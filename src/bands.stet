// Grows a match into the band of strips that's best scrolled with it.

import parallel
import ./damage { TileRow, max_tiles, tile_size }
import ./geometry { Extent, Span, max_extent, part_count }
import ./marking { have_same_marks }
import ./matches { Match, is_within }
import ./meaning { are_within }
import ./signatures { after_at, before_at, have_columns }

type Shift = Int where -max_extent <= it <= max_extent

// Some rows of some columns, to be filled from `shift` rows below.
pub data Band { columns: Span, rows: Span, shift: Shift }

// Whether the band and its source lie in the frame's first `height` rows.
pub spec fn fits(band: Band, height: Int) -> Bool {
  band.rows.end <= height
    and 0 <= band.rows.start + band.shift
    and band.rows.end + band.shift <= height
}

// Whether there are hashes for the band's strips, and for those that it's filled from.
pub spec fn can_score(band: Band, tile_rows: [TileRow]) -> Bool {
  fits(band, tile_rows.size * tile_size) and have_columns(tile_rows, band.columns.end)
}

// No strip gains or loses more than this.
const max_strip_gain = 1

// Nor does any column, over all of its rows.
const max_column_gain = max_strip_gain * tile_size * max_tiles

// The hash that marks a strip of the new frame as belonging to a band.
const reserved: u32 = 1

// What it's worth to scroll one strip. A band has to put right more than it leaves wrong, or the
// blank lines that fit by chance would draw it across a pane that scrolled by another distance.
inline fn strip_gain(before: u32, moved: u32, after: u32) -> Score {
  if moved != after { -1 } else if before != after { 1 } else { 0 }
}

// Takes turns choosing the best rows for the columns and the best of `columns` for the rows. No
// turn can lower the gain, and two of each are enough for a pane. Returns the band and its total
// gain.
pub fn grown_band(
  tile_rows: [TileRow],
  columns: Span,
  height: Extent,
  seed: Match,
) -> (Band, Int)? {
  proved require tile_rows.size == height.ceil_div(tile_size), have_columns(tile_rows, columns.end)
  proved require is_within(seed, columns, height)
  claim never panics
  claim if result is some((band, _)) { fits(band, height) and columns.contains(band.columns) }

  shift = Int(seed.shift)
  reachable = Span { start: max(-shift, 0), end: min(height - shift, height) }
  seed_column = Span { start: seed.column, end: seed.column + 1 }
  first_rows = try best_rows(tile_rows, Band { columns: seed_column, rows: reachable, shift })
  var gains = column_gains(tile_rows, Band { columns, rows: first_rows, shift })
  (first_columns, _) = try best_span(gains)

  rows = try best_rows(tile_rows, Band {
    columns: first_columns.moved(columns.start),
    rows: reachable,
    shift,
  })

  update_column_gains(edit gains, tile_rows, Band { columns, rows, shift }, first_rows)
  (best_columns, gain) = try best_span(gains)
  (Band { columns: best_columns.moved(columns.start), rows, shift }, gain)
}

// What a band covers of one row of tiles. Its strips come from `upper`, starting `offset` rows into
// each tile, and then from the top of `lower`.
data Slab { own: [u32], upper: [u32], lower: [u32], offset: TileOffset, rows: Span }
type TileOffset = Int where 0 <= it < tile_size
type Score = i32 where -max_strip_gain <= it <= max_strip_gain

spec fn Slab.has_columns(self, count: Int) -> Bool {
  count <= max_tiles
    and min(@own.size, min(@upper.size, @lower.size)) >= (2 * count + 1) * tile_size
}

fn Band.tile_rows(self) -> Span {
  Span { start: @rows.start / tile_size, end: @rows.end.ceil_div(tile_size) }
}

// The band's rows in a row of tiles, counted from the top of that.
fn Band.rows_in(self, at: Size) -> Span {
  Span {
    start: max(@rows.start - at * tile_size, 0),
    end: min(@rows.end - at * tile_size, tile_size),
  }
}

inline fn Band.slab(self, tile_rows: [TileRow], at: Size) -> Slab {
  proved require can_score(self, tile_rows), @tile_rows().start <= at < @tile_rows().end
  claim never panics
  claim result.rows == @rows_in(at), result.has_columns(@columns.end)

  // Where a source lies outside the frame, so do its rows outside the band, and any will do.
  upper = at + @shift.floor_div(tile_size)
  Slab {
    own: tile_rows[at].hashes,
    upper: tile_rows[max(upper, 0)].hashes,
    lower: tile_rows[min(upper + 1, tile_rows.size - 1)].hashes,
    offset: @shift.floor_mod(tile_size),
    rows: @rows_in(at),
  }
}

// Scores each strip of one tile, or gives it 0 if it's outside the band.
inline fn Slab.scores(self, column: Size, score: fn(u32, u32, u32) -> Score) -> [i32; tile_size] {
  proved require @has_columns(column + 1)
  claim every k, found in result {
    -max_strip_gain <= found <= max_strip_gain and (found == 0 or @rows.start <= k < @rows.end)
  }

  before = @own[before_at(column)..][..tile_size]
  after = @own[after_at(column)..][..tile_size]
  upper = @upper[before_at(column) + @offset..][..tile_size]
  lower = @lower[before_at(column) + @offset - tile_size..][..tile_size]
  (split, start, end) = (i32(tile_size - @offset), i32(@rows.start), i32(@rows.end))

  var scores = [i32(0); tile_size]
  for k in 0..tile_size {
    (from_upper, from_lower) = (upper[k], lower[k])
    found = score(before[k], if i32(k) < split { from_upper } else { from_lower }, after[k])
    scores[k] = if (start <= i32(k)) & (i32(k) < end) { found } else { 0 }
  }

  scores
}

// Adds up each row's scores. A row has at most 2^26 strips, so the totals fit.
inline fn Slab.row_totals(
  self,
  columns: Span,
  score: fn(u32, u32, u32) -> Score,
) -> [i32; tile_size] {
  proved require @has_columns(columns.end)
  claim every k, total in result {
    total.abs() <= max_strip_gain * max_tiles and (total == 0 or @rows.start <= k < @rows.end)
  }

  var totals = [i32(0); tile_size]
  for column in columns.start..columns.end {
    invariant every k, total in totals {
      total.abs() <= max_strip_gain * column and (total == 0 or @rows.start <= k < @rows.end)
    }

    scores = @scores(column, score)
    for k in 0..tile_size { totals[k] += scores[k] }
  }

  totals
}

fn best_rows(tile_rows: [TileRow], band: Band) -> Span? {
  proved require can_score(band, tile_rows)
  claim never panics
  claim if result is some(rows) { band.rows.contains(rows) }

  span = band.tile_rows()
  var gains = List.filled(span.size() * tile_size, 0)
  parallel.each_index(span.size(), at => {
    invariant are_row_gains(gains, band, span.start * tile_size)

    set_gains_by_row(edit gains.chunk(at, tile_size), tile_rows, band, span.start + at)
  })

  // The rows outside the band gain nothing, so they're never at an end of the best span.
  proof magnitude_is_bounded(gains, max_strip_gain * max_tiles)
  (rows, _) = try best_span(gains)
  rows.moved(span.start * tile_size)
}

// Whether these could be the gains of the rows from `top`, where any outside the band has none.
spec fn are_row_gains(gains: [Int], band: Band, top: Int) -> Bool {
  are_within(gains, max_strip_gain * max_tiles)
    and every row, gain in gains { gain == 0 or band.rows.start <= top + row < band.rows.end }
}

simd fn set_gains_by_row(edit gains: [Int], tile_rows: [TileRow], band: Band, at: Size) {
  require gains.size == tile_size
  proved require can_score(band, tile_rows), band.tile_rows().start <= at < band.tile_rows().end
  claim never panics
  claim are_row_gains(gains, band, at * tile_size)

  totals = band.slab(tile_rows, at).row_totals(band.columns, strip_gain)
  for k in 0..tile_size { gains[k] = totals[k] }
}

// Changes the gains that the band's columns had over `earlier` rows into those over its own. Its
// ends have seldom moved far, so it's usually quicker to count only the rows that they passed.
fn update_column_gains(edit gains: List<Int>, tile_rows: [TileRow], band: Band, earlier: Span) {
  proved require can_score(band, tile_rows), can_score(Band { ..band, rows: earlier }, tile_rows)
  proved require gains.size == band.columns.size(), are_within(gains, max_column_gain)
  claim never panics
  claim gains.size == old gains.size, are_within(gains, 3 * max_column_gain)

  rows = band.rows
  if (rows.start - earlier.start).abs() + (rows.end - earlier.end).abs() >= rows.size() {
    gains = column_gains(tile_rows, band)
    return
  }

  for done, (from, to) in [(rows.start, earlier.start), (earlier.end, rows.end)] {
    invariant gains.size == old gains.size, are_within(gains, (done + 1) * max_column_gain)

    if from == to { continue }
    passed = Band { ..band, rows: Span { start: min(from, to), end: max(from, to) } }
    for at, gain in column_gains(tile_rows, passed) {
      gains[at] += if from < to { gain } else { -gain }
    }
  }
}

fn column_gains(tile_rows: [TileRow], band: Band) -> List<Int> {
  proved require can_score(band, tile_rows)
  claim never panics
  claim result.size == band.columns.size(), are_within(result, max_column_gain)

  // This isn't a `parallel.fold`, since no invariant could say that its totals fit.
  parts = parallel.map(band.tile_rows().parts(), span => gains_by_column(tile_rows, band, span))
  var gains = List.filled(band.columns.size(), 0)
  for done, part in parts {
    invariant gains.size == band.columns.size(),
      are_within(gains, done * (max_column_gain / part_count))

    for at, gain in part { gains[at] += gain }
  }

  gains
}

// Each column's gain over a part of the band's rows of tiles.
simd fn gains_by_column(tile_rows: [TileRow], band: Band, part: Span) -> List<Int> {
  proved require can_score(band, tile_rows), band.tile_rows().contains(part)
  claim never panics
  claim result.size == band.columns.size(),
    are_within(result, part.size() * tile_size * max_strip_gain)

  var gains = List.filled(band.columns.size(), 0)
  for at in part.start..part.end {
    invariant gains.size == band.columns.size(),
      are_within(gains, (at - part.start) * tile_size * max_strip_gain)

    slab = band.slab(tile_rows, at)
    for column, edit gain in gains {
      scores = slab.scores(band.columns.start + column, strip_gain)
      var total: i32 = 0
      for k in 0..tile_size { total += scores[k] }
      gain += total
    }
  }

  gains
}

// No sum of some of the gains is further than this from 0.
spec fn magnitude(gains: [Int]) -> Int { gains.sum(gain => gain.abs()) }

proof fn magnitude_is_bounded(gains: [Int], most: Int) {
  require are_within(gains, most)
  claim magnitude(gains) <= most * gains.size
}

// Returns the span with the largest total, without any ends that add nothing, and that total.
// Returns none if no gain is positive.
pub fn best_span(gains: [Int]) -> (Span, Int)? {
  proved require magnitude(gains) < 1 << 62, every at in max_extent..gains.size { gains[at] == 0 }
  claim never panics
  claim if result is some((span, _)) {
    span.end <= gains.size and gains[span.start] != 0 and gains[span.end - 1] != 0
  }

  // The loop only finds the end, which it can do without a branch that's hard to predict.
  var end = 0, best_total = 0, total = 0
  for at, gain in gains {
    invariant 0 <= best_total <= magnitude(gains[..at]), total <= best_total
    invariant 0 <= end <= at, end == 0 or gains[end - 1] != 0, (end == 0) == (best_total == 0)

    total = max(total, 0) + gain
    end = if total > best_total { at + 1 } else { end }
    best_total = max(best_total, total)
  }

  var missing = best_total
  for start in reverse 0..end {
    invariant missing != 0 or end == 0, (missing - best_total).abs() <= magnitude(gains[start..end])

    missing -= gains[start]
    if missing == 0 { return (Span { start, end }, best_total) }
  }

  none
}

// How many of the band's strips would still need uploading after it's scrolled.
pub fn Band.wrong_strips(self, tile_rows: [TileRow]) -> Int {
  proved require can_score(self, tile_rows)
  claim never panics

  span = @tile_rows()
  parallel.filled_by(span.size(), at => count_wrong(tile_rows, self, span.start + at)).sum()
}

simd fn count_wrong(tile_rows: [TileRow], band: Band, at: Size) -> Int {
  proved require can_score(band, tile_rows), band.tile_rows().start <= at < band.tile_rows().end
  claim never panics
  claim result.abs() <= tile_size * max_strip_gain * max_tiles

  totals =
    band.slab(tile_rows, at).row_totals(band.columns, (_, moved, after) => i32(moved != after))
  totals.sum(count => Int(count))
}

// Keeps later bands out of this one.
pub fn Band.reserve(self, edit tile_rows: [TileRow]) {
  proved require can_score(self, tile_rows)
  claim never panics
  claim have_same_marks(tile_rows, old tile_rows)
  claim every down, tile_row in tile_rows {
    tile_row.hashes.size == (old tile_rows)[down].hashes.size
  }

  span = @tile_rows()
  tile_rows[span.start..span.end].parallel_each((at, edit tile_row) => {
    rows = @rows_in(span.start + at)
    for column in @columns.start..@columns.end {
      tile_row.hashes[after_at(column)..][rows.start..rows.end].fill(reserved)
    }
  })
}

// Whether a match begins at a reserved strip, once this band has been reserved. Most such matches
// lie in the band, which saves looking them up.
pub fn Band.rules_out(self, found: Match, tile_rows: [TileRow]) -> Bool {
  proved require 0 <= found.column, have_columns(tile_rows, Int(found.column) + 1)
  proved require 0 <= found.top < tile_rows.size * tile_size
  claim never panics

  (column, top) = (Int(found.column), Int(found.top))
  if @columns.start <= column < @columns.end and @rows.start <= top < @rows.end { return true }
  tile_rows[top / tile_size].hashes[after_at(column) + top % tile_size] == reserved
}
