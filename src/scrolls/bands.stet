// Grows a match into the band of strips that's best scrolled with it.

import masks
import parallel
import ../bits { ends_are_set }
import ../damage { TileRow, max_tiles, tile_size }
import ../gains { best_span, magnitude_is_bounded }
import ../geometry { Extent, Span, max_extent, part_count }
import ../marking { end_of, have_same_marks, start_of }
import ../meaning { are_within }
import ./matches { Match, is_within }
import ./signatures { after_at, before_at, have_columns }
import ./strips { Strips }

type Shift = Int where -max_extent <= it <= max_extent

// Some rows of some columns, to be filled from `shift` rows below.
pub data Band { columns: Span, rows: Span, shift: Shift }

// Whether the other band does a part of what this one does.
pub spec fn Band.has_part(self, other: Band) -> Bool {
  @columns.contains(other.columns) and @rows.contains(other.rows) and other.shift == @shift
}

pub fn Band.strips(self) -> Strips { Strips { columns: @columns, rows: @rows } }

// The band that fills other strips from the same distance away.
pub fn Band.onto(self, strips: Strips) -> Band {
  Band { columns: strips.columns, rows: strips.rows, shift: @shift }
}

// Whether the band and its source lie in the frame's first `height` rows.
pub spec fn fits(band: Band, height: Int) -> Bool {
  band.rows.end <= height
    and 0 <= band.rows.start + band.shift
    and band.rows.end + band.shift <= height
}

// Whether there are hashes for the band's strips, and for those that it's filled from.
pub spec fn can_score(band: Band, tile_rows: [TileRow]) -> Bool {
  fits(band, tile_rows.size * tile_size) and have_columns(tile_rows, band.columns.end)
}

// No strip gains or loses more than this.
const max_strip_gain = 1

// Nor does any column, over all of its rows.
const max_column_gain = max_strip_gain * tile_size * max_tiles

// The hash that marks a strip of the new frame as belonging to a band.
const reserved: u32 = 1

// What it's worth to scroll one strip. A band has to put right more than it leaves wrong, or the
// blank lines that fit by chance would draw it across a pane that scrolled by another distance.
inline fn strip_gain(before: u32, moved: u32, after: u32) -> Score {
  if moved != after { -1 } else if before != after { 1 } else { 0 }
}

// All of these columns' strips that have a source at this shift.
pub fn widest_band(columns: Span, height: Extent, shift: Shift) -> Band {
  proved require -height < shift < height

  Band { columns, rows: Span { start: max(-shift, 0), end: min(height - shift, height) }, shift }
}

// A band that starts across two panes may need this many turns to settle.
const max_turns = 4

// Takes turns choosing the best rows of `widest` for the columns, and its best columns for the
// rows. Returns the band and its total gain.
pub fn grown_band(tile_rows: [TileRow], widest: Band, first_columns: Span) -> (Band, Int)? {
  proved require can_score(widest, tile_rows), widest.columns.contains(first_columns)
  claim never panics
  claim if result is some((band, _)) { widest.has_part(band) }

  var band = Band { ..widest, columns: first_columns }, gain = 0
  for _ in 0..max_turns {
    rows = best_rows(tile_rows, Band { ..widest, columns: band.columns }) else break
    if gain > 0 and rows == band.rows { break }

    // A turn can lose, since rows are chosen as if all of each tile were scrolled.
    (grown, total) = best_columns(tile_rows, Band { ..widest, rows }) else break
    if total <= gain { break }
    if grown.columns == band.columns { return (grown, total) }
    (band, gain) = (grown, total)
  }

  if gain > 0 { (band, gain) } else { none }
}

// What a band covers of one row of tiles. Its strips come from `upper`, starting `offset` rows into
// each tile, and then from the top of `lower`.
data Slab { own: [u32], upper: [u32], lower: [u32], offset: TileOffset, rows: Span }
type TileOffset = Int where 0 <= it < tile_size
type Score = i32 where -max_strip_gain <= it <= max_strip_gain

spec fn Slab.has_columns(self, count: Int) -> Bool {
  count <= max_tiles
    and min(@own.size, min(@upper.size, @lower.size)) >= (2 * count + 1) * tile_size
}

pub fn Band.tile_rows(self) -> Span {
  Span { start: @rows.start / tile_size, end: @rows.end.ceil_div(tile_size) }
}

// The band's rows in a row of tiles, counted from the top of that.
fn Band.rows_in(self, at: Size) -> Span {
  Span {
    start: max(@rows.start - at * tile_size, 0),
    end: min(@rows.end - at * tile_size, tile_size),
  }
}

inline fn Band.slab(self, tile_rows: [TileRow], at: Size) -> Slab {
  proved require can_score(self, tile_rows), @tile_rows().start <= at < @tile_rows().end
  claim never panics
  claim result.rows == @rows_in(at), result.has_columns(@columns.end)

  // Where a source lies outside the frame, so do its rows outside the band, and any will do.
  upper = at + @shift.floor_div(tile_size)
  Slab {
    own: tile_rows[at].hashes,
    upper: tile_rows[max(upper, 0)].hashes,
    lower: tile_rows[min(upper + 1, tile_rows.size - 1)].hashes,
    offset: @shift.floor_mod(tile_size),
    rows: @rows_in(at),
  }
}

// Scores each strip of one tile, or gives it 0 if it's outside the band.
inline fn Slab.scores(self, column: Size) -> [i32; tile_size] {
  proved require @has_columns(column + 1)
  claim every k, found in result {
    -max_strip_gain <= found <= max_strip_gain and (found == 0 or @rows.start <= k < @rows.end)
  }

  before = @own[before_at(column)..][..tile_size]
  after = @own[after_at(column)..][..tile_size]
  upper = @upper[before_at(column) + @offset..][..tile_size]
  lower = @lower[before_at(column) + @offset - tile_size..][..tile_size]
  (split, start, end) = (i32(tile_size - @offset), i32(@rows.start), i32(@rows.end))

  var scores = [i32(0); tile_size]
  for k in 0..tile_size {
    (from_upper, from_lower) = (upper[k], lower[k])
    found = strip_gain(before[k], if i32(k) < split { from_upper } else { from_lower }, after[k])
    scores[k] = if (start <= i32(k)) & (i32(k) < end) { found } else { 0 }
  }

  // A tile's changes are uploaded together, so a strip between two wrong ones is as good as wrong.
  wrong = masks.bitmask_x32(k => scores[k] < 0)
  (first, last) = (i32(wrong.trailing_zeros()), i32(wrong.bit_width()))
  for k in 0..tile_size {
    scores[k] = if (first <= i32(k)) & (i32(k) < last) { -1 } else { scores[k] }
  }

  scores
}

// Adds up each row's scores. A row has at most 2^26 strips, so the totals fit.
inline fn Slab.row_totals(self, columns: Span) -> [i32; tile_size] {
  proved require @has_columns(columns.end)
  claim every k, total in result {
    total.abs() <= max_strip_gain * max_tiles and (total == 0 or @rows.start <= k < @rows.end)
  }

  var totals = [i32(0); tile_size]
  for column in columns.start..columns.end {
    invariant every k, total in totals {
      total.abs() <= max_strip_gain * column and (total == 0 or @rows.start <= k < @rows.end)
    }

    scores = @scores(column)
    for k in 0..tile_size { totals[k] += scores[k] }
  }

  totals
}

fn best_rows(tile_rows: [TileRow], band: Band) -> Span? {
  proved require can_score(band, tile_rows)
  claim never panics
  claim if result is some(rows) { band.rows.contains(rows) }

  span = band.tile_rows()
  var gains = List.filled(span.size() * tile_size, 0)
  parallel.each_index(span.size(), at => {
    invariant are_row_gains(gains, band, span.start * tile_size)

    set_gains_by_row(edit gains.chunk(at, tile_size), tile_rows, band, span.start + at)
  })

  // The rows outside the band gain nothing, so they're never at an end of the best span.
  proof magnitude_is_bounded(gains, max_strip_gain * max_tiles)
  (rows, _) = try best_span(gains)
  rows.moved(span.start * tile_size)
}

// Whether these could be the gains of the rows from `top`, where any outside the band has none.
spec fn are_row_gains(gains: [Int], band: Band, top: Int) -> Bool {
  are_within(gains, max_strip_gain * max_tiles)
    and every row, gain in gains { gain == 0 or band.rows.start <= top + row < band.rows.end }
}

simd fn set_gains_by_row(edit gains: [Int], tile_rows: [TileRow], band: Band, at: Size) {
  require gains.size == tile_size
  proved require can_score(band, tile_rows), band.tile_rows().start <= at < band.tile_rows().end
  claim never panics
  claim are_row_gains(gains, band, at * tile_size)

  totals = band.slab(tile_rows, at).row_totals(band.columns)
  for k in 0..tile_size { gains[k] = totals[k] }
}

fn best_columns(tile_rows: [TileRow], band: Band) -> (Band, Int)? {
  proved require can_score(band, tile_rows)
  claim never panics
  claim if result is some((best, _)) { band.has_part(best) }

  (columns, gain) = try best_span(column_gains(tile_rows, band))
  (Band { ..band, columns: columns.moved(band.columns.start) }, gain)
}

fn column_gains(tile_rows: [TileRow], band: Band) -> List<Int> {
  proved require can_score(band, tile_rows)
  claim never panics
  claim result.size == band.columns.size(), are_within(result, max_column_gain)

  // This isn't a `parallel.fold`, since no invariant could say that its totals fit.
  parts = parallel.map(band.tile_rows().parts(), span => gains_by_column(tile_rows, band, span))
  var gains = List.filled(band.columns.size(), 0)
  for done, part in parts {
    invariant gains.size == band.columns.size(),
      are_within(gains, done * (max_column_gain / part_count))

    for at, gain in part { gains[at] += gain }
  }

  gains
}

// Each column's gain over a part of the band's rows of tiles.
simd fn gains_by_column(tile_rows: [TileRow], band: Band, part: Span) -> List<Int> {
  proved require can_score(band, tile_rows), band.tile_rows().contains(part)
  claim never panics
  claim result.size == band.columns.size(),
    are_within(result, part.size() * tile_size * max_strip_gain)

  var gains = List.filled(band.columns.size(), 0)
  for at in part.start..part.end {
    invariant gains.size == band.columns.size(),
      are_within(gains, (at - part.start) * tile_size * max_strip_gain)

    slab = band.slab(tile_rows, at)
    for column, edit gain in gains {
      scores = slab.scores(band.columns.start + column)
      var total: i32 = 0
      for k in 0..tile_size { total += scores[k] }
      gain += total
    }
  }

  gains
}

// A bit for each of a tile's strips that a band puts right, and for each that it leaves wrong.
pub data Outcome { fixed: u32 = 0, wrong: u32 = 0 }

// Whether the bits are all for rows of the band, in this row of tiles.
pub spec fn are_strips(bits: u32, band: Band, at: Int) -> Bool {
  top = at * tile_size
  bits == 0 or (band.rows.start <= top + start_of(bits) and top + end_of(bits) <= band.rows.end)
}

spec fn is_outcome_row(tiles: [Outcome], band: Band, at: Int) -> Bool {
  tiles.size == band.columns.size() and every tile in tiles {
    are_strips(tile.fixed, band, at) and are_strips(tile.wrong, band, at)
  }
}

pub spec fn are_outcomes(rows: [List<Outcome>], band: Band) -> Bool {
  rows.size == band.tile_rows().size()
    and every down, tiles in rows { is_outcome_row(tiles, band, band.tile_rows().start + down) }
}

// The outcomes of the band's tiles, by rows.
pub fn Band.outcomes(self, tile_rows: [TileRow]) -> List<List<Outcome>> {
  proved require can_score(self, tile_rows)
  claim never panics
  claim are_outcomes(result, self)

  span = @tile_rows()
  parallel.filled_by(span.size(), at => outcomes_in(tile_rows, self, span.start + at))
}

simd fn outcomes_in(tile_rows: [TileRow], band: Band, at: Size) -> List<Outcome> {
  proved require can_score(band, tile_rows), band.tile_rows().start <= at < band.tile_rows().end
  claim never panics
  claim is_outcome_row(result, band, at)

  slab = band.slab(tile_rows, at)
  var outcomes = List.filled(band.columns.size(), Outcome {})
  for column, edit outcome in outcomes {
    scores = slab.scores(band.columns.start + column)
    fixed = masks.bitmask_x32(k => scores[k] > 0)
    wrong = masks.bitmask_x32(k => scores[k] < 0)

    // Only the rows of the band have scores, so each mask begins and ends at one of them.
    prove are_strips(fixed, band, at) by { ends_are_set(fixed) }
    prove are_strips(wrong, band, at) by { ends_are_set(wrong) }
    outcome = Outcome { fixed, wrong }
  }

  outcomes
}

// Keeps later bands out of this one.
pub fn Band.reserve(self, edit tile_rows: [TileRow]) {
  proved require can_score(self, tile_rows)
  claim never panics
  claim have_same_marks(tile_rows, old tile_rows)
  claim every down, tile_row in tile_rows {
    tile_row.hashes.size == (old tile_rows)[down].hashes.size
  }

  span = @tile_rows()
  tile_rows[span.start..span.end].parallel_each((at, edit tile_row) => {
    rows = @rows_in(span.start + at)
    for column in @columns.start..@columns.end {
      tile_row.hashes[after_at(column)..][rows.start..rows.end].fill(reserved)
    }
  })
}

// Whether the band has taken the middle of a match. Its first row says too little, since that may
// be a blank one just above. A match at the band's own shift would only lead back to the same pane,
// so it's enough that its first half reaches the band, or a tile beside that.
pub fn Band.rules_out(self, found: Match) -> Bool {
  middle = Int(found.top) + Int(found.fixed).ceil_div(2)
  (top, margin) = if found.shift == @shift { (Int(found.top), 1) } else { (middle, 0) }
  @columns.start - margin <= found.column < @columns.end + margin
    and @rows.start <= middle
    and top < @rows.end
}
