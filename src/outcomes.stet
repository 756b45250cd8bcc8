// Where a band puts strips right, and where it leaves them wrong. As in gaps.stet, a rectangle is
// one of strips.

import ./bands { Band, Outcome, can_score }
import ./damage { TileRow, tile_size }
import ./geometry { Rect }

// The outcome of each of a band's tiles, by rows.
pub type Outcomes { band: Band, rows: List<List<Outcome>> }

pub fn Outcomes.new(band: Band, tile_rows: [TileRow]) -> Outcomes {
  proved require can_score(band, tile_rows)

  Outcomes { band, rows: band.outcomes(tile_rows) }
}

// The box around some strips of one tile.
inline fn Outcomes.box(self, strips: u32, across: Size, down: Size) -> Rect {
  (left, top) = (@band.columns.start + across, (@band.tile_rows().start + down) * tile_size)
  Rect {
    left,
    top: top + strips.trailing_zeros(),
    right: left + 1,
    bottom: top + strips.bit_width(),
  }
}

// The box around each tile's wrong strips, in reading order. Those at the band's sides are left out
// unless their whole row of tiles is wrong, since they're mended when it's fitted to its pane.
pub fn Outcomes.wrong_boxes(self) -> List<Rect> {
  var boxes = List<Rect>()
  for down, tiles in @rows {
    margin = Int(tiles.any(tile => tile.wrong == 0))
    for across in margin..tiles.size - margin {
      if tiles[across].wrong != 0 { boxes.push(@box(tiles[across].wrong, across, down)) }
    }
  }

  boxes
}

// A column with this many seams has something narrow in it that divides two panes. A caret has
// fewer.
const min_seams = 4

// The box around each column's fixed strips, from the left. A column that divides two panes is left
// out, since each will take its own part of that when it's fitted.
pub fn Outcomes.fixed_columns(self) -> List<Rect> {
  var boxes = List<Rect>()
  for across in 0..@band.columns.size() {
    first = @rows.find_where(tiles => tiles[across].fixed != 0) else continue
    last = @rows.find_last_where(tiles => tiles[across].fixed != 0) else continue
    if @rows.count(tiles => is_seam(tiles, across)) >= min_seams { continue }

    top = @box(@rows[first][across].fixed, across, first)
    boxes.push(top.joined(@box(@rows[last][across].fixed, across, last)))
  }

  boxes
}

// Whether a tile is left wrong, though one close by on each side isn't.
fn is_seam(tiles: [Outcome], at: Size) -> Bool {
  tiles[at].wrong != 0
    and tiles[..at].last_items(2).any(tile => tile.wrong == 0)
    and tiles[at + 1..].first_items(2).any(tile => tile.wrong == 0)
}

// Rows are taken this many at a time, since a box for each would take too much memory.
const row_group = 4

// The box around the fixed strips in each group of rows, from the top.
pub fn Outcomes.fixed_rows(self) -> List<Rect> {
  var boxes = List<Rect>()
  boxes.reserve(@rows.size * (tile_size / row_group))
  for down, tiles in @rows {
    for top in 0..tile_size by row_group {
      group = u32((1 << row_group) - 1) << top
      first = tiles.find_where(tile => tile.fixed & group != 0) else continue
      last = tiles.find_last_where(tile => tile.fixed & group != 0) else continue

      var strips: u32 = 0
      for tile in tiles { strips |= tile.fixed & group }
      boxes.push(@box(strips, first, down).joined(@box(strips, last, down)))
    }
  }

  boxes
}
