// Where a band puts strips right, and where it leaves them wrong.

import ../bits { common, joined, moved_up }
import ../damage { TileRow, tile_size }
import ../geometry { Span }
import ../marking { end_of, start_of }
import ./bands { Band, Outcome, are_outcomes, are_strips, can_score }
import ./strips { Strips }

// The outcome of each of a band's tiles, by rows.
pub type Outcomes { pub readonly band: Band, rows: List<List<Outcome>> }
  claim are_outcomes(@rows, @band)

pub fn Outcomes.new(band: Band, tile_rows: [TileRow]) -> Outcomes {
  proved require can_score(band, tile_rows)
  claim never panics
  claim result.band == band

  Outcomes { band, rows: band.outcomes(tile_rows) }
}

// The box around some strips of one tile.
inline fn Outcomes.box(self, strips: u32, across: Size, down: Size) -> Strips {
  proved require strips != 0, across < @band.columns.size(), down < @rows.size
  proved require are_strips(strips, @band, @band.tile_rows().start + down)
  claim never panics
  claim @band.strips().contains(result)

  (column, top) = (@band.columns.start + across, (@band.tile_rows().start + down) * tile_size)
  Strips {
    columns: Span { start: column, end: column + 1 },
    rows: Span { start: top + strips.trailing_zeros(), end: top + strips.bit_width() },
  }
}

// The box around each tile's wrong strips, in reading order. Those at the band's sides are left out
// unless their whole row of tiles is wrong, since they're mended when it's fitted to its pane.
pub fn Outcomes.wrong_boxes(self) -> List<Strips> {
  claim never panics
  claim every box in result { box.rows.size() <= tile_size }

  var boxes = List<Strips>()
  for down, tiles in @rows {
    margin = Int(tiles.any(tile => tile.wrong == 0))
    for across in margin..tiles.size - margin {
      if tiles[across].wrong != 0 { boxes.push(@box(tiles[across].wrong, across, down)) }
    }
  }

  boxes
}

// How many strips those boxes have.
pub fn Outcomes.wrong_count(self) -> Int {
  claim never panics

  @wrong_boxes().sum(box => box.rows.size())
}

// A column with this many seams has something narrow in it that divides two panes. A caret has
// fewer.
const min_seams = 4

// The box around each column's fixed strips, from the left. A column that divides two panes is left
// out, since each will take its own part of that when it's fitted.
pub fn Outcomes.fixed_columns(self) -> List<Strips> {
  claim never panics
  claim @band.strips().contains_all(result), are_upright(result)

  var boxes = List<Strips>()
  for across in 0..@band.columns.size() {
    invariant @band.strips().contains_all(boxes), are_upright(boxes)
    invariant every box in boxes { box.columns.end <= @band.columns.start + across }

    first = @rows.find_where(tiles => tiles[across].fixed != 0) else continue
    last = @rows.find_last_where(tiles => tiles[across].fixed != 0) else continue
    if @rows.count(tiles => is_seam(tiles, across)) >= min_seams { continue }

    top = @box(@rows[first][across].fixed, across, first)
    boxes.push(top.joined(@box(@rows[last][across].fixed, across, last)))
  }

  boxes
}

// Whether a tile is left wrong, though one close by on each side isn't.
fn is_seam(tiles: [Outcome], at: Size) -> Bool {
  tiles[at].wrong != 0
    and tiles[..at].last_items(2).any(tile => tile.wrong == 0)
    and tiles[at + 1..].first_items(2).any(tile => tile.wrong == 0)
}

// Rows are taken this many at a time, since a box for each would take too much memory.
const row_group = 4

// The box around the fixed strips in each group of rows, from the top.
pub fn Outcomes.fixed_rows(self) -> List<Strips> {
  claim never panics
  claim @band.strips().contains_all(result), are_level(result)

  var boxes = List<Strips>()
  (start, end) = (@band.rows.start / row_group, @band.rows.end.ceil_div(row_group))
  boxes.reserve(end - start)
  for group in start..end {
    invariant every box in boxes { box.rows.end <= group * row_group }

    if @fixed_from(group * row_group) is some(box) { boxes.push(box) }
  }

  boxes
}

inline fn Outcomes.fixed_from(self, top: Size) -> Strips? {
  proved require top % row_group == 0, @band.rows.start - row_group < top < @band.rows.end
  claim never panics
  claim if result is some(box) {
    @band.strips().contains(box) and top <= box.rows.start and box.rows.end <= top + row_group
  }

  down = top / tile_size - @band.tile_rows().start
  (tiles, group) = (@rows[down][..], moved_up((1 << row_group) - 1, top % tile_size))
  var all: u32 = 0
  for tile in tiles {
    invariant are_strips(all, @band, top / tile_size)

    all = joined(all, tile.fixed)
  }

  strips = common(all, group)
  if strips == 0 { return none }

  first = try tiles.find_where(tile => tile.fixed & group != 0)
  last = try tiles.find_last_where(tile => tile.fixed & group != 0)
  @box(strips, first, down).joined(@box(strips, last, down))
}

// Whether each box is left of the next.
pub spec fn are_upright(boxes: [Strips]) -> Bool {
  every at in 1..boxes.size { boxes[at - 1].columns.end <= boxes[at].columns.start }
}

// Whether each box is above the next.
pub spec fn are_level(boxes: [Strips]) -> Bool {
  every at in 1..boxes.size { boxes[at - 1].rows.end <= boxes[at].rows.start }
}
