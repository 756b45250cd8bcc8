// The plain version of src/scrolls.stet, src/bands.stet and src/edges.stet.

import ../../src/costs { Costs }
import ../../src/geometry { Extent, Frames, Layout, Rect, bounds }
import ../../src/steps { Move, copy_step }
import ./blocks { whole_blocks }
import ./damage { tile_size }
import ./matches { Column, Match, Shift, damaged_columns, find_matches, hash_clean_tiles }

// Each scroll takes another search, so this bounds the time spent on a frame that was shuffled.
const max_scrolls = 16

// Returns up to `limit` scrolls, in the order to apply them. `uploads` is what would cover the
// damage without any.
pub fn find_scrolls(
  frames: Frames,
  damage: [Rect],
  uploads: [Rect],
  costs: Costs,
  block_size: Int,
  limit: Extent,
) -> List<Move> {
  if costs.of_uploads(uploads) <= costs.per_scroll { return [] }

  height = frames.layout.height
  changed = bounds(damage) else return []
  var columns = damaged_columns(frames, damage, changed)
  var matches = find_matches(columns, height)
  if matches.is_empty() { return [] }

  hash_clean_tiles(edit columns, frames)
  var scrolls = List<Move>()
  for _ in 0..max_scrolls {
    if scrolls.size == limit { break }
    band = best_band(columns, height, matches) else break
    scroll = fitted_to_pane(frames, scroll_of(band, columns, frames.layout))
    (place, spoiled) = best_place(scrolls, scroll)

    credited = whole_blocks(scroll.to, if spoiled > 0 { 1 } else { block_size }, frames.layout)
    covered = credited.total_overlap(uploads)
    saved = covered - spoiled - i128(band.wrong_strips(columns, height)) * tile_size
    dropped = i128(uploads.count(area => credited.contains(area)))
    saving = saved * costs.per_uploaded_pixel + dropped * costs.per_upload
    if saving > costs.of_step(copy_step(scroll)) {
      scrolls.insert(place, scroll)
    } else if band.gain * tile_size * costs.per_uploaded_pixel <= costs.per_scroll {
      break  // Later bands gain even less, so they're unlikely to pay.
    }

    band.reserve(edit columns, frames.layout)
    matches = unreserved(matches, columns, height)
  }

  scrolls
}

fn scroll_of(band: Band, columns: [Column], layout: Layout) -> Move {
  to = Rect {
    left: columns[band.columns.start].left,
    top: band.rows.start,
    right: columns[band.columns.end - 1].right,
    bottom: band.rows.end,
  }

  Move.vertical(to, to.top + band.shift)
}

// One scroll can overwrite what a later one reads. Returns the place in the list where a new one
// would spoil the fewest pixels in that way, and how many.
fn best_place(scrolls: [Move], added: Move) -> (Size, i128) {
  var spoiled = added.to.total_overlap(scrolls.map(later => later.source()))
  var best = (Size(0), spoiled)
  for at, passed in scrolls {
    spoiled += passed.to.overlap(added.source()) - added.to.overlap(passed.source())
    if spoiled < best.1 { best = (at + 1, spoiled) }
  }

  best
}

// Repeated content, such as a table's stripes, matches at several shifts. So the most popular few
// are all tried, and the one that explains the most wins.
const shifts_to_try = 6

data Tally { fixed: i128, longest: Match }

fn best_band(columns: [Column], height: Extent, matches: [Match]) -> Band? {
  var tallies = Map<Int, Tally>()
  for at, found in matches {
    edit tally = tallies.get_or_insert(found.shift, Tally { fixed: 0, longest: found })
    tally.fixed += found.fixed
    if found.fixed > tally.longest.fixed { tally.longest = found }
  }

  popular = tallies.values().sorted_by(tally => -tally.fixed)
  bands = popular.first_items(shifts_to_try)
    .filter_map(tally => grown_band(columns, height, tally.longest))
  bands.max_by(band => band.gain)
}

pub data Span { start: Extent, end: Extent } where start < end

// Some rows of some columns, to be filled from `shift` rows below. `gain` is its strips' total.
pub data Band { columns: Span, rows: Span, shift: Shift, gain: i128 }

// The hash that marks a strip of the new frame as belonging to a band.
const reserved: u32 = 1

// What it's worth to scroll one strip. A band has to put right more than it leaves wrong, or the
// blank lines that fit by chance would draw it across a pane that scrolled by another distance.
fn strip_gain(before: u32, moved: u32, after: u32) -> Int {
  if moved != after { -1 } else { Int(before != after) }
}

// Takes turns choosing the best rows for the columns and the best columns for the rows. No turn can
// lower the gain, and two of each are enough for a pane.
pub fn grown_band(columns: [Column], height: Extent, seed: Match) -> Band? {
  shift = seed.shift
  reachable = Span { start: max(-shift, 0), end: min(height - shift, height) }
  var band = Band {
    columns: Span { start: seed.column, end: seed.column + 1 },
    rows: reachable,
    shift,
    gain: 0,
  }

  for _ in 0..2 {
    (rows, _) =
      try best_span(row_gains(columns[band.columns.start..band.columns.end], reachable, shift))
    band.rows = Span { start: reachable.start + rows.start, end: reachable.start + rows.end }
    (band.columns, band.gain) =
      try best_span(columns.map(column => column_gain(column, band.rows, shift)))
  }

  band
}

fn row_gains(columns: [Column], rows: Span, shift: Shift) -> List<Int> {
  var gains = List.filled(rows.end - rows.start, 0)
  for at, column in columns {
    before = column.before[rows.start..rows.end]
    moved = column.before[rows.start + shift..rows.end + shift]
    after = column.after[rows.start..rows.end]
    for y in 0..gains.size { gains[y] += strip_gain(before[y], moved[y], after[y]) }
  }

  gains
}

fn column_gain(column: Column, rows: Span, shift: Shift) -> Int {
  before = column.before[rows.start..rows.end]
  moved = column.before[rows.start + shift..rows.end + shift]
  after = column.after[rows.start..rows.end]
  var gain = 0
  for y in 0..after.size { gain += strip_gain(before[y], moved[y], after[y]) }
  gain
}

// Returns the span with the largest total, without any ends that add nothing, and that total.
// Returns none if no gain is positive.
pub fn best_span(gains: [Int]) -> (Span, i128)? {
  var best: Span? = none, best_total: i128 = 0, start = 0, total: i128 = 0
  for at, gain in gains {
    if total <= 0 { (start, total) = (at, 0) }
    total += gain
    if total > best_total { (best, best_total) = (Span { start, end: at + 1 }, total) }
  }

  (try best, best_total)
}

// How many of the band's strips would still need uploading after it's scrolled.
pub fn Band.wrong_strips(self, columns: [Column], height: Extent) -> Int {
  var count = 0
  for column in columns[@columns.start..@columns.end] {
    moved = column.before[@rows.start + @shift..@rows.end + @shift]
    for y, strip in column.after[@rows.start..@rows.end] { count += Int(strip != moved[y]) }
  }

  count
}

// Keeps later bands out of this one.
pub fn Band.reserve(self, edit columns: [Column], layout: Layout) {
  for at in @columns.start..@columns.end {
    columns[at].after[@rows.start..@rows.end].fill(reserved)
  }
}

pub fn unreserved(matches: [Match], columns: [Column], height: Extent) -> List<Match> {
  matches.filter(found => columns[found.column].after[found.top] != reserved)
}

// Each side may move by up to a tile, in or out.
pub fn fitted_to_pane(frames: Frames, scroll: Move) -> Move {
  to = scroll.to
  left_inner = min(to.left + tile_size, to.right)
  left_gains = pixel_gains(frames, scroll, max(to.left - tile_size, 0), left_inner)
  left = left_inner - best_reach(left_gains.reversed())

  right_inner = max(to.right - tile_size, to.left)
  right_outer = min(to.right + tile_size, frames.layout.width)
  right = right_inner + best_reach(pixel_gains(frames, scroll, right_inner, right_outer))

  if left < right { Move.vertical(Rect { ..to, left, right }, scroll.from_top) } else { scroll }
}

// For each column of pixels from `left` up to `right`: the bytes that scrolling it would put right,
// less those that it would leave wrong.
fn pixel_gains(frames: Frames, scroll: Move, left: Extent, right: Extent) -> List<Int> {
  layout = frames.layout
  var gains = List.filled((right - left) * layout.bytes_per_pixel, 0)
  for row in 0..scroll.to.height() {
    before = layout.pixels(frames.before, left, right, scroll.to.top + row)
    moved = layout.pixels(frames.before, left, right, scroll.from_top + row)
    after = layout.pixels(frames.after, left, right, scroll.to.top + row)
    for at in 0..gains.size {
      gains[at] += if moved[at] != after[at] { -1 } else { Int(before[at] != after[at]) }
    }
  }

  List.filled_by(right - left, x => gains[layout.column(x)..layout.column(x + 1)].sum())
}

// The fewest gains from the start that give the largest total.
fn best_reach(gains: [Int]) -> Size {
  var best: Size = 0, best_total: i128 = 0, total: i128 = 0
  for at, gain in gains {
    total += gain
    if total > best_total { (best, best_total) = (at + 1, total) }
  }

  best
}
