// Guesses which areas scrolled. Nothing here has to be right, since whatever a scroll leaves wrong
// is uploaded afterward.

import ../copies { best_place, credited_area }
import ../costs { Costs }
import ../damage { TileRow, tile_size }
import ../geometry { Frames, Layout, Rect, Span, max_extent }
import ../marking { have_same_marks }
import ../meaning { are_inside }
import ../settings { Settings, max_copies }
import ../steps { Move, copy_step }
import ./bands { Band, fits, widest_band }
import ./edges { fitted_to_pane, lengthened, pulled_apart }
import ./gaps { panes_of }
import ./matches { Match, is_within }
import ./outcomes { Outcomes }
import ./seeds { best_band }
import ./signatures { has_columns, hash_clean_rows, have_columns }

spec fn are_scrolls(scrolls: [Move], layout: Layout) -> Bool {
  are_inside(scrolls, layout) and every scroll in scrolls { scroll.is_vertical() }
}

// Returns the scrolls in the order to apply them. `columns` holds all of the damage, and `uploads`
// is what would cover it without any scrolls. This spoils the hashes.
pub fn find_scrolls(
  frames: Frames,
  edit tile_rows: [TileRow],
  columns: Span,
  take matches: List<Match>,
  uploads: [Rect],
  settings: Settings,
) -> List<Move> {
  proved require tile_rows.size == frames.layout.height.ceil_div(tile_size)
  proved require columns.end <= frames.layout.width.ceil_div(tile_size)
  proved require matches.is_empty() or every tile_row in tile_rows {
    tile_row.hashes.is_empty() or has_columns(tile_row, columns.end)
  }

  proved require uploads.size <= max_extent
  proved require every found in matches { is_within(found, columns, frames.layout.height) }
  claim never panics
  claim result.size <= settings.copy_limit(), are_scrolls(result, frames.layout)
  claim have_same_marks(tile_rows, old tile_rows)

  costs = settings.costs
  if matches.is_empty() or costs.of_uploads(uploads) <= costs.per_scroll { return [] }

  hash_clean_rows(edit tile_rows, frames, columns)

  var search = Search { frames, settings, columns, uploads, matches }, dead_ends = 0
  for _ in 0..max_copies {
    // A band that has been tried spoils its hashes, but never the marks.
    invariant search.suits(tile_rows), have_same_marks(tile_rows, old tile_rows)

    if search.is_full() { break }
    (band, gain) = best_band(tile_rows, columns, frames.layout.height, search.matches) else break
    has_paid = search.try_band(edit tile_rows, band, gain)

    // A large band may not pay where a smaller one would, so only a small one is a dead end.
    if has_paid or is_worth_a_step(gain, costs) { continue }
    dead_ends += 1
    if dead_ends == max_dead_ends or not search.may_have_missed_a_pane(band) { break }
  }

  search.scrolls
}

// Bands come in order of their gain, so those after a dead end are unlikely to pay. Going on past
// each one would double the time for a jump in prose.
const max_dead_ends = 2

// Whether uploading so many strips would cost more than a scroll's own price.
inline fn is_worth_a_step(strip_count: i128, costs: Costs) -> Bool {
  strip_count * tile_size * costs.per_uploaded_pixel > costs.per_scroll
}

// What `find_scrolls` was given, with the matches that are left and the scrolls found so far.
data Search {
  frames: Frames,
  settings: Settings,
  columns: Span,
  uploads: [Rect],
  matches: List<Match>,
  scrolls: List<Move> = [],
}

spec fn Search.suits(self, tile_rows: [TileRow]) -> Bool {
  layout = @frames.layout
  tile_rows.size == layout.height.ceil_div(tile_size)
    and @columns.end <= layout.width.ceil_div(tile_size)
    and have_columns(tile_rows, @columns.end)
    and @uploads.size <= max_extent
    and @scrolls.size <= @settings.copy_limit()
    and are_scrolls(@scrolls, layout)
    and every found in @matches { is_within(found, @columns, layout.height) }
}

fn Search.is_full(self) -> Bool { @scrolls.size == @settings.copy_limit() }

// Each shift is grown from just one match, so another pane may be left at a scroll's shift, or at
// this band's. Returns whether the matches at those are worth a step.
fn Search.may_have_missed_a_pane(self, band: Band) -> Bool {
  shifts = @scrolls.map(scroll => scroll.shift().1) + [band.shift]
  var fixed: i128 = 0
  for found in @matches {
    if shifts.has(found.shift) { fixed += found.fixed }
  }

  is_worth_a_step(fixed, @settings.costs)
}

// Cuts a band into panes, tries each, and keeps later bands out of them. Returns whether any paid.
fn Search.try_band(edit self, edit tile_rows: [TileRow], band: Band, gain: Int) -> Bool {
  proved require @suits(tile_rows), not @is_full()
  proved require fits(band, @frames.layout.height), @columns.contains(band.columns)
  claim never panics
  claim @suits(tile_rows), have_same_marks(tile_rows, old tile_rows)

  (layout, count) = (@frames.layout, @scrolls.size)
  widest = widest_band(@columns, layout.height, band.shift)
  panes = panes_of(band, gain, widest, tile_rows, @settings.costs, @settings.cut_limit() - count)
  for at, pane in panes {
    invariant @scrolls.size <= count + at

    waiting = panes[at + 1..].map(later => scroll_of(later, layout).to)
    tried = Band { ..pane, rows: @try_pane(tile_rows, pane, waiting) }
    tried.reserve(edit tile_rows)
    @matches.retain(found => not tried.rules_out(found))
  }

  @scrolls.size > count
}

// Fits a band to its pane, and adds its scroll if that pays. `waiting` has the areas of the panes
// that will be tried next. Returns the rows that it was fitted to.
fn Search.try_pane(edit self, tile_rows: [TileRow], pane: Band, waiting: [Rect]) -> Span {
  proved require @suits(tile_rows), not @is_full()
  proved require fits(pane, @frames.layout.height), @columns.contains(pane.columns)
  claim never panics
  claim @scrolls.size <= old @scrolls.size + 1, are_scrolls(@scrolls, @frames.layout)
  claim fits(Band { ..pane, rows: result }, @frames.layout.height)

  var scroll = fitted_to_pane(@frames, scroll_of(pane, @frames.layout)), others = copy @scrolls
  for edit other in others { (other, scroll) = pulled_apart(@frames, other, scroll) }

  taken = others.map(other => other.to)
  scroll = lengthened(@frames, scroll, taken + waiting)
  (place, spoiled) = best_place(others, scroll)
  wrong_strips = i128(Outcomes(pane, tile_rows).wrong_count())
  left_wrong = spoiled + scroll.to.total_overlap(taken) + wrong_strips * tile_size
  credited = credited_area(scroll, spoiled, @settings.block_size, @frames.layout)
  if pays(scroll, credited, left_wrong, @uploads, @settings.costs) {
    others.insert(place, scroll)
    @scrolls = others
  }

  Span { start: scroll.to.top, end: scroll.to.bottom }
}

// Whether a scroll should save more than it costs. It spares the uploads their pixels inside
// `credited`, less those that it leaves wrong, and does away with any upload that's wholly inside.
fn pays(scroll: Move, credited: Rect, left_wrong: i128, uploads: [Rect], costs: Costs) -> Bool {
  proved require uploads.size <= max_extent, left_wrong.abs() <= 1 << 71
  claim never panics

  covered = credited.total_overlap(uploads)
  prove 0 <= covered <= 1 << 93
  dropped = i128(uploads.count(area => credited.contains(area)))
  (covered - left_wrong) * costs.per_uploaded_pixel + dropped * costs.per_upload
    > costs.of_step(copy_step(scroll))
}

fn scroll_of(band: Band, layout: Layout) -> Move {
  proved require fits(band, layout.height), band.columns.end <= layout.width.ceil_div(tile_size)
  claim never panics
  claim result.is_inside(layout), result.is_vertical()

  to = Rect {
    left: band.columns.start * tile_size,
    top: band.rows.start,
    right: min(band.columns.end * tile_size, layout.width),
    bottom: band.rows.end,
  }

  Move.vertical(to, to.top + band.shift)
}
