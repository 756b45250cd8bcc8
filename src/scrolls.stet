// Guesses which areas scrolled. Nothing here has to be right, since whatever a scroll leaves wrong
// is uploaded afterward.

import parallel
import ./bands { Band, can_score, fits, grown_band, widest_band }
import ./copies { best_place, credited_area, shifts_to_try }
import ./costs { Costs }
import ./damage { TileRow, tile_size }
import ./edges { fitted_to_pane, lengthened, pulled_apart }
import ./gaps { panes_of }
import ./geometry { Extent, Frames, Layout, Rect, Span, max_extent }
import ./marking { have_same_marks }
import ./matches { Match, is_within }
import ./meaning { are_inside }
import ./outcomes { Outcomes }
import ./settings { Settings, max_copies }
import ./signatures { has_columns, hash_clean_rows, have_columns }
import ./steps { Move, copy_step }

spec fn are_scrolls(scrolls: [Move], layout: Layout) -> Bool {
  are_inside(scrolls, layout) and every scroll in scrolls { scroll.is_vertical() }
}

// Returns the scrolls in the order to apply them. `columns` holds all of the damage, and `uploads`
// is what would cover it without any scrolls. This spoils the hashes.
pub fn find_scrolls(
  frames: Frames,
  edit tile_rows: [TileRow],
  columns: Span,
  take matches: List<Match>,
  uploads: [Rect],
  settings: Settings,
) -> List<Move> {
  proved require tile_rows.size == frames.layout.height.ceil_div(tile_size)
  proved require columns.end <= frames.layout.width.ceil_div(tile_size)
  proved require matches.is_empty() or every tile_row in tile_rows {
    tile_row.hashes.is_empty() or has_columns(tile_row, columns.end)
  }

  proved require uploads.size <= max_extent
  proved require every found in matches { is_within(found, columns, frames.layout.height) }
  claim never panics
  claim result.size <= settings.copy_limit(), are_scrolls(result, frames.layout)
  claim have_same_marks(tile_rows, old tile_rows)

  costs = settings.costs
  if matches.is_empty() or costs.of_uploads(uploads) <= costs.per_scroll { return [] }

  hash_clean_rows(edit tile_rows, frames, columns)

  var scrolls = List<Move>(), has_second_chance = true
  for _ in 0..max_copies {
    invariant scrolls.size <= settings.copy_limit(), are_scrolls(scrolls, frames.layout)
    invariant have_same_marks(tile_rows, old tile_rows), have_columns(tile_rows, columns.end)
    invariant every found in matches { is_within(found, columns, frames.layout.height) }

    if scrolls.size == settings.copy_limit() { break }
    (band, gain) = best_band(tile_rows, columns, frames.layout.height, matches) else break
    widest = widest_band(columns, frames.layout.height, band.shift)
    count = scrolls.size
    panes = panes_of(band, gain, widest, tile_rows, costs, settings.cut_limit() - count)
    for at, pane in panes {
      invariant scrolls.size <= count + at, are_scrolls(scrolls, frames.layout)
      invariant have_same_marks(tile_rows, old tile_rows), have_columns(tile_rows, columns.end)
      invariant every found in matches { is_within(found, columns, frames.layout.height) }

      waiting = panes[at + 1..].map(later => scroll_of(later, frames.layout).to)
      rows = try_pane(edit scrolls, pane, waiting, frames, tile_rows, uploads, settings)
      tried = Band { ..pane, rows }
      tried.reserve(edit tile_rows)
      matches.retain(found => not tried.rules_out(found))
    }

    // A large band may not pay where a smaller one would, so the search goes on. But they come in
    // order of their gain, and once that's worth less than a step, the rest are unlikely to pay.
    if scrolls.size > count or is_worth_a_step(gain, costs) { continue }

    // Each shift is grown from just one match, so another pane may be left at one of these.
    shifts = scrolls.map(scroll => scroll.shift().1) + [band.shift]
    if not has_second_chance or not is_worth_a_step(fixed_at(shifts, matches), costs) { break }
    has_second_chance = false
  }

  scrolls
}

// Whether uploading so many strips would cost more than a scroll's own price.
inline fn is_worth_a_step(strip_count: i128, costs: Costs) -> Bool {
  strip_count * tile_size * costs.per_uploaded_pixel > costs.per_scroll
}

// How many strips the matches at these shifts would put right.
fn fixed_at(shifts: [Int], matches: [Match]) -> i128 {
  var total: i128 = 0
  for found in matches {
    if shifts.has(found.shift) { total += found.fixed }
  }

  total
}

// Fits a band to its pane, and adds its scroll if that pays. `waiting` has the areas of the panes
// that will be tried next. Returns the rows that it was fitted to.
fn try_pane(
  edit scrolls: List<Move>,
  pane: Band,
  waiting: [Rect],
  frames: Frames,
  tile_rows: [TileRow],
  uploads: [Rect],
  settings: Settings,
) -> Span {
  spec layout = frames.layout
  proved require scrolls.size < max_copies, are_scrolls(scrolls, layout), uploads.size <= max_extent
  proved require fits(pane, layout.height), can_score(pane, tile_rows)
  proved require pane.columns.end <= layout.width.ceil_div(tile_size)
  claim never panics
  claim scrolls.size <= old scrolls.size + 1, are_scrolls(scrolls, layout)
  claim fits(Band { ..pane, rows: result }, layout.height)

  var scroll = fitted_to_pane(frames, scroll_of(pane, frames.layout)), others = copy scrolls
  for edit other in others { (other, scroll) = pulled_apart(frames, other, scroll) }

  taken = others.map(other => other.to)
  scroll = lengthened(frames, scroll, taken + waiting)
  (place, spoiled) = best_place(others, scroll)
  wrong_strips = i128(Outcomes(pane, tile_rows).wrong_count())
  left_wrong = spoiled + scroll.to.total_overlap(taken) + wrong_strips * tile_size
  credited = credited_area(scroll, spoiled, settings.block_size, frames.layout)
  if pays(scroll, credited, left_wrong, uploads, settings.costs) {
    others.insert(place, scroll)
    scrolls = others
  }

  Span { start: scroll.to.top, end: scroll.to.bottom }
}

// Whether a scroll should save more than it costs. It spares the uploads their pixels inside
// `credited`, less those that it leaves wrong, and does away with any upload that's wholly inside.
fn pays(scroll: Move, credited: Rect, left_wrong: i128, uploads: [Rect], costs: Costs) -> Bool {
  proved require uploads.size <= max_extent, left_wrong.abs() <= 1 << 71
  claim never panics

  covered = credited.total_overlap(uploads)
  prove 0 <= covered <= 1 << 93
  dropped = i128(uploads.count(area => credited.contains(area)))
  (covered - left_wrong) * costs.per_uploaded_pixel + dropped * costs.per_upload
    > costs.of_step(copy_step(scroll))
}

fn scroll_of(band: Band, layout: Layout) -> Move {
  proved require fits(band, layout.height), band.columns.end <= layout.width.ceil_div(tile_size)
  claim never panics
  claim result.is_inside(layout), result.is_vertical()

  to = Rect {
    left: band.columns.start * tile_size,
    top: band.rows.start,
    right: min(band.columns.end * tile_size, layout.width),
    bottom: band.rows.end,
  }

  Move.vertical(to, to.top + band.shift)
}

data Tally { fixed: u32, longest: Match }

fn best_band(
  tile_rows: [TileRow],
  columns: Span,
  height: Extent,
  matches: [Match],
) -> (Band, Int)? {
  proved require tile_rows.size == height.ceil_div(tile_size), have_columns(tile_rows, columns.end)
  proved require every found in matches { is_within(found, columns, height) }
  claim never panics
  claim if result is some((band, _)) { fits(band, height) and columns.contains(band.columns) }

  seeds = popular_seeds(matches, height)
  bands = parallel.map(seeds, seed => {
    column = Span { start: seed.column, end: seed.column + 1 }
    grown_band(tile_rows, widest_band(columns, height, seed.shift), column)
  })

  // One that's filled from far away may be reading another view of the same text. Two views can't
  // be copied from each other, so it has to do much better than a pane's own scroll.
  bands
    .filter_map(band => band)
    .max_by(((band, gain)) => if band.shift.abs() <= band.rows.size() { gain } else { gain / 2 })
}

// The longest match at each of the shifts that would fix the most. Ties go to the earliest.
fn popular_seeds(matches: [Match], height: Extent) -> List<Match> {
  proved require every found in matches { -height < found.shift < height }
  claim never panics
  claim every seed in result { matches.has(seed) }

  if matches.is_empty() { return [] }

  // Only a frame with over 2^36 pixels could fill a total, and then some shifts just tie.
  var totals = List.filled(2 * height, u32(0))
  for found in matches {
    edit total = totals[Int(found.shift) + height]
    total = total.saturating_add(found.fixed)
  }

  var popular = List<Tally>()
  for found in matches {
    invariant every other in popular { matches.has(other.longest) }

    fixed = totals[Int(found.shift) + height]
    if popular.size == shifts_to_try and fixed < popular[shifts_to_try - 1].fixed { continue }

    if popular.find_where(other => other.longest.shift == found.shift) is some(at) {
      if found.fixed > popular[at].longest.fixed { popular[at].longest = found }
    } else {
      popular.insert(popular.count(other => other.fixed >= fixed), Tally { fixed, longest: found })
      popular.truncate(shifts_to_try)
    }
  }

  popular.map(tally => tally.longest)
}
