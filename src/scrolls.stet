// Guesses which areas scrolled. Nothing here has to be right, since whatever a scroll leaves wrong
// is uploaded afterward.

import ./bands { Band, fits, grown_band, unreserved }
import ./costs { Costs }
import ./damage { tile_size }
import ./edges { fitted_to_pane }
import ./geometry { Extent, Frames, Layout, Rect, bounds, max_extent }
import ./matches { Match, find_matches, is_within }
import ./signatures { Column, are_columns_of, damaged_columns, hash_clean_tiles, have_height }
import ./steps { Scroll }

// Each scroll takes another search, so this bounds the time spent on a frame that was shuffled.
const max_scrolls = 16

// Returns up to `limit` scrolls, in the order to apply them. `uploads` is what would cover the
// damage without any.
pub fn find_scrolls(
  frames: Frames,
  damage: [Rect],
  uploads: [Rect],
  costs: Costs,
  limit: Extent,
) -> List<Scroll> {
  proved require uploads.size <= max_extent, every box in damage { frames.layout.contains(box) }
  claim result.size <= limit
  claim every scroll in result { scroll.is_inside(frames.layout) }

  if costs.of_uploads(uploads) <= costs.per_scroll { return [] }

  height = frames.layout.height
  changed = bounds(damage) else return []
  prove Rect { left: 0, top: 0, right: frames.layout.width, bottom: height }.contains(changed)
  var columns = damaged_columns(frames, damage, changed)
  var matches = find_matches(columns, height)
  if matches.is_empty() { return [] }

  hash_clean_tiles(edit columns, frames)
  var scrolls = List<Scroll>()
  for _ in 0..min(limit, max_scrolls) {
    band = best_band(columns, height, matches) else break
    scroll = fitted_to_pane(frames, scroll_of(band, columns, frames.layout))
    (place, spoiled) = best_place(scrolls, scroll)

    // Bands come best first, so once one doesn't pay, the rest are unlikely to.
    covered = scroll.to.total_overlap(uploads)
    prove 0 <= covered <= 1 << 93, -(1 << 70) <= spoiled <= 1 << 70
    saved = covered - spoiled - i128(band.wrong_strips(columns, height)) * tile_size
    if saved * costs.per_uploaded_pixel <= costs.of_step(:scroll(scroll)) { break }

    scrolls.insert(place, scroll)
    band.reserve(edit columns, frames.layout)
    matches = unreserved(matches, columns, height)
  }

  scrolls
}

fn scroll_of(band: Band, columns: [Column], layout: Layout) -> Scroll {
  proved require are_columns_of(columns, layout), fits(band, columns.size, layout.height)
  claim result.is_inside(layout)

  to = Rect {
    left: columns[band.columns.start].left,
    top: band.rows.start,
    right: columns[band.columns.end - 1].right,
    bottom: band.rows.end,
  }

  Scroll { to, from_top: to.top + band.shift }
}

// One scroll can overwrite what a later one reads. Returns the place in the list where a new one
// would spoil the fewest pixels in that way, and how many.
fn best_place(scrolls: [Scroll], added: Scroll) -> (Size, i128) {
  proved require scrolls.size <= max_scrolls
  proved require every scroll in scrolls + [added] {
    scroll.from_top + scroll.to.height() <= max_extent
  }

  claim result.0 <= scrolls.size, -(1 << 70) <= result.1 <= 1 << 70

  var spoiled = added.to.total_overlap(scrolls.map(later => later.source()))
  var best = (Size(0), spoiled)
  for at, passed in scrolls {
    spoiled += passed.to.overlap(added.source()) - added.to.overlap(passed.source())
    if spoiled < best.1 { best = (at + 1, spoiled) }
  }

  best
}

// Repeated content, such as a table's stripes, matches at several shifts. So the most popular few
// are all tried, and the one that explains the most wins.
const shifts_to_try = 6

data Tally { fixed: i128, longest: Match }

fn best_band(columns: [Column], height: Extent, matches: [Match]) -> Band? {
  proved require columns.size <= max_extent, have_height(columns, height)
  proved require every found in matches { is_within(found, columns.size, height) }
  claim if result is some(band) { fits(band, columns.size, height) }

  var tallies = Map<Int, Tally>()
  for at, found in matches {
    invariant every _, tally in tallies {
      0 <= tally.fixed <= at * max_extent and is_within(tally.longest, columns.size, height)
    }

    edit tally = tallies.get_or_insert(found.shift, Tally { fixed: 0, longest: found })
    tally.fixed += found.fixed
    if found.fixed > tally.longest.fixed { tally.longest = found }
  }

  popular = tallies.values().sorted_by(tally => -tally.fixed)
  bands = popular.first_items(shifts_to_try)
    .filter_map(tally => grown_band(columns, height, tally.longest))
  bands.max_by(band => band.gain)
}
