// Guesses which areas scrolled. Nothing here has to be right, since whatever a scroll leaves wrong
// is uploaded afterward.

import ./bands { Band, grown_band, is_reserved }
import ./costs { Costs }
import ./damage { tile_size }
import ./edges { fitted_to_pane }
import ./geometry { Frames, Rect, bounds }
import ./matches { Match, find_matches }
import ./signatures { Column, are_columns_of, damaged_columns, hash_clean_tiles }
import ./steps { Scroll }

// Each scroll takes another search, so this bounds the time spent on a frame that was shuffled.
const max_scrolls = 16

// Returns up to `limit` scrolls, in the order to apply them. `uploads` is what would cover the
// damage without any.
pub fn find_scrolls(
  frames: Frames,
  damage: [Rect],
  uploads: [Rect],
  costs: Costs,
  limit: Size,
) -> List<Scroll> {
  claim result.size <= limit
  claim every scroll in result { scroll.is_inside(frames.layout) }

  if costs.of_uploads(uploads) <= costs.per_scroll { return [] }

  height = frames.layout.height
  var columns = damaged_columns(frames, damage, bounds(damage) else return [])
  var matches = find_matches(columns, height)
  if matches.is_empty() { return [] }

  hash_clean_tiles(edit columns, frames)
  var scrolls = List<Scroll>()
  for _ in 0..min(limit, max_scrolls) {
    invariant are_columns_of(columns, frames.layout)
    invariant every scroll in scrolls { scroll.is_inside(frames.layout) }

    band = best_band(columns, height, matches) else break
    scroll = fitted_to_pane(frames, scroll_of(band, columns))
    (place, spoiled) = best_place(scrolls, scroll)

    // Bands come best first, so once one doesn't pay, the rest are unlikely to.
    covered = uploads.sum(area => i128(area.overlap(scroll.to)))
    saved = covered - spoiled - i128(band.wrong_strips(columns)) * tile_size
    if saved * costs.per_uploaded_pixel <= costs.of_scroll(scroll) { break }

    scrolls.insert(place, scroll)
    band.reserve(edit columns)
    matches.retain(found => not is_reserved(columns, found))
  }

  scrolls
}

fn scroll_of(band: Band, columns: [Column]) -> Scroll {
  to = Rect {
    left: columns[band.columns.start].left,
    top: band.rows.start,
    right: columns[band.columns.end - 1].right,
    bottom: band.rows.end,
  }

  Scroll { to, from_top: to.top + band.shift }
}

// One scroll can overwrite what a later one reads. Returns the place in the list where a new one
// would spoil the fewest pixels in that way, and how many.
fn best_place(scrolls: [Scroll], added: Scroll) -> (Size, i128) {
  var spoiled = scrolls.sum(later => i128(added.to.overlap(later.source())))
  var best = (Size(0), spoiled)
  for at, passed in scrolls {
    spoiled += passed.to.overlap(added.source()) - added.to.overlap(passed.source())
    if spoiled < best.1 { best = (at + 1, spoiled) }
  }

  best
}

// Repeated content, such as a table's stripes, matches at several shifts. So the most popular few
// are all tried, and the one that explains the most wins.
const shifts_to_try = 6

data Tally { fixed: Int, longest: Match }

fn best_band(columns: [Column], height: Size, matches: [Match]) -> Band? {
  claim if result is some(band) {
    band.rows.end <= height and band.rows.end + band.shift <= height
  }

  var tallies = Map<Int, Tally>()
  for found in matches {
    edit tally = tallies.get_or_insert(found.shift, Tally { fixed: 0, longest: found })
    tally.fixed += found.fixed
    if found.fixed > tally.longest.fixed { tally.longest = found }
  }

  popular = tallies.values().sorted_by(tally => -tally.fixed)
  bands = popular.first_items(shifts_to_try)
    .filter_map(tally => grown_band(columns, height, tally.longest))
  bands.max_by(band => band.gain)
}
