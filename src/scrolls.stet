// Guesses which areas scrolled. Nothing here has to be right, since whatever a scroll leaves wrong
// is uploaded afterward.

import ./bands { Band, grown_band }
import ./geometry { Frames, Rect, bounds }
import ./matches { Match, find_matches }
import ./signatures { Column, damaged_columns, hash_clean_tiles }
import ./steps { Scroll }

pub fn find_scrolls(frames: Frames, damage: [Rect]) -> List<Scroll> {
  height = frames.layout.height
  var columns = damaged_columns(frames, damage, bounds(damage) else return [])
  matches = find_matches(columns, height)
  if matches.is_empty() { return [] }

  hash_clean_tiles(edit columns, frames)
  band = best_band(columns, height, matches) else return []
  to = Rect {
    left: columns[band.columns.start].left,
    top: band.rows.start,
    right: columns[band.columns.end - 1].right,
    bottom: band.rows.end,
  }

  [Scroll { to, from_top: to.top + band.shift }]
}

// Repeated content, such as a table's stripes, matches at several shifts. So the most popular few
// are all tried, and the one that explains the most wins.
const shifts_to_try = 6

data Tally { fixed: Int, longest: Match }

fn best_band(columns: [Column], height: Size, matches: [Match]) -> Band? {
  var tallies = Map<Int, Tally>()
  for found in matches {
    edit tally = tallies.get_or_insert(found.shift, Tally { fixed: 0, longest: found })
    tally.fixed += found.fixed
    if found.fixed > tally.longest.fixed { tally.longest = found }
  }

  popular = tallies.values().sorted_by(tally => -tally.fixed)
  bands = popular.first_items(shifts_to_try)
    .filter_map(tally => grown_band(columns, height, tally.longest))
  bands.max_by(band => band.gain)
}
