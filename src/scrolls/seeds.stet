// Picks the next band to try, by growing a match at each of the most popular shifts.

import parallel
import ../copies { shifts_to_try }
import ../damage { TileRow, tile_size }
import ../geometry { Extent, Span }
import ./bands { Band, fits, grown_band, widest_band }
import ./matches { Match, is_within }
import ./signatures { have_columns }

// Returns the band and its gain.
pub fn best_band(
  tile_rows: [TileRow],
  columns: Span,
  height: Extent,
  matches: [Match],
) -> (Band, Int)? {
  proved require tile_rows.size == height.ceil_div(tile_size), have_columns(tile_rows, columns.end)
  proved require every found in matches { is_within(found, columns, height) }
  claim never panics
  claim if result is some((band, _)) { fits(band, height) and columns.contains(band.columns) }

  seeds = popular_seeds(matches, height)
  bands = parallel.map(seeds, seed => {
    column = Span { start: seed.column, end: seed.column + 1 }
    grown_band(tile_rows, widest_band(columns, height, seed.shift), column)
  })

  // One that's filled from far away may be reading another view of the same text. Two views can't
  // be copied from each other, so it has to do much better than a pane's own scroll.
  bands
    .filter_map(band => band)
    .max_by(((band, gain)) => if band.shift.abs() <= band.rows.size() { gain } else { gain / 2 })
}

data Tally { fixed: u32, longest: Match }

// The longest match at each of the shifts that would fix the most. Ties go to the earliest.
fn popular_seeds(matches: [Match], height: Extent) -> List<Match> {
  proved require every found in matches { -height < found.shift < height }
  claim never panics
  claim every seed in result { matches.has(seed) }

  if matches.is_empty() { return [] }

  // Only a frame with over 2^36 pixels could fill a total, and then some shifts just tie.
  var totals = List.filled(2 * height, u32(0))
  for found in matches {
    edit total = totals[Int(found.shift) + height]
    total = total.saturating_add(found.fixed)
  }

  var popular = List<Tally>()
  for found in matches {
    invariant every other in popular { matches.has(other.longest) }

    fixed = totals[Int(found.shift) + height]
    if popular.size == shifts_to_try and fixed < popular[shifts_to_try - 1].fixed { continue }

    if popular.find_where(other => other.longest.shift == found.shift) is some(at) {
      if found.fixed > popular[at].longest.fixed { popular[at].longest = found }
    } else {
      popular.insert(popular.count(other => other.fixed >= fixed), Tally { fixed, longest: found })
      popular.truncate(shifts_to_try)
    }
  }

  popular.map(tally => tally.longest)
}
