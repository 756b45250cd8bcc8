// The plain version of scrolls.stet, seeds.stet and edges.stet, in src/scrolls.

import ../../src/costs { Costs }
import ../../src/geometry { Extent, Frames, Layout, Rect, bounds }
import ../../src/steps { Move, copy_step }
import ../model { rect }
import ./bands { Band, grown_band }
import ./blocks { whole_blocks }
import ./damage { tile_size }
import ./gaps { panes_of, wrong_boxes }
import ./matches { Column, Match, damaged_columns, find_matches, hash_clean_tiles }

// Each scroll takes another search, so this bounds the time spent on a frame that was shuffled.
const max_scrolls = 16

// Returns the scrolls for a list of at most `limit` steps, in the order to apply them. `uploads` is
// what would cover the damage without any.
pub fn find_scrolls(
  frames: Frames,
  damage: [Rect],
  uploads: [Rect],
  costs: Costs,
  block_size: Int,
  limit: Extent,
) -> List<Move> {
  if costs.of_uploads(uploads) <= costs.per_scroll { return [] }

  height = frames.layout.height
  changed = bounds(damage) else return []
  var columns = damaged_columns(frames, damage, changed)
  var matches = find_matches(columns, height)
  if matches.is_empty() { return [] }

  hash_clean_tiles(edit columns, frames)
  var scrolls = List<Move>(), chances = 1
  for _ in 0..max_scrolls {
    count = scrolls.size
    if count == min(limit.ceil_div(2), max_scrolls) { break }
    band = best_band(columns, height, matches) else break
    panes = panes_of(band, columns, costs, min(limit / 2, max_scrolls) - count)
    for at, pane in panes {
      var scroll = fitted_to_pane(frames, scroll_of(pane, columns)), others = copy scrolls
      for edit other in others {
        if other.to.left < scroll.to.left {
          pull_apart(frames, edit other, edit scroll)
        } else {
          pull_apart(frames, edit scroll, edit other)
        }
      }

      taken = others.map(other => other.to)
      waiting = panes[at + 1..].map(later => scroll_of(later, columns).to)
      scroll = lengthened(frames, scroll, taken + waiting)
      (place, spoiled) = best_place(others, scroll)

      credited = whole_blocks(scroll.to, if spoiled > 0 { 1 } else { block_size }, frames.layout)
      wrong = wrong_boxes(pane, columns).sum(box => box.height()) * tile_size
      saved = credited.total_overlap(uploads) - spoiled - scroll.to.total_overlap(taken) - wrong
      dropped = i128(uploads.count(area => credited.contains(area)))
      saving = saved * costs.per_uploaded_pixel + dropped * costs.per_upload
      if saving > costs.of_step(copy_step(scroll)) {
        others.insert(place, scroll)
        scrolls = others
      }

      strips = Rect { ..pane.strips, top: scroll.to.top, bottom: scroll.to.bottom }
      tried = Band { ..pane, strips }
      tried.reserve(edit columns)
      matches.retain(found => not tried.rules_out(found))
    }

    // Later bands gain even less, so they're unlikely to pay. One more is tried if it may share a
    // shift.
    strip_price = tile_size * i128(costs.per_uploaded_pixel)
    if scrolls.size == count and band.gain * strip_price <= costs.per_scroll {
      alike = matches.filter(found => {
        found.shift == band.shift or scrolls.any(scroll => scroll.shift().1 == found.shift)
      })

      if chances == 0 or alike.sum(found => found.fixed) * strip_price <= costs.per_scroll { break }
      chances -= 1
    }
  }

  scrolls
}

fn scroll_of(band: Band, columns: [Column]) -> Move {
  (left, right) = (columns[band.strips.left].left, columns[band.strips.right - 1].right)
  Move.vertical(Rect { ..band.strips, left, right }, band.strips.top + band.shift)
}

// One scroll can overwrite what a later one reads. Returns the place in the list where a new one
// would spoil the fewest pixels in that way, and how many.
fn best_place(scrolls: [Move], added: Move) -> (Size, i128) {
  var spoiled = added.to.total_overlap(scrolls.map(later => later.source()))
  var best = (Size(0), spoiled)
  for at, passed in scrolls {
    spoiled += passed.to.overlap(added.source()) - added.to.overlap(passed.source())
    if spoiled < best.1 { best = (at + 1, spoiled) }
  }

  best
}

// Repeated content, such as a table's stripes, matches at several shifts. So the most popular few
// are all tried, and the one that explains the most wins.
const shifts_to_try = 6

data Tally { fixed: i128, longest: Match }

fn best_band(columns: [Column], height: Extent, matches: [Match]) -> Band? {
  var tallies = Map<Int, Tally>()
  for at, found in matches {
    edit tally = tallies.get_or_insert(found.shift, Tally { fixed: 0, longest: found })
    tally.fixed += found.fixed
    if found.fixed > tally.longest.fixed { tally.longest = found }
  }

  popular = tallies.values().sorted_by(tally => -tally.fixed)
  bands = popular.first_items(shifts_to_try).filter_map(tally => {
    Match { column, shift, .. } = tally.longest
    limits = rect(0, max(-shift, 0), columns.size, min(height - shift, height))
    grown_band(columns, Rect { ..limits, left: column, right: column + 1 }, limits, shift)
  })

  // A band that's further from its source than it is high counts for half.
  bands.max_by(band => band.gain / (1 + i128(band.shift.abs() > band.strips.height())))
}

// If two scrolls have the same shift, and overlap by up to two tiles, each side moves in by up to
// that much, to where they gain the most together.
fn pull_apart(frames: Frames, edit left: Move, edit right: Move) {
  if left.shift() != right.shift() or left.to.overlap(right.to) == 0 { return }

  start = max(left.to.right - 2 * tile_size, left.to.left + 1)
  end = min(right.to.left + 2 * tile_size, right.to.right - 1)
  if right.to.left < start or end < left.to.right { return }

  rightward = pixel_gains(frames, left, start, left.to.right)
  leftward = pixel_gains(frames, right, right.to.left, end).reversed()
  reaches = List.filled_by(left.to.right + 1 - right.to.left, x => {
    border = right.to.left + x
    (best_reach(rightward[..border - start]), best_reach(leftward[..end - border]))
  })

  best = reaches.max_by(it => rightward[..it.0].sum() + leftward[..it.1].sum())
    else panic("they overlap")
  left = left.onto(Rect { ..left.to, right: start + best.0 })
  right = right.onto(Rect { ..right.to, left: end - best.1 })
}

// Goes up and then down, over rows that the scroll would leave right, to the last that changed. It
// stops at a row that's taken, or after more than 64 that didn't change.
fn lengthened(frames: Frames, scroll: Move, taken: [Rect]) -> Move {
  (layout, left, right) = (frames.layout, scroll.to.left, scroll.to.right)
  var to = scroll.to
  for (first, step) in [(to.top - 1, -1), (to.bottom, 1)] {
    for done in 0..layout.height {
      y = first + done * step
      from_y = y + scroll.shift().1
      if min(y, from_y) < 0 or max(y, from_y) >= layout.height { break }

      (row, wanted) = (rect(left, y, right, y + 1), layout.pixels(frames.after, left, right, y))
      if layout.pixels(frames.before, left, right, from_y) != wanted { break }
      if max(to.top - row.bottom, row.top - to.bottom) > 64 or row.total_overlap(taken) > 0 {
        break
      }

      if layout.pixels(frames.before, left, right, y) != wanted { to = to.joined(row) }
    }
  }

  scroll.onto(to)
}

// Each side may move by up to a tile, in or out.
pub fn fitted_to_pane(frames: Frames, scroll: Move) -> Move {
  to = scroll.to
  left_inner = min(to.left + tile_size, to.right)
  left_gains = pixel_gains(frames, scroll, max(to.left - tile_size, 0), left_inner)
  left = left_inner - best_reach(left_gains.reversed())

  right_inner = max(to.right - tile_size, to.left)
  right_outer = min(to.right + tile_size, frames.layout.width)
  right = right_inner + best_reach(pixel_gains(frames, scroll, right_inner, right_outer))

  if left < right { Move.vertical(Rect { ..to, left, right }, scroll.from_top) } else { scroll }
}

// For each column of pixels from `left` up to `right`: the bytes that scrolling it would put right,
// less those that it would leave wrong.
fn pixel_gains(frames: Frames, scroll: Move, left: Extent, right: Extent) -> List<Int> {
  layout = frames.layout
  var gains = List.filled((right - left) * layout.bytes_per_pixel, 0)
  for row in 0..scroll.to.height() {
    before = layout.pixels(frames.before, left, right, scroll.to.top + row)
    moved = layout.pixels(frames.before, left, right, scroll.from_top + row)
    after = layout.pixels(frames.after, left, right, scroll.to.top + row)
    for at in 0..gains.size {
      gains[at] += if moved[at] != after[at] { -1 } else { Int(before[at] != after[at]) }
    }
  }

  List.filled_by(right - left, x => gains[layout.column(x)..layout.column(x + 1)].sum())
}

// The fewest gains from the start that give the largest total.
fn best_reach(gains: [Int]) -> Size {
  var best: Size = 0, best_total: i128 = 0, total: i128 = 0
  for at, gain in gains {
    total += gain
    if total > best_total { (best, best_total) = (at + 1, total) }
  }

  best
}
