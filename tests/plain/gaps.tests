// The plain version of gaps.stet and outcomes.stet, in src/scrolls. As in bands.tests, each strip
// counts as one pixel of its rectangles.

import ../../src/costs { Costs }
import ../../src/geometry { Rect, bounds }
import ../model { rect }
import ./bands { Band, grown_band }
import ./damage { tile_size }
import ./matches { Column }
import ./merge { thinned }

// Cuts the band into at most `room` panes, and returns them from the top, with lone columns last.
pub fn panes_of(band: Band, columns: [Column], costs: Costs, room: Int) -> List<Band> {
  var panes: List<Band> = [band], done = 0
  while done < panes.size < room {
    copy_price = if 2 * (panes.size + 1) <= room { costs.per_scrolled_pixel } else { 0 }
    if parted(panes[done], columns, costs, copy_price) is some((first, second)) {
      panes[done] = first
      panes.push(second)
    } else {
      done += 1
    }
  }

  panes.sorted_by(pane => (pane.strips.width() == 1, pane.strips.top))
}

fn parted(band: Band, columns: [Column], costs: Costs, copy_price: Int) -> (Band, Band)? {
  uploads = thinned(wrong_boxes(band, columns), costs.affordable_waste() / tile_size, 16)
  (upright, level) = fixed_lines(band, columns)
  var best: (Rect, Rect)? = none, most = 0
  for lines in [upright, level] {
    for at in 1..lines.size {
      (first, second) = (try bounds(lines[..at]), try bounds(lines[at..]))
      whole = first.joined(second)
      var saving = left_out(whole, first, second) * tile_size * copy_price
      for area in uploads {
        spared = left_out(area, first, second) * tile_size
        if spared > 0 {
          saving += spared * costs.per_uploaded_pixel + costs.per_upload
        }
      }

      if saving > most { (best, most) = ((first, second), saving) }
    }
  }

  least = band.strips.pixel_count() * tile_size * costs.per_scrolled_pixel / 8 + costs.per_scroll
  if most <= least / 2 { return none }

  (first, second) = try best
  (x, y) = ((first.right + second.left) / 2, (first.bottom + second.top) / 2)
  (first_limits, second_limits) = if first.right <= second.left {
    (Rect { ..band.limits, right: x }, Rect { ..band.limits, left: x })
  } else {
    (Rect { ..band.limits, bottom: y }, Rect { ..band.limits, top: y })
  }

  one = try grown_band(columns, first, first_limits, band.shift)
  other = try grown_band(columns, second, second_limits, band.shift)
  gained = (one.gain + other.gain - band.gain) * tile_size * costs.per_uploaded_pixel
  if gained + most > least { (one, other) } else { none }
}

// How many of an area's strips are in the box around two parts, but in neither of them.
fn left_out(area: Rect, first: Rect, second: Rect) -> Int {
  area.overlap(first.joined(second)) - area.overlap(first) - area.overlap(second)
}

// The band's strips that have this gain, column by column.
fn strips_with(gain: Int, band: Band, columns: [Column]) -> List<Rect> {
  var strips = List<Rect>()
  for x in band.strips.left..band.strips.right {
    for at, found in band.gains_in(columns[x]) {
      y = band.strips.top + at
      if found == gain { strips.push(rect(x, y, x + 1, y + 1)) }
    }
  }

  strips
}

// The box around the strips that have each key, in order of the keys.
fn boxes_by(strips: [Rect], key: fn(Rect) -> (Int, Int)) -> List<Rect> {
  var boxes = Map<(Int, Int), Rect>()
  for strip in strips {
    boxes[key(strip)] = strip.joined(boxes.get(key(strip)) else strip)
  }

  boxes.entry_list().sorted_by(entry => entry.key).map(entry => entry.value)
}

fn wrong_tiles(band: Band, columns: [Column]) -> List<Rect> {
  boxes_by(strips_with(-1, band, columns), strip => (strip.top / tile_size, strip.left))
}

// Whether the band leaves a tile right in some of these columns, in the same row of tiles as
// `tile`.
fn has_right_tile(band: Band, wrong: [Rect], tile: Rect, start: Int, end: Int) -> Bool {
  count = wrong.count(it => it.top / tile_size == tile.top / tile_size and start <= it.left < end)
  count < min(end, band.strips.right) - max(start, band.strips.left)
}

// What would still be wrong in each tile, once the band's sides were fitted.
pub fn wrong_boxes(band: Band, columns: [Column]) -> List<Rect> {
  (wrong, left, right) = (wrong_tiles(band, columns), band.strips.left, band.strips.right)
  wrong.filter(tile => {
    (left < tile.left and tile.right < right) or not has_right_tile(band, wrong, tile, left, right)
  })
}

// The boxes around what the band puts right in each column that divides no panes, and in each
// group of four rows.
fn fixed_lines(band: Band, columns: [Column]) -> (List<Rect>, List<Rect>) {
  (fixed, wrong) = (strips_with(1, band, columns), wrong_tiles(band, columns))
  seams = wrong.filter(tile => {
    has_right_tile(band, wrong, tile, tile.left - 2, tile.left)
      and has_right_tile(band, wrong, tile, tile.right, tile.right + 2)
  })

  upright = boxes_by(fixed, strip => (strip.left, 0))
    .filter(box => seams.count(seam => seam.left == box.left) < 4)
  (upright, boxes_by(fixed, strip => (strip.top / 4, 0)))
}
