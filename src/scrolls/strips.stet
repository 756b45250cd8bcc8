// A strip is one row of one tile. The search for scrolls measures areas in those, and not in
// pixels.

import ../geometry { Rect, Span }
import ../merge { thinned }

// The strips in some columns of tiles, and some rows of pixels.
pub data Strips { columns: Span, rows: Span }

pub fn Strips.count(self) -> Int { @columns.size() * @rows.size() }

pub fn Strips.contains(self, other: Strips) -> Bool {
  @columns.contains(other.columns) and @rows.contains(other.rows)
}

pub spec fn Strips.contains_all(self, others: [Strips]) -> Bool {
  every other in others { @contains(other) }
}

// How many strips are in both.
pub fn Strips.overlap(self, other: Strips) -> Int {
  claim 0 <= result < 1 << 62

  @columns.overlap(other.columns) * @rows.overlap(other.rows)
}

// The smallest box of strips that holds both.
pub fn Strips.joined(self, other: Strips) -> Strips {
  Strips { columns: @columns.joined(other.columns), rows: @rows.joined(other.rows) }
}

// Merges boxes of strips as `thinned` would in a picture that had one pixel for each strip.
pub fn thinned_strips(boxes: [Strips], affordable_waste: Int, goal: Size) -> List<Strips> {
  proved require affordable_waste >= 0

  areas = boxes.map(box => Rect {
    left: box.columns.start,
    top: box.rows.start,
    right: box.columns.end,
    bottom: box.rows.end,
  })

  thinned(areas, affordable_waste, goal).map(area => Strips {
    columns: Span { start: area.left, end: area.right },
    rows: Span { start: area.top, end: area.bottom },
  })
}
