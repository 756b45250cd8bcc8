// Joins tiles' boxes into the straight lines that they may be pieces of. Merging alone can join the
// pieces of two lines where they meet, and then creep along one of them.

import ./damage { tile_size }
import ./geometry { Rect }
import ./meaning { are_merged_from }
import ./nearest { waste }

// `boxes` should be in reading order. An upright line takes the tiles where level ones cross it,
// and a level one may then waste `max_waste` pixels to get across.
pub fn straight_runs(boxes: [Rect], max_waste: Int) -> List<Rect> {
  claim never panics
  claim are_merged_from(result, boxes)

  var columns = copy boxes
  columns.sort_by_int(box => box.left / tile_size)

  var rows = joined_runs(columns, is_upright_run)
  rows.sort_by_int(box => box.top * (1 << 31) + box.bottom)
  joined_runs(rows, (run, box) => {
    (run.top, run.bottom) == (box.top, box.bottom) and waste(run, box) <= max_waste
  })
}

// Whether the lower box carries on from the upper one. A dashed line leaves a small gap.
inline fn is_upright_run(upper: Rect, lower: Rect) -> Bool {
  upper.left / tile_size == lower.left / tile_size
    and lower.top - upper.bottom <= max(upper.height(), lower.height()) / 4
}

// Joins each box to the run before it, if it carries that on.
inline fn joined_runs(boxes: [Rect], carries_on: fn(Rect, Rect) -> Bool) -> List<Rect> {
  claim are_merged_from(result, boxes)

  var runs = List<Rect>()
  for box in boxes {
    if runs.last() is some(run) and carries_on(run, box) {
      runs[runs.size - 1] = run.joined(box)
    } else {
      runs.push(box)
    }
  }

  runs
}
