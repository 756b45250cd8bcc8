// The plain version of src/merge.stet and src/runs.stet.

import ../../src/costs { Costs }
import ../../src/geometry { Extent, Rect, bounds }
import ./damage { tile_size }

// With no more rectangles than this, there's time to compare every pair before each merge.
const few = 64

// With no more boxes than this, that's done from the start, since a sweep takes merges as they
// come.
const very_few = 32

// Returns at most `limit` rectangles that hold all of `damage`, which should be in reading order.
// They never cost more than the one box around it.
pub fn cover(damage: [Rect], costs: Costs, limit: Extent) -> List<Rect> {
  areas = merged(damage, costs, limit)
  wasted = areas.sum(area => i128(area.pixel_count())) - damage.sum(box => i128(box.pixel_count()))
  if 3 * wasted * costs.per_uploaded_pixel <= costs.of_uploads(areas) { return areas }

  // Much of the cost is waste, so try again with the boxes that fit well together joined first.
  others = merged(swept(damage, costs.affordable_waste() / 16, 1), costs, limit)
  if costs.of_uploads(others) < costs.of_uploads(areas) { others } else { areas }
}

// The same for the boxes of tiles, which may be pieces of straight lines.
pub fn cover_tiles(damage: [Rect], costs: Costs, limit: Extent) -> List<Rect> {
  areas = cover(damage, costs, limit)
  runs = straight_runs(damage, costs.affordable_waste())
  if not could_be_cheaper(areas, damage, costs) or runs.size > 2 * limit + 16 { return areas }

  others = merged(runs, costs, limit)
  if costs.of_uploads(others) < costs.of_uploads(areas) { others } else { areas }
}

pub fn could_be_cheaper(areas: [Rect], damage: [Rect], costs: Costs) -> Bool {
  pixel_count = damage.sum(box => i128(box.pixel_count()))
  4 * costs.of_uploads(areas) > 5 * (pixel_count * costs.per_uploaded_pixel + costs.per_upload)
}

// Joins the boxes that nearly touch in each column of tiles, and then those that have the same
// rows.
fn straight_runs(boxes: [Rect], max_waste: Int) -> List<Rect> {
  var upright = List<Rect>()
  for box in boxes.sorted_by(it => it.left / tile_size) {
    carries_on = upright.last() is some(run)
      and run.left / tile_size == box.left / tile_size
      and 4 * (box.top - run.bottom) <= max(run.height(), box.height())
    upright.push(if carries_on { box.joined(upright.remove(upright.size - 1)) } else { box })
  }

  var level = List<Rect>()
  for box in upright.sorted_by(it => (it.top, it.bottom)) {
    carries_on = level.last() is some(run)
      and run.top == box.top
      and run.bottom == box.bottom
      and waste(run, box) <= max_waste
    level.push(if carries_on { box.joined(level.remove(level.size - 1)) } else { box })
  }

  level
}

fn merged(damage: [Rect], costs: Costs, limit: Extent) -> List<Rect> {
  var best: List<Rect> = [bounds(damage) else return []]
  var areas = if damage.size <= very_few {
    copy damage
  } else {
    thinned(damage, costs.affordable_waste(), max(limit, few))
  }

  // A merge that loses can lead to one that gains more, so go all the way and keep the best.
  loop {
    if areas.size <= limit and costs.of_uploads(areas) < costs.of_uploads(best) { best = areas }
    if not 2 < areas.size <= few { return best }
    merge_closest_pair(edit areas)
  }
}

// Makes the merges that pay, and then ever more wasteful ones until only `goal` rectangles are
// left.
pub fn thinned(damage: [Rect], affordable_waste: Int, goal: Size) -> List<Rect> {
  var areas = swept(damage, affordable_waste, 1)
  for power in 8..63 {
    if areas.size <= goal { break }
    if 1 << power > affordable_waste { areas = swept(areas, 1 << power, goal) }
  }

  areas
}

// How many of the latest rectangles a sweep compares a box with. It keeps a sweep's time linear.
const reach = 64

// Goes through the boxes once, and merges each with its closest recent neighbors, as long as that
// wastes at most `max_waste` pixels at a time and leaves at least `goal` rectangles.
fn swept(boxes: [Rect], max_waste: Int, goal: Size) -> List<Rect> {
  var areas = List<Rect>()
  for at, box in boxes {
    var grown = box
    while areas.size + boxes.size - at > goal {
      recent = max(areas.size - reach, 0)
      closest = recent + (areas[recent..].find_min_by(area => waste(area, grown)) else break)
      if waste(areas[closest], grown) > max_waste { break }
      grown = grown.joined(areas.remove(closest))
    }

    areas.push(grown)
  }

  areas
}

fn merge_closest_pair(edit areas: List<Rect>) {
  var first = 0, second = 1, least = waste(areas[0], areas[1])
  for j in 2..areas.size {
    for i in 0..j {
      wasted = waste(areas[i], areas[j])
      if wasted < least { (first, second, least) = (i, j, wasted) }
    }
  }

  removed = areas.remove(second)
  areas[first] = areas[first].joined(removed)
}

// How many more pixels one upload of both would take. It's negative if they overlap enough.
fn waste(a: Rect, b: Rect) -> Int {
  a.joined(b).pixel_count() - a.pixel_count() - b.pixel_count()
}
