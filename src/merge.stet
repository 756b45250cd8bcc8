// Merges many small boxes into a few rectangles, weighing wasted pixels against another upload.

import ./costs { Costs }
import ./geometry { Extent, Rect, bounds, max_extent }
import ./meaning { are_merged_from, cost_of_uploads, is_cover }
import ./nearest { Sieve, waste }
import ./runs { straight_runs }

// With no more rectangles than this, there's time to compare every pair before each merge.
const few = 64

// With no more boxes than this, that's done from the start, since a sweep takes merges as they
// come.
const very_few = 32

// Two boxes are a close fit if it would take this many such merges to waste the price of an upload.
// It's a rule of thumb, since a try that comes out dearer is thrown away.
const close_fits_per_upload = 16

// Returns at most `limit` rectangles that hold all of `damage`, which should be in reading order.
// They never cost more than the one box around it.
pub fn cover(damage: [Rect], costs: Costs, limit: Extent) -> List<Rect> {
  require limit > 0
  claim never panics
  claim result.size <= limit, is_cover(result, damage, costs)

  areas = merged(damage, costs, limit)
  if not is_wasteful(areas, damage, costs) { return areas }

  // A rectangle can creep along a line, wasting a little at each box, though the whole line would
  // have taken just one upload. So try again, with the close fits joined first.
  fitted = swept(damage, costs.affordable_waste() / close_fits_per_upload, 1)
  cheaper_of(areas, merged(fitted, costs, limit), costs)
}

// The same for the boxes of tiles, but it also tries joining them first: along straight lines, and
// within each area that a move has uncovered. Merging alone can be led astray by sparse text, or by
// a caret near such an area.
pub fn cover_tiles(damage: [Rect], uncovered: [Rect], costs: Costs, limit: Extent) -> List<Rect> {
  require limit > 0
  claim never panics
  claim result.size <= limit, is_cover(result, damage, costs)

  var areas = cover(damage, costs, limit)
  if could_be_cheaper(areas, damage, costs) {
    runs = straight_runs(damage, costs.affordable_waste())
    if could_be_lines(runs, limit) { areas = cheaper_of(areas, merged(runs, costs, limit), costs) }
  }

  if uncovered.is_empty() { return areas }

  var boxes = copy damage
  for outer in uncovered {
    invariant are_merged_from(boxes, damage)

    joined = bounds(boxes.filter(box => outer.contains(box))) else continue
    boxes = [joined] + boxes.filter(box => not outer.contains(box))
  }

  cheaper_of(areas, cover(boxes, costs, limit), costs)
}

// Far more runs than steps mean text and not lines, and would take long to merge. A line may be in
// two runs, and a few more are quick to merge at any limit.
fn could_be_lines(runs: [Rect], limit: Extent) -> Bool { runs.size <= 2 * limit + 16 }

// A tie goes to the first.
pub fn cheaper_of(take first: List<Rect>, take second: List<Rect>, costs: Costs) -> List<Rect> {
  require first.size <= max_extent, second.size <= max_extent
  claim result == old first
    or (result == old second and cost_of_uploads(result, costs) < cost_of_uploads(old first, costs))

  if costs.of_uploads(second) < costs.of_uploads(first) { second } else { first }
}

// Whether the areas cost over a quarter more than one upload of just the damage's pixels would.
pub fn could_be_cheaper(areas: [Rect], damage: [Rect], costs: Costs) -> Bool {
  require areas.size <= max_extent
  claim never panics

  pixel_count = min(pixel_total(damage), pixel_total(areas))
  least = pixel_count * costs.per_uploaded_pixel + costs.per_upload
  costs.of_uploads(areas) - least > least / 4
}

// Whether over a third of what the areas cost is spent on pixels that aren't part of the damage.
fn is_wasteful(areas: [Rect], damage: [Rect], costs: Costs) -> Bool {
  require areas.size <= max_extent
  claim never panics

  wasted = max(pixel_total(areas) - pixel_total(damage), 0)
  wasted * costs.per_uploaded_pixel > costs.of_uploads(areas) / 3
}

fn pixel_total(areas: [Rect]) -> i128 {
  claim 0 <= result <= areas.size << 62

  var total: i128 = 0
  for area in areas { total += area.pixel_count() }
  total
}

// One try at `cover`, which takes the boxes as they come.
fn merged(damage: [Rect], costs: Costs, limit: Extent) -> List<Rect> {
  require limit > 0
  claim never panics
  claim result.size <= limit, is_cover(result, damage, costs)

  var best: List<Rect> = [bounds(damage) else return []]
  var areas = if damage.size <= very_few {
    copy damage
  } else {
    thinned(damage, costs.affordable_waste(), max(limit, few))
  }

  // A merge that loses can lead to one that gains more, so go all the way and keep the best.
  loop {
    // `best` would always do as the answer, though `areas` may still be too many.
    invariant best.size <= limit, are_merged_from(best, damage)
    invariant are_merged_from(areas, damage)

    if areas.size <= limit and costs.of_uploads(areas) < costs.of_uploads(best) { best = areas }
    if not 2 < areas.size <= few { return best }
    merge_closest_pair(edit areas)
  }
}

// Makes the merges that pay, and then ever more wasteful ones until only `goal` rectangles are
// left.
pub fn thinned(damage: [Rect], affordable_waste: Int, goal: Size) -> List<Rect> {
  proved require affordable_waste >= 0
  claim are_merged_from(result, damage)

  var areas = swept(damage, affordable_waste, 1)
  for power in 8..63 {
    if areas.size <= goal { break }
    if 1 << power > affordable_waste { areas = swept(areas, 1 << power, goal) }
  }

  areas
}

// How many of the latest rectangles a sweep compares a box with. It keeps a sweep's time linear.
const reach = 64

// Goes through the boxes once, and merges each with its closest recent neighbors, as long as that
// wastes at most `max_waste` pixels at a time and leaves at least `goal` rectangles.
simd fn swept(boxes: [Rect], max_waste: Int, goal: Size) -> List<Rect> {
  proved require max_waste >= 0
  claim are_merged_from(result, boxes)

  var areas = List<Rect>(), sieve = Sieve.new()
  for at, box in boxes {
    var grown = box
    while areas.size + boxes.size - at > goal {
      invariant are_merged_from(areas + [grown], boxes[..at + 1])

      if areas.is_empty() { break }
      closest = sieve.nearest(areas, max(areas.size - reach, 0), grown, max_waste)
      if waste(areas[closest], grown) > max_waste { break }
      grown = grown.joined(areas.remove(closest))
      sieve.forget_from(closest)
    }

    areas.push(grown)
  }

  areas
}

fn merge_closest_pair(edit areas: List<Rect>) {
  require areas.size >= 2
  claim areas.size == old areas.size - 1, are_merged_from(areas, old areas)

  var first = 0, second = 1, least = waste(areas[0], areas[1])
  for j in 2..areas.size {
    for i in 0..j {
      wasted = waste(areas[i], areas[j])
      if wasted < least { (first, second, least) = (i, j, wasted) }
    }
  }

  removed = areas.remove(second)
  areas[first] = areas[first].joined(removed)
}
