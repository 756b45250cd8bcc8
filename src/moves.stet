// Guesses which areas moved sideways, in what the scrolls left wrong. As with those, nothing here
// has to be right.

import parallel
import ./boxing { can_be_boxed }
import ./costs { Costs }
import ./damage { TileRow, boxes_of, tile_size }
import ./geometry { Extent, Frames, Rect, bounds, is_in_range, max_extent }
import ./merge { pixel_total }
import ./panes { Ground, fitted_move, rough_move, widest_move }
import ./raw { Step }
import ./scrolls { best_place, max_copies, shifts_to_try }
import ./steps { Move, copy_step, upload_step }
import ./votes { Tally, Vote, find_votes, is_sideways, leaders }

// No move is looked for if the list writes fewer pixels than this, as it does for a caret.
const min_pixel_count = 64 * 64

// Nor is one tried unless it puts right one in this many of the tiles that are still wrong. Any two
// pages have small parts in common, which would take long to follow up and save little.
const min_share = 64

// Returns up to `limit` moves and scrolls, in the order to apply them, or none at all if it finds
// no move. `steps` is the best list without moves, and `tile_rows` has what `scrolls` leave wrong.
pub fn find_moves(
  frames: Frames,
  tile_rows: [TileRow],
  scrolls: [Move],
  steps: [Step],
  costs: Costs,
  limit: Extent,
) -> List<Move> {
  claim never panics
  claim result.size <= min(limit, max_copies),
    every move in result { move.is_inside(frames.layout) }

  written = steps.filter_map(step => Rect.from_raw(step.area()))
  if pixel_total(written) < min_pixel_count { return [] }

  boxes = boxes_of(tile_rows)
  changed = bounds(boxes) else return []
  votes = find_votes(frames, tile_rows, boxes)
  area = changed.joined(bounds(scrolls.map(scroll => scroll.to)) else changed)
  moves = chosen_moves(frames, tile_rows, area, boxes.size, votes, steps, costs)
  if moves.is_empty() { return [] }

  var copies = copy moves
  for scroll in scrolls {
    kept = clear_of(scroll, moves, costs) else continue
    copies.insert(best_place(copies, kept).0, kept)
  }

  while copies.size > min(limit, max_copies) {
    _ = copies.remove(copies.find_min_by(move => move.to.pixel_count()) else break)
  }

  copies
}

// The moves within `area` that should pay, in the order to apply them.
fn chosen_moves(
  frames: Frames,
  tile_rows: [TileRow],
  area: Rect,
  tile_count: Size,
  take votes: List<Vote>,
  steps: [Step],
  costs: Costs,
) -> List<Move> {
  var moves = List<Move>(), taken = List<Rect>(), tiles_left: Int = tile_count
  for _ in 0..max_copies {
    ground = Ground { frames, tile_rows, taken }
    tried = parallel.map(leaders(votes, shifts_to_try), tally => candidate(ground, tally, area))
    best = tried.filter_map(it => it).max_by(it => i128(it.gain) * it.weight) else break
    if best.gain * min_share < tiles_left { break }

    move = fitted_move(frames, best.rough, best.widest)
    var others = moves.filter(earlier => not replaces(move, earlier))
    (place, spoiled) = best_place(others, move)
    wasted = spoiled + move.to.total_overlap(others.map(earlier => earlier.to))

    // As with scrolls, the search goes on after one that doesn't pay, unless it gained very little.
    if saving(move, steps, costs) - wasted * costs.per_uploaded_pixel
        > costs.of_step(copy_step(move)) {
      others.insert(place, move)
      moves = others
      tiles_left -= best.gain

      // The rest of its source has come into view, and whatever matches there does so by chance.
      taken += [move.to, move.source()]
    } else if i128(best.gain) * tile_size * tile_size * costs.per_uploaded_pixel
        <= i128(costs.per_scroll) + costs.per_upload {
      break
    }

    votes.retain(vote => {
      patch = vote.patch()
      patch.overlap(best.rough.to) == 0 and patch.total_overlap(taken) == 0
    })
  }

  moves
}

// Whether the move is a better fit for the same pane.
fn replaces(move: Move, earlier: Move) -> Bool {
  move.shift() == earlier.shift()
    and move.to.overlap(earlier.to) > 0
    and move.to.pixel_count() > earlier.to.pixel_count()
}

// A move by whole tiles, what they gain, the weight of its votes, and how far it could reach.
data Candidate { rough: Move, gain: Int, weight: Int, widest: Move }

// The tiles are kept to where the votes are. Beyond those, blank rows could make any seem right.
fn candidate(ground: Ground, tally: Tally, area: Rect) -> Candidate? {
  widest = try widest_move(ground.frames, tally.seed, area)
  (rough, gain) = try rough_move(ground, tally.seed, widest.onto(try widest.to.clipped(tally.area)))
  Candidate { rough, gain, weight: tally.weight, widest }
}

// What a move should save of the steps that it overlaps. It spares them those pixels, but leaves a
// piece on each side where one sticks out, and each piece is a step.
fn saving(move: Move, steps: [Step], costs: Costs) -> i128 {
  to = move.to
  var total: i128 = 0
  for step in steps {
    area = Rect.from_raw(step.area()) else continue
    if area.overlap(to) == 0 { continue }

    (per_step, per_pixel) = if step is :upload(_) {
      (costs.per_upload, costs.per_uploaded_pixel)
    } else {
      (costs.per_scroll, costs.per_scrolled_pixel)
    }

    total += i128(area.overlap(to)) * per_pixel + i128(1 - area.sides_beyond(to).size) * per_step
  }

  total
}

// The part of a scroll that's still worth making beside the moves. A grid's lines can pass for a
// scroll when their pane has really panned, and the pane holds both a move and its source.
fn clear_of(scroll: Move, moves: [Move], costs: Costs) -> Move? {
  var to = scroll.to
  for move in moves {
    to = try largest_part_outside(to, move.to)
    if 2 * to.overlap(move.source()) >= to.pixel_count() {
      to = try largest_part_outside(to, move.source())
    }
  }

  kept = scroll.onto(to)
  is_worth_it = costs.of_step(upload_step(to)) - costs.per_upload > costs.of_step(copy_step(kept))
  if to == scroll.to or is_worth_it { kept } else { none }
}

fn largest_part_outside(area: Rect, hole: Rect) -> Rect? {
  if area.overlap(hole) == 0 { return area }
  area.sides_beyond(hole).max_by(part => part.pixel_count())
}

// What comes into view beside each move that goes sideways, if it's a pane's.
pub fn uncovered_strips(copies: [Move]) -> List<Rect> {
  copies
    .filter(move => not move.is_vertical())
    .flat_map(move => move.to.joined(move.source()).sides_beyond(move.to))
}
