// Guesses which areas moved sideways, in what the scrolls left wrong. As with those, nothing here
// has to be right.

import parallel
import ../blocks { widened }
import ../boxing { can_be_boxed }
import ../copies { best_place, credited_area, shifts_to_try }
import ../costs { Costs }
import ../damage { TileRow, boxes_of, tile_size }
import ../geometry { Frames, Layout, Rect, bounds, is_in_range, max_extent }
import ../meaning { are_inside }
import ../raw { Step }
import ../settings { Settings, max_copies }
import ../steps { Move, copy_step, upload_step }
import ./growth { Ground, fitted_move, rough_move, widest_move }
import ./votes { Tally, Vote, find_votes, leaders }

// No move is looked for if the list writes fewer pixels than this, as it does for a caret.
const min_pixel_count = 64 * 64

// Nor is one tried unless it puts right one in this many of the tiles that are still wrong. Any two
// pages have small parts in common, which would take long to follow up and save little.
const min_share = 64

// Returns the moves and scrolls in the order to apply them, or none at all if it finds no move.
// `steps` is the best list without moves, and `tile_rows` has what `scrolls` leave wrong.
pub fn find_moves(
  frames: Frames,
  tile_rows: [TileRow],
  scrolls: [Move],
  steps: [Step],
  settings: Settings,
) -> List<Move> {
  proved require can_be_boxed(tile_rows), tile_rows.size == frames.layout.height.ceil_div(tile_size)
  proved require scrolls.size <= max_copies, are_inside(scrolls, frames.layout)
  proved require steps.size <= max_extent, every step in steps { is_in_range(step.area()) }
  claim never panics
  claim result.size <= settings.copy_limit(), are_inside(result, frames.layout)

  if written_pixels(steps) < min_pixel_count { return [] }

  moves = chosen_moves(frames, tile_rows, scrolls, steps, settings)
  if moves.is_empty() { return [] }

  var copies = copy moves
  for scroll in scrolls {
    kept = clear_of(scroll, moves, frames.layout, settings) else continue
    copies.insert(best_place(copies, kept).0, kept)
  }

  while copies.size > settings.copy_limit() {
    _ = copies.remove(copies.find_min_by(move => move.to.pixel_count()) else break)
  }

  copies
}

fn written_pixels(steps: [Step]) -> i128 {
  proved require every step in steps { is_in_range(step.area()) }
  claim never panics

  var total: i128 = 0
  for at, step in steps {
    invariant 0 <= total <= i128(at) << 62

    if Rect.from_raw(step.area()) is some(area) { total += area.pixel_count() }
  }

  total
}

// The moves that should pay, in the order to apply them.
fn chosen_moves(
  frames: Frames,
  tile_rows: [TileRow],
  scrolls: [Move],
  steps: [Step],
  settings: Settings,
) -> List<Move> {
  proved require can_be_boxed(tile_rows), tile_rows.size == frames.layout.height.ceil_div(tile_size)
  proved require steps.size <= max_extent, every step in steps { is_in_range(step.area()) }
  claim never panics
  claim result.size <= max_copies, are_inside(result, frames.layout)

  boxes = boxes_of(tile_rows)
  changed = bounds(boxes) else return []
  var votes = find_votes(frames, tile_rows, boxes)
  area = changed.joined(bounds(scrolls.map(scroll => scroll.to)) else changed)

  Settings { costs, block_size, .. } = settings
  var moves = List<Move>(), taken = List<Rect>(), tiles_left: i128 = boxes.size
  for round in 0..max_copies {
    invariant moves.size <= round, are_inside(moves, frames.layout)
    invariant every vote in votes { vote.is_inside(frames.layout) }
    invariant tiles_left.abs() <= (round + 1) << 64

    ground = Ground { frames, tile_rows, taken }
    tried = parallel.map(contenders(votes), tally => candidate(ground, tally, area))
    best = tried.filter_map(it => it).max_by(it => i128(it.gain) * it.weight) else break
    if i128(best.gain) * min_share < tiles_left { break }

    move = fitted_move(frames, best.rough, best.room_beside(moves))
    var others = moves.filter(earlier => not replaces(move, earlier))
    (place, spoiled) = best_place(others, move)
    wasted = spoiled + move.to.total_overlap(others.map(earlier => earlier.to))

    // As with scrolls, the search goes on after one that doesn't pay, unless it gained very little.
    if pays(move, credited_area(move, wasted, block_size, frames.layout), wasted, steps, costs) {
      others.insert(place, move)
      moves = others
      tiles_left -= best.gain

      // The rest of its source has come into view, and whatever matches there does so by chance.
      taken += [move.to, move.source()]
    } else if i128(best.gain) * tile_size * tile_size * costs.per_uploaded_pixel
        <= i128(costs.per_scroll) + costs.per_upload {
      break
    }

    votes.retain(vote => {
      patch = vote.patch()
      patch.overlap(best.rough.to) == 0 and patch.total_overlap(taken) == 0
    })
  }

  moves
}

// The most popular shifts. One that's far behind can't win this round, so it's left for a later
// one.
fn contenders(votes: [Vote]) -> List<Tally> {
  claim every tally in result { votes.has(tally.seed) }

  tallies = leaders(votes, shifts_to_try)
  most = tallies.first()?.weight else 0
  tallies.filter(tally => tally.weight >= most / 8)
}

// Whether the move is a better fit for the same pane.
fn replaces(move: Move, earlier: Move) -> Bool {
  move.shift() == earlier.shift()
    and move.to.overlap(earlier.to) > 0
    and move.to.pixel_count() > earlier.to.pixel_count()
}

// A move by whole tiles, what they gain, the weight of its votes, and how far it could reach.
data Candidate { rough: Move, gain: Int, weight: Int, widest: Move }

// How far it could reach without entering a pane that went another way. That pane's blank space
// would fit at any shift, but to copy it twice would seem too wasteful to pay.
fn Candidate.room_beside(self, moves: [Move]) -> Move {
  proved require @widest.has_source(), @widest.has_part(@rough)
  claim never panics
  claim @widest.has_part(result), result.has_part(@rough)

  var to = @widest.to
  for move in moves {
    if move.shift() == @rough.shift() or to.overlap(move.to) == 0 { continue }
    sides = to.sides_beyond(move.to)
    to = @rough.to.joined(sides.max_by(side => side.overlap(@rough.to)) else @rough.to)
  }

  @widest.onto(to)
}

// The tiles are kept to where the votes are. Beyond those, blank rows could make any seem right.
fn candidate(ground: Ground, tally: Tally, area: Rect) -> Candidate? {
  proved require ground.is_valid(), tally.seed.is_inside(ground.frames.layout)
  claim never panics
  claim if result is some(found) {
    found.widest.is_inside(ground.frames.layout) and found.widest.has_part(found.rough)
  }

  widest = try widest_move(ground.frames, tally.seed, area)
  (rough, gain) = try rough_move(ground, tally.seed, widest.onto(try widest.to.clipped(tally.area)))
  Candidate { rough, gain, weight: tally.weight, widest }
}

// Whether a move should save more than it costs, though `wasted` pixels don't count. It spares the
// steps that it overlaps those pixels, but leaves a piece on each side where one sticks out, and
// each piece is a step. For an upload, the move counts as filling `credited`.
fn pays(move: Move, credited: Rect, wasted: i128, steps: [Step], costs: Costs) -> Bool {
  proved require steps.size <= max_extent, every step in steps { is_in_range(step.area()) }
  proved require wasted.abs() <= 1 << 71
  claim never panics

  var total: i128 = 0, pieces_cost: i128 = 0
  for at, step in steps {
    invariant total.abs() <= i128(at) << 95, pieces_cost.abs() <= i128(at) << 34

    area = Rect.from_raw(step.area()) else continue
    (to, per_step, per_pixel) = if step is :upload(_) {
      (credited, costs.per_upload, costs.per_uploaded_pixel)
    } else {
      (move.to, costs.per_scroll, costs.per_scrolled_pixel)
    }

    if area.overlap(to) == 0 { continue }
    total += i128(area.overlap(to)) * per_pixel
    pieces_cost += i128(area.sides_beyond(to).size - 1) * per_step
  }

  // Lines of text leave a piece each, but those on one side can be merged.
  total -= min(pieces_cost, 3 * i128(max(costs.per_upload, costs.per_scroll)))
  total - costs.of_step(copy_step(move)) > wasted * costs.per_uploaded_pixel
}

// The part of a scroll that's still worth making beside the moves. A grid's lines can pass for a
// scroll when their pane has really panned, and the pane holds both a move and its source.
fn clear_of(scroll: Move, moves: [Move], layout: Layout, settings: Settings) -> Move? {
  proved require every move in moves + [scroll] { move.has_source() }, layout.contains(scroll.to)
  claim never panics
  claim if result is some(kept) { scroll.has_part(kept) }

  var to = scroll.to
  for move in moves {
    to = try largest_part_outside(to, move.to)
    if 2 * to.overlap(move.source()) >= to.pixel_count() {
      to = try largest_part_outside(to, move.source())
    }
  }

  Settings { costs, block_size, .. } = settings
  kept = scroll.onto(to)
  instead = upload_step(widened(to, block_size, layout))
  is_worth_it = costs.of_step(instead) - costs.per_upload > costs.of_step(copy_step(kept))
  if to == scroll.to or is_worth_it { kept } else { none }
}

fn largest_part_outside(area: Rect, hole: Rect) -> Rect? {
  claim if result is some(part) { area.contains(part) }

  if area.overlap(hole) == 0 { return area }
  area.sides_beyond(hole).max_by(part => part.pixel_count())
}

// What comes into view beside each move that goes sideways, if it's a pane's.
pub fn uncovered_areas(copies: [Move]) -> List<Rect> {
  proved require every move in copies { move.has_source() }
  claim never panics

  copies
    .filter(move => not move.is_vertical())
    .flat_map(move => move.to.joined(move.source()).sides_beyond(move.to))
}
