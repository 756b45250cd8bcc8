// Makes one list with scrolls and one without, and chooses between them. If moves are wanted, a
// third list then has to beat that one.

import ./blocks { cover_in_blocks }
import ./boxing { boxes_are_exact, clean_means_finished }
import ./cores { both }
import ./costs { Costs }
import ./damage { TileRow, boxes_of, compare_moved, damaged_columns }
import ./geometry { Frames, Rect, is_in_range, max_extent }
import ./marking { are_exact_rows }
import ./meaning {
  are_inside, are_whole, byte_after, byte_at, cost_of, cost_of_uploads, covers, full_repaint_cost,
  has_copies_first, has_move, has_whole_uploads, holds, is_finished, is_wrong, moved_byte,
  moves_go_sideways, repaints,
}
import ./moves/moves { find_moves, uncovered_areas }
import ./pruning { paying_copies }
import ./raw { Step }
import ./scrolls/matches { find_matches }
import ./scrolls/scrolls { find_scrolls }
import ./scrolls/signatures { free_hashes }
import ./settings { Settings, max_copies }
import ./steps { Move, copy_step, upload_step }
import ./survey { survey }

// The best list without moves. `tile_rows` has what the scrolls leave wrong, whether or not the
// list uses them, and `uploads` is what would do without any.
pub data Draft {
  steps: List<Step>,
  uploads: List<Rect>,
  scrolls: List<Move>,
  tile_rows: List<TileRow>,
}

spec fn Draft.suits(self, frames: Frames) -> Bool {
  are_exact_rows(@tile_rows, frames, @scrolls)
    and @scrolls.size <= max_copies
    and are_inside(@scrolls, frames.layout)
}

pub fn without_moves(frames: Frames, settings: Settings) -> Draft {
  require frames.layout.width > 0, frames.layout.height > 0
  claim result.steps.size <= settings.capacity, is_right(result.steps, frames), result.suits(frames)
  claim has_whole_uploads(result.steps, settings.block_size, frames.layout)
  claim result.steps.is_empty() == is_finished(frames, [])
  claim has_copies_first(result.steps, settings.copy_limit()), not has_move(result.steps)
  claim cost_of(result.steps, settings.costs) <= full_repaint_cost(frames.layout, settings.costs)

  // No scroll is looked for if one would cost more than a full repaint.
  whole = Rect { left: 0, top: 0, right: frames.layout.width, bottom: frames.layout.height }
  can_scroll = settings.costs.of_step(upload_step(whole)) > settings.costs.per_scroll
  var tile_rows = survey(frames, can_scroll)
  proof clean_means_finished(tile_rows, frames, [])
  columns = damaged_columns(tile_rows)
    else return Draft { steps: [], uploads: [], scrolls: [], tile_rows }

  // Merging takes only one core, so the others start looking for scrolls meanwhile.
  (matches, uploads) = both(
    frames.layout,
    () => if can_scroll { find_matches(tile_rows, columns, frames.layout.height) } else { [] },
    () => uploads_for(tile_rows, frames, [], settings),
  )

  plain = as_steps(frames, [], uploads)

  found = find_scrolls(frames, edit tile_rows, columns, matches, uploads, settings)
  free_hashes(edit tile_rows)

  if found.is_empty() {
    return Draft { steps: plain, uploads, scrolls: [], tile_rows }
  }

  compare_moved(edit tile_rows, frames, [], found)
  scrolls = pruned(edit tile_rows, frames, found, uploads, settings)
  if scrolls.is_empty() { return Draft { steps: plain, uploads, scrolls, tile_rows } }

  steps = cheaper(plain, completed(frames, tile_rows, scrolls, settings), settings.costs)
  Draft { steps, uploads, scrolls, tile_rows }
}

// Returns a cheaper list that has a move, or else the draft's.
pub fn with_moves(take draft: Draft, frames: Frames, settings: Settings) -> List<Step> {
  proved require frames.layout.width > 0, frames.layout.height > 0
  proved require draft.suits(frames),
    draft.steps.size <= settings.capacity,
    is_right(draft.steps, frames)
  claim result == old draft.steps
    or (has_move(result)
      and cost_of(result, settings.costs) < cost_of(old draft.steps, settings.costs))
  claim result == old draft.steps
    or (moves_go_sideways(result) and has_copies_first(result, settings.copy_limit()))
  claim result.size <= settings.capacity, is_right(result, frames)
  claim if (old draft.steps).is_empty() { result.is_empty() }
  claim result == old draft.steps or has_whole_uploads(result, settings.block_size, frames.layout)

  found = find_moves(frames, draft.tile_rows, draft.scrolls, draft.steps, settings)
  if found.all(move => move.is_vertical()) { return draft.steps }

  compare_moved(edit draft.tile_rows, frames, draft.scrolls, found)
  copies = pruned(edit draft.tile_rows, frames, found, draft.uploads, settings)
  if copies.all(move => move.is_vertical()) { return draft.steps }

  cheaper(draft.steps, completed(frames, draft.tile_rows, copies, settings), settings.costs)
}

// Returns the copies that pay in whole blocks, and changes `tile_rows` to what those leave wrong.
// `plain` is the uploads that would do without any.
fn pruned(
  edit tile_rows: [TileRow],
  frames: Frames,
  copies: [Move],
  plain: [Rect],
  settings: Settings,
) -> List<Move> {
  proved require copies.size <= settings.copy_limit(), are_inside(copies, frames.layout)
  proved require are_exact_rows(tile_rows, frames, copies),
    frames.layout.width > 0,
    frames.layout.height > 0
  claim are_exact_rows(tile_rows, frames, result)
  claim result.size <= copies.size, every move in result { copies.has(move) }

  // Without blocks, the search has judged them already. A lone copy is judged with its whole list.
  if not settings.has_blocks() or copies.size < 2 { return copy copies }

  uploads = uploads_for(tile_rows, frames, copies, settings)
  kept = paying_copies(copies, uploads, plain, frames.layout, settings)
  if kept != copies { compare_moved(edit tile_rows, frames, copies, kept) }
  kept
}

spec fn can_be_priced(steps: [Step]) -> Bool {
  steps.size <= max_extent and every step in steps { is_in_range(step.area()) }
}

// A tie goes to the first.
fn cheaper(take first: List<Step>, take second: List<Step>?, costs: Costs) -> List<Step> {
  proved require can_be_priced(first), if second is some(steps) { can_be_priced(steps) }
  claim result == old first
    or (result == old second and cost_of(result, costs) < cost_of(old first, costs))

  other = second else return first
  if costs.of_steps(other) < costs.of_steps(first) { other } else { first }
}

// Returns the copies, followed by uploads of whatever they leave wrong. Returns none if there's no
// room for the uploads.
fn completed(
  frames: Frames,
  tile_rows: [TileRow],
  copies: [Move],
  settings: Settings,
) -> List<Step>? {
  proved require 0 < copies.size <= settings.capacity, are_inside(copies, frames.layout)
  proved require are_exact_rows(tile_rows, frames, copies),
    frames.layout.width > 0,
    frames.layout.height > 0
  claim if result is some(steps) { steps.size <= settings.capacity and is_right(steps, frames) }
  claim if result is some(steps) { starts_with_copies(steps, copies) }
  claim if result is some(steps) { has_whole_uploads(steps, settings.block_size, frames.layout) }

  proof clean_means_finished(tile_rows, frames, copies)
  if settings.upload_limit(copies.size) > 0 {
    return as_steps(frames, copies, uploads_for(tile_rows, frames, copies, settings))
  }

  if damaged_columns(tile_rows) is none { as_steps(frames, copies, []) } else { none }
}

// Whether the list is just these copies, and then uploads.
spec fn starts_with_copies(steps: [Step], copies: [Move]) -> Bool {
  copies.size <= steps.size and every at, step in steps {
    if at < copies.size { step == copy_step(copies[at]) } else { step is :upload(_) }
  }
}

// The uploads to follow these moves. They're made of whole blocks, and hold all that's marked.
fn uploads_for(
  tile_rows: [TileRow],
  frames: Frames,
  moves: [Move],
  settings: Settings,
) -> List<Rect> {
  proved require moves.size < settings.capacity, frames.layout.width > 0, frames.layout.height > 0
  proved require are_exact_rows(tile_rows, frames, moves)
  proved require are_inside(moves, frames.layout)
  claim moves.size + result.size <= settings.capacity, can_finish(frames, moves, result)
  claim are_whole(result, settings.block_size, frames.layout)
  claim is_finished(frames, moves) or not result.is_empty()
  claim cost_of_uploads(result, settings.costs) <= full_repaint_cost(frames.layout, settings.costs)

  boxes = boxes_of(tile_rows)
  proof boxes_are_exact(boxes, tile_rows, frames, moves)
  limit = settings.upload_limit(moves.size)
  cover_in_blocks(boxes, uncovered_areas(moves), frames.layout, settings, limit)
}

fn as_steps(frames: Frames, moves: [Move], uploads: [Rect]) -> List<Step> {
  proved require can_finish(frames, moves, uploads)
  claim is_right(result, frames), starts_with_copies(result, moves)
  claim result == moves.map(move => copy_step(move)) + uploads.map(area => upload_step(area))

  steps = moves.map(move => copy_step(move)) + uploads.map(area => upload_step(area))
  prove every y in 0..frames.layout.height, column in 0..frames.layout.row_size() {
    byte_after(steps, frames.before, frames.after, frames.layout, column, y)
      == byte_at(frames.after, frames.layout, column, y)
  } by {
    moves_then_uploads(steps, frames, moves, uploads, column, y)
  }

  steps
}

// Whether these all stay inside the frame, and the uploads hold all that the moves leave wrong.
pub spec fn can_finish(frames: Frames, moves: [Move], uploads: [Rect]) -> Bool {
  layout = frames.layout
  is_inside = are_inside(moves, layout) and uploads.all(area => layout.contains(area))
  is_inside and every y in 0..layout.height, column in 0..layout.row_size() {
    if is_wrong(frames, moves, column, y) { covers(uploads, layout, column, y) }
  }
}

spec fn is_right(steps: [Step], frames: Frames) -> Bool {
  repaints(steps, frames.before, frames.after, frames.layout)
}

// With the moves first, a byte ends up as the new frame's if an upload holds it, and otherwise as
// the moves left it.
proof fn moves_then_uploads(
  steps: [Step],
  frames: Frames,
  moves: [Move],
  uploads: [Rect],
  column: Int,
  y: Int,
) {
  require steps.size == moves.size + uploads.size
  require every i in 0..moves.size { steps[i] == copy_step(moves[i]) }
  require every i in 0..uploads.size { steps[moves.size + i] == upload_step(uploads[i]) }
  decreases steps.size

  spec layout = frames.layout
  claim byte_after(steps, frames.before, frames.after, layout, column, y)
    == if covers(uploads, layout, column, y) {
      byte_at(frames.after, layout, column, y)
    } else {
      moved_byte(frames, moves, column, y)
    }

  if uploads.size > 0 {
    moves_then_uploads(
      steps[..steps.size - 1],
      frames,
      moves,
      uploads[..uploads.size - 1],
      column,
      y,
    )
  } else if moves.last() is some(last) {
    (from_column, from_y) = if holds(last.to, layout, column, y) {
      (last.from_column(layout, column), last.from_row(y))
    } else {
      (column, y)
    }

    moves_then_uploads(
      steps[..steps.size - 1],
      frames,
      moves[..moves.size - 1],
      uploads,
      from_column,
      from_y,
    )
  }
}
