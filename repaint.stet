// Finds a short list of copies and uploads that turns a window's old frame into its new one.

import ./src/boxing { clean_means_finished }
import ./src/costs { Costs }
import ./src/damage { damaged_columns }
import ./src/geometry { Frames, Layout, Rect, max_extent }
import ./src/meaning {
  are_identical, byte_after, byte_at, cost_of, full_repaint_cost, has_copies_first, has_move,
  has_room, has_whole_uploads, makes_sense, moves_go_sideways, repaints, stays_inside,
}
import ./src/planner { with_moves, without_moves }
import ./src/raw { Step }
import ./src/settings { BlockSize, Capacity, Settings }
import ./src/steps { Move, move_rows, upload_rows }
import ./src/survey { survey }

// Why a call was refused.
// - bad_layout: one of its numbers is negative or above INT32_MAX, a pixel has no bytes, a row is
//   longer than the stride, or a block size isn't from 1 to INT32_MAX.
// - buffer_too_small: a buffer ends before the layout's last pixel.
// - no_capacity: the frames differ, but the list may have no steps.
// - step_outside_frame: a step's edges are out of order, or outside the frame.
pub type Problem = bad_layout | buffer_too_small | no_capacity | step_outside_frame

// Prices to start from, until you've measured your own. One more step costs as much as uploading
// 64 by 64 pixels, and scrolling a pixel costs a tenth of uploading it.
export fn default_costs() -> Costs {
  Costs { per_upload: 40_960, per_uploaded_pixel: 10, per_scroll: 40_960, per_scrolled_pixel: 1 }
}

// What every planned list is like, with or without moves and blocks.
spec fn keeps_the_rules(
  steps: [Step],
  before: [u8],
  after: [u8],
  layout: raw.Layout,
  costs: Costs,
  capacity: u64,
) -> Bool {
  repaints(steps, before, after, layout)
    and steps.is_empty() == are_identical(before, after, layout)
    and steps.size <= capacity
    and cost_of(steps, costs) <= full_repaint_cost(layout, costs)
    and has_copies_first(steps, min(16, (capacity + 1) / 2))
    and moves_go_sideways(steps)
}

// Why planning is refused, if it is. It's the first thing that's wrong.
spec fn refusal(
  before: [u8],
  after: [u8],
  layout: raw.Layout,
  capacity: u64,
  block_size: Int,
) -> Problem? {
  if not makes_sense(layout) or not 1 <= block_size <= 2_147_483_647 { return :bad_layout }
  if not has_room(layout, min(before.size, after.size)) { return :buffer_too_small }
  if capacity == 0 and not are_identical(before, after, layout) { return :no_capacity }
  none
}

// Returns at most `capacity` steps that turn the frame `before` into `after`, and that cost no more
// than one upload of the whole frame. Both frames have the given layout. The list has no moves.
export fn plan(
  before: [u8],
  after: [u8],
  layout: raw.Layout,
  costs: Costs,
  capacity: u64,
) -> List<Step> fails Problem {
  spec refused = refusal(before, after, layout, capacity, 1)
  claim never panics
  claim terminates
  claim if refused is some(problem) { fails problem } else { succeeds }
  claim if succeeds {
    keeps_the_rules(result, before, after, layout, costs, capacity)
  }

  claim if succeeds { not has_move(result) }

  plan_in_blocks(before, after, layout, costs, capacity, 1, false)
}

// The same, but the list may have moves. It has one only if that makes it cheaper, and otherwise
// it's the list that `plan` gives.
export fn plan_with_moves(
  before: [u8],
  after: [u8],
  layout: raw.Layout,
  costs: Costs,
  capacity: u64,
) -> List<Step> fails Problem {
  spec refused = refusal(before, after, layout, capacity, 1)
  claim never panics
  claim terminates
  claim if refused is some(problem) { fails problem } else { succeeds }
  claim if succeeds {
    keeps_the_rules(result, before, after, layout, costs, capacity)
  }

  plan_in_blocks(before, after, layout, costs, capacity, 1, true)
}

// Plans as `plan` does, or as `plan_with_moves` does if moves are wanted, but each upload is made
// of whole blocks of `block_size` by `block_size` pixels. Only the frame's right or bottom edge may
// cut a block short. A block size of 1 gives the lists of those calls.
export fn plan_in_blocks(
  before: [u8],
  after: [u8],
  layout: raw.Layout,
  costs: Costs,
  capacity: u64,
  block_size: Int,
  wants_moves: Bool,
) -> List<Step> fails Problem {
  spec refused = refusal(before, after, layout, capacity, block_size)
  claim never panics
  claim terminates
  claim if refused is some(problem) { fails problem } else { succeeds }
  claim if succeeds {
    keeps_the_rules(result, before, after, layout, costs, capacity)
  }

  claim if succeeds { wants_moves or not has_move(result) }
  claim if succeeds { has_whole_uploads(result, block_size, layout) }

  checked_block_size = BlockSize.of(block_size) else fail :bad_layout
  checked = checked_layout(layout, before.size, after.size)
  if checked.width == 0 or checked.height == 0 { return [] }

  frames = Frames { before, after, layout: checked }
  if capacity == 0 {
    tile_rows = survey(frames, false)
    proof clean_means_finished(tile_rows, frames, [])
    if damaged_columns(tile_rows) is not none { fail :no_capacity }
    return []
  }

  // A shorter list is always allowed.
  usable_capacity = Capacity(min(capacity, max_extent))
  settings = Settings { costs, block_size: checked_block_size, capacity: usable_capacity }
  draft = without_moves(frames, settings)
  if wants_moves { with_moves(draft, frames, settings) } else { draft.steps }
}

// Carries out the steps on `buffer`, in order and in place. Uploads are read from `after`, the new
// frame. A step that fits and has no pixels does nothing. If the call is refused, the buffer is
// left as it was.
export fn apply(edit buffer: [u8], after: [u8], layout: raw.Layout, steps: [Step]) fails Problem {
  claim never panics
  claim never allocates
  claim terminates

  // A refusal names the first thing that's wrong: the layout, a buffer or a step.
  spec fits = has_room(layout, buffer.size) and has_room(layout, after.size)
  claim succeeds == (fits and every step in steps { stays_inside(step, layout) })
  claim (fails :bad_layout) == not makes_sense(layout)
  claim (fails :buffer_too_small) == (makes_sense(layout) and not fits)
  claim never fails :no_capacity

  claim if fails { buffer == old buffer }
  claim if succeeds {
    every y: Size {
      every column in 0..layout.stride {
        byte_at(buffer, layout, column, y)
          == byte_after(steps, old buffer, after, layout, column, y)
      }
    }
  }

  // Padding, and whatever follows the frame, is left alone.
  claim every y: Size {
    every column in 0..layout.stride {
      if y >= layout.height or column >= layout.width * layout.bytes_per_pixel {
        byte_at(buffer, layout, column, y) == byte_at(old buffer, layout, column, y)
      }
    }
  }

  checked = checked_layout(layout, buffer.size, after.size)
  if not steps.all(step => step.is_inside(checked)) { fail :step_outside_frame }

  for at, step in steps {
    // The buffer is as the steps so far should have left it.
    invariant every y: Size {
      every column in 0..layout.stride {
        byte_at(buffer, layout, column, y)
          == byte_after(steps[..at], old buffer, after, layout, column, y)
      }
    }

    match step {
      :scroll(scroll) => {
        to = Rect.from_raw(scroll.to) else continue
        move_rows(edit buffer, checked, Move.vertical(to, scroll.from_top))
      }
      :move(move) => {
        to = Rect.from_raw(move.to) else continue
        moved = Move { to, from_left: move.from_left, from_top: move.from_top }
        move_rows(edit buffer, checked, moved)
      }
      :upload(given) => {
        area = Rect.from_raw(given) else continue
        upload_rows(edit buffer, after, checked, area)
      }
    }
  }
}

// Returns the same layout, unless it's bad or a buffer is too small for it.
fn checked_layout(given: raw.Layout, before_size: Size, after_size: Size) -> Layout fails Problem {
  layout = Layout.of(given) else fail :bad_layout
  if not layout.is_valid() { fail :bad_layout }
  if not layout.fits_in(before_size) or not layout.fits_in(after_size) { fail :buffer_too_small }
  layout
}
