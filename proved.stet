// The rules that take several calls to state. Those about pixels name only the buffers' own bytes,
// so they don't depend on what src/meaning.stet says that a list means.

import ./repaint { apply, plan, plan_in_blocks, plan_with_moves }
import ./src/costs { Costs }
import ./src/geometry { Layout }
import ./src/meaning { byte_at, cost_of, has_move }
import ./src/raw { Move, Step }
import ./src/settings { BlockSize }

// Given buffers that fit and room for one step, planning and then applying is never refused. It
// leaves the new frame's pixels in the buffer, and every other byte as it was.
pub fn plan_and_apply(
  edit buffer: [u8],
  after: [u8],
  layout: Layout,
  costs: Costs,
  capacity: u64,
  block_size: BlockSize?,
  wants_moves: Bool,
) {
  spec row_size = layout.width * layout.bytes_per_pixel
  spec stride = layout.stride
  spec frame_size = (layout.height - 1) * stride + row_size
  proved require layout.bytes_per_pixel > 0, 0 < row_size <= stride, capacity > 0
  proved require frame_size <= buffer.size, frame_size <= after.size
  claim never panics
  claim terminates
  claim succeeds
  claim every at in 0..buffer.size {
    buffer[at]
      == if at < frame_size and at % stride < row_size { after[at] } else { old buffer[at] }
  }

  steps = if block_size is some(size) {
    plan_in_blocks(buffer, after, layout, costs, capacity, size, wants_moves)
  } else if wants_moves {
    plan_with_moves(buffer, after, layout, costs, capacity)
  } else {
    plan(buffer, after, layout, costs, capacity)
  }

  apply(edit buffer, after, layout, steps)

  prove every at in 0..buffer.size {
    buffer[at]
      == if at < frame_size and at % stride < row_size { after[at] } else { old buffer[at] }
  } by {
    prove buffer[at] == byte_at(buffer, layout, at % stride, at / stride)
  }
}

// Asking for moves gives either a cheaper list that has one, or the list that's given without
// asking.
spec fn moves_only_if_cheaper(unasked: [Step], asked: [Step], costs: Costs) -> Bool {
  not has_move(unasked)
    and if has_move(asked) {
      cost_of(asked, costs) < cost_of(unasked, costs)
    } else {
      asked == unasked
    }
}

pub fn plan_both_ways(
  before: [u8],
  after: [u8],
  layout: raw.Layout,
  costs: Costs,
  capacity: u64,
) -> (List<Step>, List<Step>) {
  claim if succeeds { moves_only_if_cheaper(result.0, result.1, costs) }

  (
    plan(before, after, layout, costs, capacity),
    plan_with_moves(before, after, layout, costs, capacity),
  )
}

// The same holds at any one block size.
pub fn plan_both_ways_in_blocks(
  before: [u8],
  after: [u8],
  layout: raw.Layout,
  costs: Costs,
  capacity: u64,
  block_size: Int,
) -> (List<Step>, List<Step>) {
  claim if succeeds { moves_only_if_cheaper(result.0, result.1, costs) }

  (
    plan_in_blocks(before, after, layout, costs, capacity, block_size, false),
    plan_in_blocks(before, after, layout, costs, capacity, block_size, true),
  )
}

// A block size of 1 gives the list that's given with none.
pub fn plan_in_single_pixels(
  before: [u8],
  after: [u8],
  layout: raw.Layout,
  costs: Costs,
  capacity: u64,
  wants_moves: Bool,
) -> (List<Step>, List<Step>) {
  claim if succeeds { result.0 == result.1 }

  without_blocks = if wants_moves {
    plan_with_moves(before, after, layout, costs, capacity)
  } else {
    plan(before, after, layout, costs, capacity)
  }

  (without_blocks, plan_in_blocks(before, after, layout, costs, capacity, 1, wants_moves))
}

// If the frame is a whole number of blocks, an encoder is never given a part of one.
pub fn plan_for_encoder(
  before: [u8],
  after: [u8],
  layout: raw.Layout,
  costs: Costs,
  capacity: u64,
  block_size: BlockSize,
  wants_moves: Bool,
) -> List<Step> {
  proved require layout.width % block_size == 0, layout.height % block_size == 0
  claim if succeeds {
    every step in result {
      if step is :upload(area) {
        every side in [area.left, area.top, area.right, area.bottom] { side % block_size == 0 }
      }
    }
  }

  plan_in_blocks(before, after, layout, costs, capacity, block_size, wants_moves)
}

// A move fills its rectangle with what its source held before, and changes no other byte.
pub fn apply_move(edit buffer: [u8], after: [u8], layout: Layout, move: Move) {
  spec to = move.to
  spec size = layout.bytes_per_pixel
  spec stride = layout.stride
  spec distance = (move.from_top - to.top) * stride + (move.from_left - to.left) * size
  proved require stride > 0
  claim if succeeds {
    every at in 0..buffer.size {
      is_moved =
        to.top <= at / stride < to.bottom and to.left * size <= at % stride < to.right * size
      buffer.get(at) == (old buffer).get(if is_moved { at + distance } else { at })
    }
  }

  apply(edit buffer, after, layout, [:move(move)])
  prove every at in 0..buffer.size {
    buffer[at] == byte_at(buffer, layout, at % stride, at / stride)
  }
}
