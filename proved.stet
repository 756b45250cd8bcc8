// The rule that takes both calls to state. It names only the buffers' own bytes, so it doesn't
// depend on what src/meaning.stet says that a list means.

import ./repaint { apply, plan }
import ./src/costs { Costs }
import ./src/geometry { Layout }
import ./src/meaning { byte_at }

// Given buffers that fit and room for one step, planning and then applying is never refused. It
// leaves the new frame's pixels in the buffer, and every other byte as it was.
pub fn plan_and_apply(edit buffer: [u8], after: [u8], layout: Layout, costs: Costs, capacity: u64) {
  spec row_size = layout.width * layout.bytes_per_pixel
  spec stride = layout.stride
  spec frame_size = (layout.height - 1) * stride + row_size
  proved require layout.bytes_per_pixel > 0, 0 < row_size <= stride, capacity > 0
  proved require frame_size <= buffer.size, frame_size <= after.size
  claim never panics
  claim terminates
  claim succeeds
  claim every at in 0..buffer.size {
    buffer[at]
      == if at < frame_size and at % stride < row_size { after[at] } else { old buffer[at] }
  }

  steps = plan(buffer, after, layout, costs, capacity)
  apply(edit buffer, after, layout, steps)

  prove every at in 0..buffer.size {
    buffer[at]
      == if at < frame_size and at % stride < row_size { after[at] } else { old buffer[at] }
  } by {
    prove buffer[at] == byte_at(buffer, layout, at % stride, at / stride)
  }
}
