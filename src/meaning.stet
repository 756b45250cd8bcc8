// What a list of steps means, for claims to use. None of this runs. A `column` counts bytes from
// the start of a row.

import ./geometry { Layout, Rect }
import ./steps { Step }

pub spec fn byte_at(frame: [u8], layout: Layout, column: Int, y: Int) -> u8 {
  frame.get(y * layout.stride + column) else 0
}

// Whether the byte belongs to one of the area's pixels.
pub spec fn holds(area: Rect, layout: Layout, column: Int, y: Int) -> Bool {
  area.top <= y < area.bottom
    and area.left * layout.bytes_per_pixel <= column < area.right * layout.bytes_per_pixel
}

// What a byte of the old buffer becomes. A scroll reads the buffer as the earlier steps left it.
pub spec fn byte_after(
  steps: [Step],
  before: [u8],
  after: [u8],
  layout: Layout,
  column: Int,
  y: Int,
) -> u8 {
  last = steps.last() else return byte_at(before, layout, column, y)
  earlier = steps[..steps.size - 1]
  match last {
    :upload(area) if holds(area, layout, column, y) => byte_at(after, layout, column, y)
    :scroll(scroll) if holds(scroll.to, layout, column, y) =>
      byte_after(earlier, before, after, layout, column, y - scroll.to.top + scroll.from_top)
    else => byte_after(earlier, before, after, layout, column, y)
  }
}
