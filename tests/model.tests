// A slow, plain account of what a list means. It calls none of the library's code.

import ../src/costs { Costs }
import ../src/geometry { Rect }
import ../src/raw { Layout, Move, Scroll, Step }

pub fn rect(left: Int, top: Int, right: Int, bottom: Int) -> Rect {
  Rect { left, top, right, bottom }
}

pub fn upload(left: Int, top: Int, right: Int, bottom: Int) -> Step {
  :upload(raw.Rect { left, top, right, bottom })
}

pub fn copy_to(left: Int, top: Int, right: Int, bottom: Int, from_top: Int) -> Step {
  :scroll(Scroll { to: raw.Rect { left, top, right, bottom }, from_top })
}

pub fn scroll(to: Rect, from_top: Int) -> Step {
  copy_to(to.left, to.top, to.right, to.bottom, from_top)
}

pub fn move_to(left: Int, top: Int, right: Int, bottom: Int, from: (Int, Int)) -> Step {
  :move(Move { to: raw.Rect { left, top, right, bottom }, from_left: from.0, from_top: from.1 })
}

pub fn move(to: Rect, from_left: Int, from_top: Int) -> Step {
  move_to(to.left, to.top, to.right, to.bottom, (from_left, from_top))
}

// Each step reads from a snapshot, so it doesn't matter here whether a copy overlaps itself.
pub fn plainly_applied(before: [u8], after: [u8], layout: Layout, steps: [Step]) -> List<u8> {
  var buffer = copy before
  for step in steps {
    (to, from_left, from_top, source) = match step {
      :scroll(moved) => (moved.to, moved.to.left, moved.from_top, copy buffer)
      :move(moved) => (moved.to, moved.from_left, moved.from_top, copy buffer)
      :upload(area) => (area, area.left, area.top, copy after)
    }

    size = layout.bytes_per_pixel
    for row in 0..to.bottom - to.top {
      for at in 0..(to.right - to.left) * size {
        buffer[(to.top + row) * layout.stride + to.left * size + at] =
          source[(from_top + row) * layout.stride + from_left * size + at]
      }
    }
  }

  buffer
}

pub fn plain_cost(steps: [Step], costs: Costs) -> Int {
  steps.sum(step => {
    (to, per_step, per_pixel) = match step {
      :scroll(moved) => (moved.to, costs.per_scroll, costs.per_scrolled_pixel)
      :move(moved) => (moved.to, costs.per_scroll, costs.per_scrolled_pixel)
      :upload(area) => (area, costs.per_upload, costs.per_uploaded_pixel)
    }

    (to.right - to.left) * (to.bottom - to.top) * per_pixel + per_step
  })
}

// Prices at which one more step costs as much as uploading so many pixels.
pub fn step_costing(pixels: u32) -> Costs {
  Costs {
    per_upload: pixels * 10,
    per_uploaded_pixel: 10,
    per_scroll: pixels * 10,
    per_scrolled_pixel: 1,
  }
}
