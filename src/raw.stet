// The types that C passes and gets back. Their numbers may have any 64-bit value. Give none of them
// a range, since a value outside it would abort the caller's process before a call could refuse it.

// The shape of a frame. Row y starts at byte y * stride, and whatever lies between one row's last
// pixel and the next row is padding. Pixels are only compared and copied, so any format will do.
// It's refused unless each number is from 0 to INT32_MAX.
pub data Layout { width: Int, height: Int, bytes_per_pixel: Int, stride: Int }

// The pixels from (left, top) up to, but not including, (right, bottom). It fits a frame if
// 0 <= left <= right <= width and 0 <= top <= bottom <= height, so it may be empty.
pub data Rect { left: Int, top: Int, right: Int, bottom: Int }

fn Rect.is_inside(self, layout: Layout) -> Bool {
  0 <= @left <= @right <= layout.width and 0 <= @top <= @bottom <= layout.height
}

// A copy within the buffer. It fills `to` from the same columns of the rows that start at
// `from_top`, as they were before this step. The two areas may overlap, and both have to fit.
pub data Scroll { to: Rect, from_top: Int }

// A copy in any direction. It fills `to` from the area of the same size whose top left corner is
// (from_left, from_top), as that was before this step. The two may overlap, and both have to fit.
pub data Move { to: Rect, from_left: Int, from_top: Int }

// A scroll or a move copies pixels that are already in the buffer. An upload takes its rectangle
// from the new frame. C numbers the kinds in this order.
pub type Step = scroll(Scroll) | upload(Rect) | move(Move)

// The pixels that it writes.
pub fn Step.area(self) -> Rect {
  match self {
    :scroll(scroll) => scroll.to
    :upload(area) => area
    :move(move) => move.to
  }
}

pub fn Step.is_inside(self, layout: Layout) -> Bool {
  match self {
    // `to` is tested first, so that no subtraction can overflow.
    :scroll(Scroll { to, from_top }) =>
      to.is_inside(layout) and 0 <= from_top <= layout.height - (to.bottom - to.top)
    :upload(area) => area.is_inside(layout)
    :move(Move { to, from_left, from_top }) => to.is_inside(layout)
      and 0 <= from_left <= layout.width - (to.right - to.left)
      and 0 <= from_top <= layout.height - (to.bottom - to.top)
  }
}
