// The steps that a list is made of, and what each does to a buffer.

import ./geometry { Extent, Layout, Rect }

// A copy within the buffer. It fills `to` from the same columns of the rows that start at
// `from_top`, as they were before this step. The two areas may overlap.
pub data Scroll { to: Rect, from_top: Extent }

pub fn Scroll.source(self) -> Rect {
  Rect { ..@to, top: @from_top, bottom: @from_top + @to.height() }
}

// A scroll moves pixels that are already in the buffer. An upload takes its rectangle from the new
// frame.
pub type Step = scroll(Scroll) | upload(Rect)

pub fn Step.is_inside(self, layout: Layout) -> Bool {
  match self {
    :scroll(scroll) =>
      layout.contains(scroll.to) and scroll.from_top + scroll.to.height() <= layout.height
    :upload(area) => layout.contains(area)
  }
}

pub fn Step.apply(self, edit buffer: [u8], after: [u8], layout: Layout) {
  require layout.is_valid(), layout.fits_in(buffer.size), layout.fits_in(after.size)
  require @is_inside(layout)

  match self {
    :scroll(scroll) => move_rows(edit buffer, layout, scroll)
    :upload(area) => upload_rows(edit buffer, after, layout, area)
  }
}

fn move_rows(edit buffer: [u8], layout: Layout, scroll: Scroll) {
  to = scroll.to
  left = to.left * layout.bytes_per_pixel
  size = to.width() * layout.bytes_per_pixel
  for done in 0..to.height() {
    // Starting from the edge that the rows move toward, each is read before it's overwritten.
    row = if to.top < scroll.from_top { done } else { to.height() - 1 - done }
    from = (scroll.from_top + row) * layout.stride + left
    buffer.copy_items(from, (to.top + row) * layout.stride + left, size)
  }
}

fn upload_rows(edit buffer: [u8], after: [u8], layout: Layout, area: Rect) {
  for y in area.top..area.bottom {
    start = y * layout.stride + area.left * layout.bytes_per_pixel
    end = y * layout.stride + area.right * layout.bytes_per_pixel
    buffer[start..end].copy_from(after[start..end])
  }
}
