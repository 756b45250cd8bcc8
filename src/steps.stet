// The steps that a list is made of, and what each does to a buffer.

import ./geometry { Extent, Layout, Rect }
import ./meaning { byte_at, holds }

// A copy within the buffer. It fills `to` from the same columns of the rows that start at
// `from_top`, as they were before this step. The two areas may overlap.
pub data Scroll { to: Rect, from_top: Extent }

pub fn Scroll.source(self) -> Rect {
  Rect { ..@to, top: @from_top, bottom: @from_top + @to.height() }
}

pub fn Scroll.is_inside(self, layout: Layout) -> Bool {
  layout.contains(@to) and @from_top + @to.height() <= layout.height
}

// A scroll moves pixels that are already in the buffer. An upload takes its rectangle from the new
// frame.
pub type Step = scroll(Scroll) | upload(Rect)

pub fn Step.is_inside(self, layout: Layout) -> Bool {
  match self {
    :scroll(scroll) => scroll.is_inside(layout)
    :upload(area) => layout.contains(area)
  }
}

pub fn move_rows(edit buffer: [u8], layout: Layout, scroll: Scroll) {
  require layout.is_valid(), layout.fits_in(buffer.size), scroll.is_inside(layout)
  claim every y: Size {
    every column in 0..layout.stride {
      from_y = if holds(scroll.to, layout, column, y) {
        y - scroll.to.top + scroll.from_top
      } else {
        y
      }

      byte_at(buffer, layout, column, y) == byte_at(old buffer, layout, column, from_y)
    }
  }

  to = scroll.to
  for done in 0..to.height() {
    invariant every y: Size {
      every column in 0..layout.stride {
        is_done = if to.top < scroll.from_top { y < to.top + done } else { y >= to.bottom - done }
        from_y = if is_done and holds(to, layout, column, y) {
          y - to.top + scroll.from_top
        } else {
          y
        }

        byte_at(buffer, layout, column, y) == byte_at(old buffer, layout, column, from_y)
      }
    }

    // Starting from the edge that the rows move toward, each is read before it's overwritten.
    row = if to.top < scroll.from_top { done } else { to.height() - 1 - done }
    move_row(edit buffer, layout, to, scroll.from_top + row, to.top + row)
  }
}

fn move_row(edit buffer: [u8], layout: Layout, area: Rect, from_y: Extent, to_y: Extent) {
  require layout.is_valid(), layout.fits_in(buffer.size), layout.contains(area)
  require from_y < layout.height, area.top <= to_y < area.bottom
  claim every y: Size {
    every column in 0..layout.stride {
      is_moved = y == to_y and holds(area, layout, column, y)
      byte_at(buffer, layout, column, y)
        == byte_at(old buffer, layout, column, if is_moved { from_y } else { y })
    }
  }

  left = area.left * layout.bytes_per_pixel
  right = area.right * layout.bytes_per_pixel
  buffer.copy_items(from_y * layout.stride + left, to_y * layout.stride + left, right - left)
}

pub fn upload_rows(edit buffer: [u8], after: [u8], layout: Layout, area: Rect) {
  require layout.is_valid(), layout.fits_in(buffer.size), layout.fits_in(after.size)
  require layout.contains(area)
  claim every y: Size {
    every column in 0..layout.stride {
      source = if holds(area, layout, column, y) { after } else { old buffer }
      byte_at(buffer, layout, column, y) == byte_at(source, layout, column, y)
    }
  }

  for row in area.top..area.bottom {
    invariant every y: Size {
      every column in 0..layout.stride {
        source = if y < row and holds(area, layout, column, y) { after } else { old buffer }
        byte_at(buffer, layout, column, y) == byte_at(source, layout, column, y)
      }
    }

    start = row * layout.stride + area.left * layout.bytes_per_pixel
    end = row * layout.stride + area.right * layout.bytes_per_pixel
    buffer[start..end].copy_from(after[start..end])
  }
}
