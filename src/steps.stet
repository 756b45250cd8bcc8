// The steps that a list is made of, and what each does to a buffer.

import ./compare { ahead_of, group_size, prefetch_step, step_size }
import ./geometry { Extent, Layout, Rect }
import ./meaning { byte_at, holds }

// A copy within the buffer. It fills `to` from the same columns of the rows that start at
// `from_top`, as they were before this step. The two areas may overlap.
pub data Scroll { to: Rect, from_top: Extent }

pub fn Scroll.source(self) -> Rect {
  Rect { ..@to, top: @from_top, bottom: @from_top + @to.height() }
}

pub fn Scroll.is_inside(self, layout: Layout) -> Bool {
  layout.contains(@to) and @from_top + @to.height() <= layout.height
}

// A scroll moves pixels that are already in the buffer. An upload takes its rectangle from the new
// frame.
pub type Step = scroll(Scroll) | upload(Rect)

pub fn Step.is_inside(self, layout: Layout) -> Bool {
  match self {
    :scroll(scroll) => scroll.is_inside(layout)
    :upload(area) => layout.contains(area)
  }
}

// A scroll that goes further than this many bytes of its own would find that the rows it overwrites
// had left the cache since it read them.
const far = 256 << 10

// Rows with fewer bytes than this are only worth reading in order.
const narrow = 1024

pub fn move_rows(edit buffer: [u8], layout: Layout, scroll: Scroll) {
  require layout.is_valid(), layout.fits_in(buffer.size), scroll.is_inside(layout)
  tested claim every y: Size {
    every column in 0..layout.stride {
      from_y = if holds(scroll.to, layout, column, y) {
        y - scroll.to.top + scroll.from_top
      } else {
        y
      }

      byte_at(buffer, layout, column, y) == byte_at(old buffer, layout, column, from_y)
    }
  }

  to = scroll.to
  distance = (scroll.from_top - to.top).abs()

  // Starting from the edge that the rows move toward, each is read before it's overwritten. A far
  // scroll follows each row with the one that takes its place, which keeps that so.
  row_size = layout.column(to.width())
  period = if row_size >= narrow and distance > far / row_size { distance } else { 1 }
  for first in 0..min(period, to.height()) {
    for done in first..to.height() by period {
      row = if to.top < scroll.from_top { done } else { to.height() - 1 - done }
      move_row(edit buffer, layout, to, scroll.from_top + row, to.top + row)
    }
  }
}

fn move_row(edit buffer: [u8], layout: Layout, area: Rect, from_y: Extent, to_y: Extent) {
  require layout.is_valid(), layout.fits_in(buffer.size), layout.contains(area)
  require from_y < layout.height, area.top <= to_y < area.bottom
  claim every y: Size {
    every column in 0..layout.stride {
      is_moved = y == to_y and holds(area, layout, column, y)
      byte_at(buffer, layout, column, y)
        == byte_at(old buffer, layout, column, if is_moved { from_y } else { y })
    }
  }

  left = area.left * layout.bytes_per_pixel
  right = area.right * layout.bytes_per_pixel
  buffer.copy_items(from_y * layout.stride + left, to_y * layout.stride + left, right - left)
}

// An upload of more bytes than this is unlikely to be in the cache, so it's copied in groups of
// rows.
const large = 256 << 10

pub simd fn upload_rows(edit buffer: [u8], after: [u8], layout: Layout, area: Rect) {
  require layout.is_valid(), layout.fits_in(buffer.size), layout.fits_in(after.size)
  require layout.contains(area)
  tested claim every y: Size {
    every column in 0..layout.stride {
      source = if holds(area, layout, column, y) { after } else { old buffer }
      byte_at(buffer, layout, column, y) == byte_at(source, layout, column, y)
    }
  }

  (stride, row_size) = (layout.stride, layout.column(area.width()))
  in_steps = if area.pixel_count() > large / layout.bytes_per_pixel {
    row_size / step_size * step_size
  } else {
    0
  }

  for top in area.top..area.bottom by group_size {
    count = min(group_size, area.bottom - top)
    start = top * stride + layout.column(area.left)
    for at in 0..in_steps by step_size {
      ahead = ahead_of(at, row_size, stride)
      for row in 0..count {
        prefetch_step(after, start + row * stride + ahead)
        prefetch_step(buffer, start + row * stride + ahead)
        buffer[start + row * stride + at..][..step_size].copy_from(
          after[start + row * stride + at..][..step_size]
        )
      }
    }

    for row in 0..count {
      (from, end) = (start + row * stride + in_steps, start + row * stride + row_size)
      buffer[from..end].copy_from(after[from..end])
    }
  }
}
