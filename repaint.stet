// Finds a short list of copies and uploads that turns a window's old frame into its new one.

import ./src/costs { Costs }
import ./src/damage { find_damage }
import ./src/geometry { Frames, Layout, Rect, bounds }
import ./src/meaning { byte_after, byte_at }
import ./src/merge { cover }
import ./src/scrolls { find_scrolls }
import ./src/steps { Scroll, Step, move_rows, upload_rows }

// Why a call was refused.
// - bad_layout: a pixel has no bytes, or a row is longer than the stride.
// - buffer_too_small: a buffer ends before the layout's last pixel.
// - no_capacity: the frames differ, but the list may have no steps.
// - step_outside_frame: a step would read or write outside the frame.
pub type Problem = bad_layout | buffer_too_small | no_capacity | step_outside_frame

// Prices to start from, until you've measured your own. One more step costs as much as uploading
// 64 by 64 pixels, and scrolling a pixel costs a tenth of uploading it.
export fn default_costs() -> Costs {
  Costs { per_upload: 40_960, per_uploaded_pixel: 10, per_scroll: 40_960, per_scrolled_pixel: 1 }
}

// Returns at most `capacity` steps that turn the frame `before` into `after`, and that cost no more
// than one upload of the whole frame. Both frames have the given layout.
export fn plan(before: [u8], after: [u8], layout: Layout, costs: Costs, capacity: u64) -> List<Step>
    fails Problem {
  check_buffers(layout, before.size, after.size)
  if layout.width == 0 or layout.height == 0 { return [] }

  frames = Frames { before, after, layout }
  whole = Rect { left: 0, top: 0, right: layout.width, bottom: layout.height }
  damage = find_damage(frames, [], whole)
  if damage.is_empty() { return [] }
  if capacity == 0 { fail :no_capacity }

  // No list could be longer than this in any case.
  limit = Size(min(capacity, u64(after.size)))
  uploads = cover(damage, costs, limit)
  plain = uploads.map(area => Step.upload(area))

  // A scroll usually brings new rows into view, so half of the list is kept for uploads.
  scrolls = find_scrolls(frames, damage, uploads, costs, limit.ceil_div(2))
  scrolled = with_scrolls(frames, damage, scrolls, costs, limit) else return plain
  if costs.of_steps(scrolled) < costs.of_steps(plain) { scrolled } else { plain }
}

// Returns the scrolls, followed by uploads of whatever they leave wrong. Returns none if there are
// no scrolls, or no room for the uploads.
fn with_scrolls(
  frames: Frames,
  damage: [Rect],
  scrolls: [Scroll],
  costs: Costs,
  limit: Size,
) -> List<Step>? {
  // Outside these two areas the frames are equal, and stay so.
  written = try bounds(scrolls.map(scroll => scroll.to))
  changed = try bounds(damage)
  left_over = find_damage(frames, scrolls, changed.joined(written))

  steps = scrolls.map(scroll => Step.scroll(scroll))
  if left_over.is_empty() { return steps }
  if scrolls.size >= limit { return none }
  steps + cover(left_over, costs, limit - scrolls.size).map(area => Step.upload(area))
}

// Carries out the steps on `buffer`, in order and in place. Uploads are read from `after`, the new
// frame. If the call is refused, the buffer is left as it was.
export fn apply(edit buffer: [u8], after: [u8], layout: Layout, steps: [Step]) fails Problem {
  claim never panics
  claim never allocates
  claim terminates
  claim succeeds
    == (layout.is_valid()
      and layout.fits_in(buffer.size)
      and layout.fits_in(after.size)
      and every step in steps { step.is_inside(layout) })
  claim if fails { buffer == old buffer }
  claim if succeeds {
    every y: Size {
      every column in 0..layout.stride {
        byte_at(buffer, layout, column, y)
          == byte_after(steps, old buffer, after, layout, column, y)
      }
    }
  }

  check_buffers(layout, buffer.size, after.size)
  if not steps.all(step => step.is_inside(layout)) { fail :step_outside_frame }

  for at, step in steps {
    invariant every y: Size {
      every column in 0..layout.stride {
        byte_at(buffer, layout, column, y)
          == byte_after(steps[..at], old buffer, after, layout, column, y)
      }
    }

    match step {
      :scroll(scroll) => move_rows(edit buffer, layout, scroll)
      :upload(area) => upload_rows(edit buffer, after, layout, area)
    }
  }
}

fn check_buffers(layout: Layout, before_size: Size, after_size: Size) fails Problem {
  if not layout.is_valid() { fail :bad_layout }
  if not layout.fits_in(before_size) or not layout.fits_in(after_size) { fail :buffer_too_small }
}
