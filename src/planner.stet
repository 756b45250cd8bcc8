// Makes one list with scrolls and one without, and chooses between them.

import ./costs { Costs }
import ./damage { find_damage }
import ./geometry { Extent, Frames, Rect, bounds }
import ./meaning { byte_after, byte_at, cost_of, cost_of_step, covers, holds, is_wrong, source_row }
import ./merge { cover }
import ./scrolls { find_scrolls }
import ./steps { Scroll, Step }

// `damage` is what differs between the frames.
pub fn cheapest_list(frames: Frames, damage: [Rect], costs: Costs, limit: Extent) -> List<Step> {
  proved require limit > 0, not damage.is_empty(), can_finish(frames, [], damage)
  claim result.size <= limit, is_right(result, frames)
  claim cost_of(result, costs)
    <= Int(costs.per_upload) + frames.layout.width * frames.layout.height * costs.per_uploaded_pixel

  uploads = cover(damage, costs, limit)
  spec whole = Rect { left: 0, top: 0, right: frames.layout.width, bottom: frames.layout.height }
  plain = as_steps(frames, [], uploads)
  prove if bounds(damage) is some(box) {
    whole.contains(box)
      and box.pixel_count() <= whole.pixel_count()
      and cost_of_step(:upload(box), costs) <= cost_of_step(:upload(whole), costs)
  }

  // A scroll usually brings new rows into view, so half of the list is kept for uploads.
  scrolls = find_scrolls(frames, damage, uploads, costs, limit.ceil_div(2))
  scrolled = with_scrolls(frames, damage, scrolls, costs, limit) else return plain
  if costs.of_steps(scrolled) < costs.of_steps(plain) { scrolled } else { plain }
}

// Returns the scrolls, followed by uploads of whatever they leave wrong. Returns none if there are
// no scrolls, or no room for the uploads.
fn with_scrolls(
  frames: Frames,
  damage: [Rect],
  scrolls: [Scroll],
  costs: Costs,
  limit: Extent,
) -> List<Step>? {
  proved require scrolls.size <= limit, every scroll in scrolls { scroll.is_inside(frames.layout) }
  proved require can_finish(frames, [], damage)
  claim if result is some(steps) { steps.size <= limit and is_right(steps, frames) }

  written = try bounds(scrolls.map(scroll => scroll.to))
  changed = try bounds(damage)
  spec whole = Rect { left: 0, top: 0, right: frames.layout.width, bottom: frames.layout.height }

  // Outside these two areas the frames are equal, and stay so, which saves comparing them again.
  prove every y in 0..frames.layout.height, column in 0..frames.layout.row_size() {
    if not holds(written, frames.layout, column, y) {
      source_row(scrolls, frames.layout, column, y) == y
    }
  } by {
    unmoved(frames, scrolls, written, column, y)
  }

  left_over = find_damage(frames, scrolls, changed.joined(written))
  prove can_finish(frames, scrolls, left_over)

  if left_over.is_empty() { return as_steps(frames, scrolls, []) }
  if scrolls.size >= limit { return none }
  uploads = cover(left_over, costs, limit - scrolls.size)
  prove every area in uploads { whole.contains(area) }
  as_steps(frames, scrolls, uploads)
}

fn as_steps(frames: Frames, scrolls: [Scroll], uploads: [Rect]) -> List<Step> {
  proved require can_finish(frames, scrolls, uploads)
  claim is_right(result, frames)
  claim result
    == scrolls.map(scroll => Step.scroll(scroll)) + uploads.map(area => Step.upload(area))

  steps = scrolls.map(scroll => Step.scroll(scroll)) + uploads.map(area => Step.upload(area))
  prove every y in 0..frames.layout.height, column in 0..frames.layout.row_size() {
    byte_after(steps, frames.before, frames.after, frames.layout, column, y)
      == byte_at(frames.after, frames.layout, column, y)
  } by {
    scrolls_then_uploads(steps, frames, scrolls, uploads, column, y)
  }

  steps
}

// Whether these all stay inside the frame, and the uploads hold all that the scrolls leave wrong.
pub spec fn can_finish(frames: Frames, scrolls: [Scroll], uploads: [Rect]) -> Bool {
  layout = frames.layout
  is_inside =
    scrolls.all(scroll => scroll.is_inside(layout)) and uploads.all(area => layout.contains(area))
  is_inside and every y in 0..layout.height, column in 0..layout.row_size() {
    if is_wrong(frames, scrolls, column, y) { covers(uploads, layout, column, y) }
  }
}

// Whether the steps stay inside the frame, and turn the old one into the new.
pub spec fn is_right(steps: [Step], frames: Frames) -> Bool {
  layout = frames.layout
  steps.all(step => step.is_inside(layout))
    and every y in 0..layout.height, column in 0..layout.row_size() {
      byte_after(steps, frames.before, frames.after, layout, column, y)
        == byte_at(frames.after, layout, column, y)
    }
}

// A byte that no scroll writes stays in its row.
proof fn unmoved(frames: Frames, scrolls: [Scroll], written: Rect, column: Int, y: Int) {
  require every scroll in scrolls { written.contains(scroll.to) }
  require not holds(written, frames.layout, column, y)
  claim source_row(scrolls, frames.layout, column, y) == y
}

// With the scrolls first, a byte ends up as the new frame's if an upload holds it, and otherwise as
// the scrolls left it.
proof fn scrolls_then_uploads(
  steps: [Step],
  frames: Frames,
  scrolls: [Scroll],
  uploads: [Rect],
  column: Int,
  y: Int,
) {
  require steps.size == scrolls.size + uploads.size
  require every i in 0..scrolls.size { steps[i] == Step.scroll(scrolls[i]) }
  require every i in 0..uploads.size { steps[scrolls.size + i] == Step.upload(uploads[i]) }
  decreases steps.size

  spec layout = frames.layout
  claim byte_after(steps, frames.before, frames.after, layout, column, y)
    == if covers(uploads, layout, column, y) {
      byte_at(frames.after, layout, column, y)
    } else {
      byte_at(frames.before, layout, column, source_row(scrolls, layout, column, y))
    }

  if uploads.size > 0 {
    scrolls_then_uploads(
      steps[..steps.size - 1],
      frames,
      scrolls,
      uploads[..uploads.size - 1],
      column,
      y,
    )
  } else if scrolls.last() is some(last) {
    from_y = if holds(last.to, layout, column, y) { y - last.to.top + last.from_top } else { y }
    scrolls_then_uploads(
      steps[..steps.size - 1],
      frames,
      scrolls[..scrolls.size - 1],
      uploads,
      column,
      from_y,
    )
  }
}
