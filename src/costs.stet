// What a list costs to carry out.

import ./geometry { Rect, is_in_range, max_extent }
import ./meaning { cost_of, cost_of_step, cost_of_uploads }
import ./raw { Step }
import ./steps { upload_step }

// The caller's prices, all in one unit of its choice, such as picoseconds. A step costs the fixed
// price of its kind, plus the price of each pixel that it writes. A move is priced as a scroll is.
pub data Costs {
  per_upload: u32,
  per_uploaded_pixel: u32,
  per_scroll: u32,
  per_scrolled_pixel: u32,
}

// A price has 32 bits and a count of pixels has 62, so no step costs as much as this.
const step_cost_bound: i128 = 1 << 95

pub fn Costs.of_step(self, step: Step) -> i128 {
  proved require is_in_range(step.area())
  claim result == cost_of_step(step, self), 0 <= result < step_cost_bound

  area = step.area()
  pixel_count = (area.right - area.left) * (area.bottom - area.top)
  match step {
    :scroll(_) | :move(_) => i128(@per_scroll) + i128(@per_scrolled_pixel) * pixel_count
    :upload(_) => i128(@per_upload) + i128(@per_uploaded_pixel) * pixel_count
  }
}

pub fn Costs.of_steps(self, steps: [Step]) -> i128 {
  require steps.size <= max_extent
  proved require every step in steps { is_in_range(step.area()) }
  claim result == cost_of(steps, self), result >= 0

  var total: i128 = 0
  for at, step in steps {
    invariant total == cost_of(steps[..at], self), 0 <= total <= at * step_cost_bound

    total += @of_step(step)
  }

  total
}

pub fn Costs.of_uploads(self, areas: [Rect]) -> i128 {
  require areas.size <= max_extent
  claim result == cost_of_uploads(areas, self)

  @of_steps(areas.map(area => upload_step(area)))
}

// The most pixels that are worth uploading needlessly, to save one upload.
pub fn Costs.affordable_waste(self) -> Int {
  if @per_uploaded_pixel == 0 { Int.max_value() } else { @per_upload / @per_uploaded_pixel }
}
