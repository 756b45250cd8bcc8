// What a list costs to carry out.

import ./geometry { Rect }
import ./meaning { cost_of, cost_of_uploads }
import ./steps { Scroll, Step }

// The caller's prices, all in one unit of its choice, such as picoseconds. A step costs the fixed
// price of its kind, plus the price of each pixel that it writes.
pub data Costs {
  per_upload: u32,
  per_uploaded_pixel: u32,
  per_scroll: u32,
  per_scrolled_pixel: u32,
}

pub fn Costs.of_upload(self, area: Rect) -> i128 {
  i128(@per_upload) + i128(@per_uploaded_pixel) * area.pixel_count()
}

pub fn Costs.of_uploads(self, areas: [Rect]) -> i128 {
  claim result == cost_of_uploads(areas, self)

  areas.sum(area => @of_upload(area))
}

pub fn Costs.of_scroll(self, scroll: Scroll) -> i128 {
  i128(@per_scroll) + i128(@per_scrolled_pixel) * scroll.to.pixel_count()
}

pub fn Costs.of_steps(self, steps: [Step]) -> i128 {
  claim result == cost_of(steps, self)

  steps.sum(step => match step {
    :scroll(scroll) => @of_scroll(scroll)
    :upload(area) => @of_upload(area)
  })
}

// The most pixels that are worth uploading needlessly, to save one upload.
pub fn Costs.affordable_waste(self) -> Int {
  if @per_uploaded_pixel == 0 { Int.max_value() } else { @per_upload / @per_uploaded_pixel }
}
