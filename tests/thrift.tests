// The claims allow any list that's no dearer than a full repaint, and the plain planner shares the
// tuned one's ideas. So these tests compare a list's cost with that of the obvious list, which an
// application could write for itself because it knows what it drew.

import random
import ../repaint { plan }
import ../src/costs { Costs }
import ../src/steps { Step }
import ./model { plain_cost, rect, step_costing }
import ./scene { Scene }

fn planned_cost(scene: Scene, costs: Costs) -> Int {
  plain_cost(plan(scene.before, scene.after, scene.layout, costs, 16), costs)
}

fn between(edit rng: random.Rng, low: Int, high: Int) -> Int { low + rng.below(high - low + 1) }

test "lines that meet or cross cost at most three times their own uploads" (seed: u64) {
  var rng = random.new(seed)
  (long, short) = (between(edit rng, 200, 900), between(edit rng, 90, 200))
  (width, height) = if rng.below(2) == 0 { (long, short) } else { (short, long) }
  (left, top, thickness) = (rng.below(32), rng.below(32), between(edit rng, 1, 6))
  (right, bottom) = (left + width, top + height)

  // Any of a box's sides, and of a cross inside it. A tile's changes are always uploaded together,
  // so lines that run side by side are more than a tile apart.
  var lines = List<Step>(), scene = Scene(right, bottom)
  xs = [left, between(edit rng, left + 40, right - 46), right - thickness]
  ys = [top, between(edit rng, top + 40, bottom - 46), bottom - thickness]
  for area in xs.map(x => rect(x, top, x + thickness, bottom))
      + ys.map(y => rect(left, y, right, y + thickness)) {
    if rng.below(2) == 0 { continue }
    scene.scribble(area)
    lines.push(:upload(area))
  }

  // The tile where two lines meet may be a step of its own, and cut both in two.
  costs = step_costing(u32(between(edit rng, 1000, 8000)))
  expect planned_cost(scene, costs) <= 3 * plain_cost(lines, costs)
}
