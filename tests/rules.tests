// Plans a scene for a test, and checks all of the rules that any list has to keep.

import ../repaint { apply, default_costs, plan, plan_in_blocks, plan_with_moves }
import ../src/costs { Costs }
import ../src/geometry { max_extent }
import ../src/raw { Layout, Step }
import ./model { plain_cost, plainly_applied, upload }
import ./plain/planner { plain_plan }
import ./scene { Scene }

pub fn planned(
  scene: Scene,
  capacity: u64 = 16,
  costs: Costs = default_costs(),
  block_size: Int = 1,
  wants_moves: Bool = false,
) -> List<Step> {
  Scene { before, after, layout } = scene
  unasked = plan_in_blocks(before, after, layout, costs, capacity, block_size, false)
  expect not has_move(unasked)
  if block_size == 1 {
    expect unasked == plan(before, after, layout, costs, capacity)
  }

  expect unasked == plain_plan(scene.frames(), costs, Int(min(capacity, max_extent)), block_size)

  var steps = copy unasked
  if wants_moves {
    steps = plan_in_blocks(before, after, layout, costs, capacity, block_size, true)
    if block_size == 1 {
      expect steps == plan_with_moves(before, after, layout, costs, capacity)
    }

    expect steps == unasked
      or (has_move(steps) and plain_cost(steps, costs) < plain_cost(unasked, costs))
  }

  expect plain_cost(steps, costs) <= plain_cost([upload(0, 0, layout.width, layout.height)], costs)
  expect_in_order(steps, capacity)
  expect_whole_blocks(steps, block_size, layout)
  expect_new_frame(steps, scene)
  steps
}

// What a list costs at the default prices.
pub fn cost(steps: [Step]) -> Int { plain_cost(steps, default_costs()) }

fn has_move(steps: [Step]) -> Bool { steps.any(step => step is :move(_)) }

// The copies come first and keep to their share of the capacity, and only a scroll goes straight.
fn expect_in_order(steps: [Step], capacity: u64) {
  copy_count = steps.count(step => step is not :upload(_))
  expect steps.size <= capacity and copy_count <= 16 and 2 * copy_count - 1 <= capacity
  expect steps[copy_count..].all(step => step is :upload(_))
  expect not steps.any(step => step is :move(moved) and moved.from_left == moved.to.left)
}

fn expect_whole_blocks(steps: [Step], block_size: Int, layout: Layout) {
  for step in steps {
    :upload(area) = step else continue
    expect area.left % block_size == 0 and area.top % block_size == 0
    expect area.right % block_size == 0 or area.right == layout.width
    expect area.bottom % block_size == 0 or area.bottom == layout.height
  }
}

// The list gives the new frame, whether the model or the library applies it.
fn expect_new_frame(steps: [Step], scene: Scene) {
  wanted = scene.wanted()
  expect steps.is_empty() == (scene.before == wanted)
  expect plainly_applied(scene.before, scene.after, scene.layout, steps) == wanted

  var buffer = copy scene.before
  apply(edit buffer, scene.after, scene.layout, steps)
  expect buffer == wanted
}
