import random
import ../repaint { default_costs, plan_with_moves }
import ../src/costs { Costs }
import ../src/raw { Step }
import ../src/steps { upload_step }
import ./model { move, rect, scroll, step_costing, upload }
import ./plain/blocks { whole_blocks }
import ./rules { cost, planned }
import ./scene { Scene, any_pans, busy_scene }

fn with_moves(scene: Scene, capacity: u64 = 16, costs: Costs = default_costs()) -> List<Step> {
  planned(scene, capacity, costs, wants_moves: true)
}

test "a frame that shifted left is a move and an upload, if that's asked for and pays" {
  var scene = busy_scene(640, 480, 4)
  scene.pan(rect(0, 0, 640, 480), 24, 0)
  wanted = [move(rect(0, 0, 616, 480), 24, 0), upload(616, 0, 640, 480)]
  expect cost(wanted) == 492_800
  expect with_moves(scene) == wanted and with_moves(scene, 2) == wanted

  whole = [upload(0, 0, 640, 480)]
  expect planned(scene) == whole and with_moves(scene, 1) == whole
  expect with_moves(scene, costs: Costs { ..default_costs(), per_scrolled_pixel: 10 }) == whole
}

test "a frame that shifted up is a scroll, whether or not moves are asked for" {
  var scene = busy_scene(640, 480, 4)
  scene.scroll(rect(0, 0, 640, 480), 24)
  expect with_moves(scene) == [scroll(rect(0, 0, 640, 456), 24), upload(0, 456, 640, 480)]
}

test "a pane that's panned diagonally is moved, unless there's no room for both uploads" {
  set_time_limit(120s)
  var scene = busy_scene(1920, 1080, each(1, 3, 4))
  scene.pan(rect(300, 100, 1500, 900), each(5, -5), each(20, -20))
  expect cost(with_moves(scene)) <= 2_000_970
  expect with_moves(scene, 2) == [upload(300, 100, 1500, 900)]
}

test "a dialog that's dragged is moved" {
  var scene = busy_scene(1920, 1080, 4)
  scene.scribble(rect(500, 300, 1100, 700), 2)
  var dragged = busy_scene(1920, 1080, 4)
  dragged.scribble(rect(512, 305, 1112, 705), 2)
  scene.before = scene.after
  scene.after = dragged.after
  expect cost(with_moves(scene)) <= 660_420
}

test "one list has a scroll and a move, for panes that went different ways" {
  var scene = busy_scene(1920, 1080, 4)
  scene.scroll(rect(0, 0, 400, 1080), 38)
  scene.pan(rect(400, 0, 1920, 1080), -1, 0, 98)
  steps = with_moves(scene)
  expect steps.has(scroll(rect(0, 0, 400, 1042), 38))
  expect steps.has(move(rect(401, 0, 1920, 1080), 400, 0))
  expect cost(steps) <= 3_575_940
}

test "dragging a splitter moves the pane beyond it, and not that pane's scroll bar" {
  var scene = busy_scene(900, 400)
  scene.pan(rect(400, 0, 886, 400), -30, 0)
  expect with_moves(scene) == [move(rect(430, 0, 886, 400), 400, 0), upload(400, 0, 430, 400)]
}

fn expect_cheap_detail(seed: u64) {
  var rng = random.new(seed), scene = busy_scene(330, 300)
  (left, top) = (rng.below(40), rng.below(40))
  across = (1 + rng.below(40)) * [1, -1][rng.below(2)]
  down = rng.below(81) - 40
  scene.pan(rect(left, top, left + 256, top + 256), across, down)
  alone = cost(with_moves(scene))

  (x, y) = (left + rng.below(255), top + rng.below(190))
  detail = [rect(x, y, x + 2, y + 20), rect(left + 256, y, left + 270, y + 66)][rng.below(2)]
  scene.scribble(detail, 5)
  added = cost(with_moves(scene)) - alone

  // A tile's changes go together. So at the move's edge, a detail may cost its whole tiles, and cut
  // an upload in two. In the last few columns, it may end the move too.
  tiles = whole_blocks(detail, 32, scene.layout)
  (to_left, to_top) = (left + max(-across, 0), top + max(-down, 0))
  inside = rect(to_left + 8, to_top, to_left + 248 - across.abs(), to_top + 256 - down.abs())
  if inside.contains(tiles) {
    expect added <= cost([upload_step(detail)]) * 3 / 2
  } else {
    expect added <= cost([upload_step(tiles)]) + 2 * default_costs().per_upload
  }
}

test "a caret or a scroll bar adds only about its own upload to a pan" (seed: u64) {
  set_time_limit(120s)
  expect_cheap_detail(seed)
}

test "so do these, which are at the edges of their moves" {
  expect_cheap_detail(each(758_484_428, 501_328_454))
}

test "two panes that go the same way leave the gutter between them alone" {
  var scene = busy_scene(1400, 300)
  scene.pan(rect(0, 0, 680, 300), 9, 0)
  scene.pan(rect(720, 0, 1400, 300), 9, 0, 98)
  steps = with_moves(scene)
  expect steps.size == 4
  expect steps.has(move(rect(0, 0, 671, 300), 9, 0))
  expect steps.has(move(rect(720, 0, 1391, 300), 729, 0))
}

test "many panes take no more than 16 copies, nor half of the capacity" {
  var scene = busy_scene(1000, 640)
  for n in 0..20 {
    (left, top) = (n % 5 * 200, n / 5 * 160)
    scene.pan(rect(left, top, left + 200, top + 160), n % 2 * (n - 10), n - 21, u64(2 + n))
  }

  capacity = each(u64(21), 99)
  steps = with_moves(scene, capacity, step_costing(10))
  expect steps.count(step => step is not :upload(_)) == min(16, (capacity + 1) / 2)
}

test "asking for moves changes no refusal" {
  var scene = busy_scene(4, 4)
  expect with_moves(scene, 0) == []
  scene.scribble(rect(0, 0, 1, 1), 2)
  (before, after, layout, costs) = (scene.before, scene.after, scene.layout, default_costs())
  expect plan_with_moves(before, after, layout, costs, 0) fails :no_capacity
  expect plan_with_moves(before, after[1..], layout, costs, 0) fails :buffer_too_small
  expect plan_with_moves([], [], raw.Layout { ..layout, width: -1 }, costs, 0) fails :bad_layout
}

test "any pans and scrolls, at any prices and capacity, keep the rules" (seed: u64, costs: Costs) {
  set_time_limit(120s)
  var rng = random.new(seed)
  scene = any_pans(edit rng, seed)
  capacity = [1, 2, 3, 4, 5, 16, u64.max_value()][rng.below(7)]
  _ = with_moves(
    scene,
    capacity,
    if rng.below(4) == 0 { costs } else { step_costing(u32(rng.below(300))) },
  )
}
