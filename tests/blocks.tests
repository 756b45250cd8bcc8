import random
import ../repaint { default_costs, plan_in_blocks }
import ../src/costs { Costs }
import ../src/geometry { Rect }
import ../src/raw { Layout, Step }
import ./model { move, plain_cost, rect, scroll, step_costing, upload }
import ./rules { cost, planned }
import ./scene { Scene, any_pans, busy_scene }

// The list of a scene that asking for moves makes no difference to.
fn either_way(scene: Scene, block_size: Int, costs: Costs = default_costs()) -> List<Step> {
  steps = planned(scene, 16, costs, block_size)
  expect planned(scene, 16, costs, block_size, wants_moves: true) == steps
  steps
}

fn changed_in(areas: [Rect], width: Int = 640, height: Int = 480) -> Scene {
  var scene = busy_scene(width, height, 4)
  for area in areas { scene.scribble(area, 2) }
  scene
}

test "a changed pixel gives an upload of its block" {
  scene = changed_in([rect(100, 50, 101, 51)])
  expect either_way(scene, 16) == [upload(96, 48, 112, 64)]
  expect cost([upload(96, 48, 112, 64)]) == 43_520
  expect either_way(scene, 10) == [upload(100, 50, 110, 60)]
  expect either_way(scene, 1) == [upload(100, 50, 101, 51)]
}

test "a change is widened only to the blocks that it reaches into" {
  expect either_way(changed_in([rect(32, 16, 64, 48)]), 16) == [upload(32, 16, 64, 48)]
  expect either_way(changed_in([rect(31, 16, 65, 48)]), 16) == [upload(16, 16, 80, 48)]
}

test "two changes in one block are one upload" {
  scene = changed_in([rect(5, 5, 6, 6), rect(150, 150, 151, 151)])
  expect either_way(scene, 1) == [upload(5, 5, 6, 6), upload(150, 150, 151, 151)]
  expect either_way(scene, 160) == [upload(0, 0, 160, 160)]
}

test "two changes are merged only if the blocks between them cost less than an upload" {
  scene = changed_in([rect(5, 5, 6, 6), rect(70, 5, 71, 6)], 96, 32)
  expect either_way(scene, 16, step_costing(767)) == [upload(0, 0, 16, 16), upload(64, 0, 80, 16)]
  expect either_way(scene, 16, step_costing(769)) == [upload(0, 0, 80, 16)]
}

test "a scroll needn't keep to the blocks, though its upload does" {
  var scene = busy_scene(640, 480, 4)
  scene.scroll(rect(0, 0, 640, 480), 24)
  wanted = [scroll(rect(0, 0, 640, 456), 24), upload(0, 448, 640, 480)]
  expect either_way(scene, 16) == wanted and cost(wanted) == 578_560
}

test "nor need a move" {
  var scene = busy_scene(640, 480, 4)
  scene.pan(rect(0, 0, 640, 480), 24, 0)
  wanted = [move(rect(0, 0, 616, 480), 24, 0), upload(608, 0, 640, 480)]
  expect planned(scene, block_size: 16, wants_moves: true) == wanted and cost(wanted) == 531_200
  expect planned(scene, block_size: 16) == [upload(0, 0, 640, 480)]
}

test "a pane that's one block is uploaded, and not copied" {
  pane = rect(160, 160, 320, 320)
  var scrolled = busy_scene(640, 480, 4)
  var panned = copy scrolled
  scrolled.scroll(pane, 8)
  panned.pan(pane, 8, 0)

  copied = [scroll(rect(160, 160, 320, 312), 168), upload(160, 312, 320, 320)]
  expect either_way(scrolled, 1) == copied and cost(copied) == 119_040
  expect planned(panned, wants_moves: true)
    == [move(rect(160, 160, 312, 320), 168, 160), upload(312, 160, 320, 320)]

  uploaded = [upload(160, 160, 320, 320)]
  expect either_way(scrolled, 160) == uploaded and cost(uploaded) == 296_960
  expect either_way(panned, 160) == uploaded
}

test "a pane that's one block isn't copied along with a larger one that is" {
  var scene = busy_scene(640, 480, 4)
  (large, small) = (each(0, 8), each(0, 8))  // Each goes up, or else as far to the left.
  scene.pan(rect(320, 0, 640, 480), large, 8 - large)
  scene.pan(rect(0, 160, 160, 320), small, 8 - small, 98)
  expect planned(scene, wants_moves: true).count(step => step is not :upload(_)) == 2

  steps = planned(scene, block_size: 160, wants_moves: true)
  expect steps.size == 3 and steps.has(upload(0, 160, 160, 320))
  if large == 0 {
    expect steps[0] == scroll(rect(320, 0, 640, 472), 8)
      and steps == planned(scene, block_size: 160)
  } else {
    expect steps[0] == move(rect(320, 0, 632, 480), 328, 0)
  }
}

test "a pane isn't copied if a caret in it has its other block uploaded anyway" {
  var scene = busy_scene(640, 480, 4)
  scene.scroll(rect(320, 0, 640, 480), 8)
  scene.scroll(rect(0, 0, 160, 320), 20, 98)
  expect either_way(scene, 160).has(scroll(rect(0, 0, 160, 300), 20))

  scene.scribble(rect(70, 50, 72, 66), 5)
  expect either_way(scene, 160)
    == [scroll(rect(320, 0, 640, 472), 8), upload(0, 0, 160, 320), upload(320, 320, 640, 480)]
}

test "two scrolls are kept if it takes both to spare a block" {
  var scene = busy_scene(640, 480, 4)
  scene.scroll(rect(0, 0, 80, 480), 8)
  scene.scroll(rect(80, 0, 160, 480), 20, 98)
  steps = either_way(scene, 160)
  expect steps.size == 3 and steps[2] == upload(0, 320, 160, 480)
}

test "a few rows that match by chance aren't copied at the expense of a pane's scroll" {
  var scene = busy_scene(640, 480)
  scene.scroll(rect(0, 0, 640, 480), 48)

  // The last row of blocks is as it was, but for 12 rows. Copying those would spare it, and spoil
  // what the scroll reads for two others.
  stride = scene.layout.stride
  for y in 448..480 {
    from = if 458 <= y < 470 { y - 400 } else { y }
    scene.after[y * stride..][..640].copy_from(scene.before[from * stride..][..640])
  }

  expect either_way(scene, 32) == [scroll(rect(0, 0, 640, 432), 48), upload(0, 416, 640, 480)]
}

test "a small pane is scrolled if that spares large blocks" {
  var scene = busy_scene(640, 480, 4)
  scene.scroll(rect(128, 140, 192, 180), 8)
  expect either_way(scene, 1) == [upload(128, 140, 192, 180)]
  expect either_way(scene, 160) == [scroll(rect(128, 140, 192, 172), 148), upload(0, 160, 320, 320)]
}

test "a pane is moved if that pays, though its blocks stick out on every side" {
  var scene = busy_scene(640, 480, 4)
  scene.pan(rect(33, 33, 159, 159), 8, 0)
  expect planned(scene, block_size: 16, wants_moves: true)
    == [move(rect(33, 33, 151, 159), 41, 33), upload(144, 32, 160, 160)]
}

test "two panes that scroll together in blocks don't spoil what's between them" {
  set_time_limit(120s)
  var scene = busy_scene(1920, 1080, 4)
  scene.scroll(rect(0, 0, 800, 1080), 3)
  scene.scroll(rect(1120, 0, 1920, 1080), 3, 98)
  expect cost(planned(scene, block_size: 16, wants_moves: true)) <= 3_022_560
}

test "two thin lines that meet aren't merged in blocks that don't divide a tile" {
  set_time_limit(120s)
  (level, upright, block_size, most) = each(
    (rect(39, 159, 1839, 161), rect(39, 79, 41, 179), 24, 822_720),
    (rect(38, 31, 1838, 33), rect(38, 1, 40, 41), 10, 401_880),
    (rect(274, 198, 1838, 199), rect(274, 153, 275, 377), 44, 1_342_560),
  )

  expect cost(planned(changed_in([level, upright], 1920, 1080), block_size: block_size)) <= most
}

test "two panes are both moved in blocks, though each upload is dear" {
  set_time_limit(120s)
  var scene = busy_scene(1920, 1080, 4)
  scene.pan(rect(380, 200, 700, 690), -35, 25)
  scene.pan(rect(1100, 170, 1820, 950), 8, -38, 98)
  costs = Costs { ..default_costs(), per_upload: 400_000 }
  steps = planned(scene, costs: costs, block_size: 10, wants_moves: true)
  expect plain_cost(steps, costs) <= 4_484_623
}

test "identical frames give an empty list in blocks" { expect either_way(changed_in([]), 16) == [] }

test "a block size out of range is refused before anything else, even with nothing to plan" {
  (wants_moves, costs) = (each(false, true), default_costs())
  bad = each(0, -16, 2_147_483_648, (1 << 32) + 16, Int.min_value(), Int.max_value())
  layout = Layout { width: each(0, 2), height: 1, bytes_per_pixel: 1, stride: 2 }
  after: Str = each("ab", "cd", "")
  expect plan_in_blocks("ab", after, layout, costs, each(0, 16), bad, wants_moves) fails :bad_layout
}

test "the frame's edge cuts a block short, and nothing else does" {
  expect either_way(changed_in([rect(95, 63, 96, 64)], 100, 70), 16) == [upload(80, 48, 96, 64)]
  expect either_way(changed_in([rect(96, 63, 97, 64)], 100, 70), 16) == [upload(96, 48, 100, 64)]
  expect either_way(changed_in([rect(95, 64, 96, 65)], 100, 70), 16) == [upload(80, 64, 96, 70)]
}

test "a block that's larger than the frame gives a full repaint" {
  scene = changed_in([rect(50, 50, 51, 51)], 100, 70)
  expect either_way(scene, each(100, 101, 2_147_483_647)) == [upload(0, 0, 100, 70)]
}

test "any pans and scrolls keep the rules in blocks of any size" (seed: u64, any_costs: Costs) {
  set_time_limit(120s)
  var rng = random.new(seed)
  scene = any_pans(edit rng, seed)
  block_size = 1 + rng.below([1, 16, 16, 64, 300][rng.below(5)])
  capacity = [u64(1), 2, 3, 5, 16, 99][rng.below(6)]
  costs = if rng.below(4) == 0 { any_costs } else { step_costing(u32(rng.below(300))) }
  for wants_moves in [false, true] { _ = planned(scene, capacity, costs, block_size, wants_moves) }
}
