// The exact lists for some whole windows, at the default prices.

import ../repaint { default_costs, plan_in_blocks }
import ../src/geometry { Rect }
import ../src/raw { Step }
import ./model { move, rect, scroll, upload }
import ./rules { cost, planned }
import ./scene { Scene, busy_scene }

fn panned(panes: [Rect], across: Int, down: Int) -> Scene {
  var scene = busy_scene(1920, 1080, 4)
  for n, pane in panes { scene.pan(pane, across, down, u64(2 + n)) }
  scene
}

fn changed_rows(ys: [Int]) -> Scene {
  var scene = busy_scene(1920, 1080, 4)
  for y in ys { scene.scribble(rect(0, y, 1920, y + 1), u64(y)) }
  scene
}

// The steps may be in any order, since `planned` has checked that the copies come first.
fn expect_list(steps: [Step], wanted: [Step], wanted_cost: Int) {
  expect steps.size == wanted.size and wanted.all(step => steps.has(step))
  expect cost(steps) == wanted_cost
}

test "three panes that scroll together share one upload" {
  set_time_limit(120s)
  panes = [rect(0, 0, 512, 1080), rect(704, 0, 1216, 1080), rect(1408, 0, 1920, 1080)]
  scrolls = panes.map(pane => scroll(Rect { ..pane, bottom: 1077 }, 3))
  steps = planned(panned(panes, 0, 3), wants_moves: each(false, true))
  expect_list(steps, scrolls + [upload(0, 1077, 1920, 1080)], 1_875_712)
}

test "a capacity of 4 is enough to scroll two panes" {
  set_time_limit(120s)
  panes = [rect(0, 0, 800, 1080), rect(1120, 0, 1920, 1080)]
  scrolls = panes.map(pane => scroll(Rect { ..pane, bottom: 1077 }, 3))
  expect_list(planned(panned(panes, 0, 3), 4), scrolls + [upload(0, 1077, 1920, 1080)], 1_903_680)
}

test "two panes that move together share one upload, unless blocks make that too dear" {
  set_time_limit(120s)
  scene = panned([rect(0, 0, 1920, 400), rect(0, 680, 1920, 1080)], 8, 0)
  expect_list(planned(scene), [upload(0, 0, 1920, 400), upload(0, 680, 1920, 1080)], 15_441_920)

  moves: List<Step> = [move(rect(0, 0, 1912, 400), 8, 0), move(rect(0, 680, 1912, 1080), 8, 680)]
  expect_list(planned(scene, wants_moves: true), moves + [upload(1912, 0, 1920, 1080)], 1_738_880)

  uploads = [upload(1880, 0, 1920, 400), upload(1880, 680, 1920, 1080)]
  expect_list(planned(scene, block_size: 40, wants_moves: true), moves + uploads, 2_013_440)
}

test "two changed rows are uploaded together only if they're in one row of tiles" {
  set_time_limit(120s)
  expect_list(planned(changed_rows([32, 63])), [upload(0, 32, 1920, 64)], 655_360)

  apart = [upload(0, 32, 1920, 33), upload(0, 64, 1920, 65)]
  expect_list(planned(changed_rows([32, 64])), apart, 120_320)
}

test "pixels of 16 bytes are moved, and the frame's edges cut the upload's blocks short" {
  set_time_limit(120s)
  var scene = busy_scene(640, 480, 16)
  scene.pan(rect(0, 0, 640, 480), 24, 0)
  wanted = [move(rect(0, 0, 616, 480), 24, 0), upload(600, 0, 640, 480)]
  expect_list(planned(scene, block_size: 100, wants_moves: true), wanted, 569_600)
}

test "one buffer as both frames gives an empty list, even with no capacity" {
  Scene { before, layout, .. } = busy_scene(640, 480, 16)
  expect plan_in_blocks(before, before, layout, default_costs(), each(0, 16), 100, true) == []
}
