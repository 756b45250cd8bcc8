import random
import ../repaint { default_costs, plan }
import ../src/costs { Costs }
import ../src/geometry { Rect }
import ../src/raw { Layout, Step }
import ../src/steps { upload_step }
import ./model { plain_cost, rect, scroll, step_costing, upload }
import ./rules { planned }
import ./scene { Scene, busy_scene }

test "identical frames give an empty list, whatever the capacity" {
  expect planned(Scene(each(0, 1, 70), each(0, 1, 40)), each(0, 1, 8)) == []
}

test "one changed byte gives an upload of its pixel" {
  (x, y) = (each(0, 31, 32, 69), each(0, 31, 32, 33))
  var scene = Scene(70, 34, 3)
  scene.after[y * scene.layout.stride + x * 3 + each(0..3)] = 1
  expect planned(scene) == [upload(x, y, x + 1, y + 1)]
}

test "a change that crosses tiles gives one tight upload" {
  var scene = Scene(100, 80, each(1, 4))
  scene.scribble(rect(5, 20, 91, 70))
  expect planned(scene) == [upload(5, 20, 91, 70)]
}

test "frames that differ need a capacity of at least 1" {
  var scene = Scene(4, 4)
  scene.scribble(rect(0, 0, 1, 1))
  expect planned(scene, 0) fails :no_capacity
  expect planned(scene, each(1, u64.max_value())).size == 1
}

test "a bad layout or a short frame isn't planned" {
  layout = Layout { width: 2, height: 2, bytes_per_pixel: 1, stride: 3 }
  expect plan(
    "ab.cd",
    "ab.cd",
    Layout { ..layout, stride: 1 },
    default_costs(),
    1,
  ) fails :bad_layout
  expect plan("ab.c", "ab.cd", layout, default_costs(), 1) fails :buffer_too_small
  expect plan("ab.cd", "ab.c", layout, default_costs(), 1) fails :buffer_too_small
}

test "two changes are merged only if the pixels between them cost less than an upload" {
  var scene = Scene(100, 20)
  scene.scribble(rect(0, 0, 10, 10))
  scene.scribble(rect(70, 0, 80, 10))
  expect planned(scene, costs: step_costing(599)) == [upload(0, 0, 10, 10), upload(70, 0, 80, 10)]
  expect planned(scene, costs: step_costing(601)) == [upload(0, 0, 80, 10)]
}

test "a small capacity merges the closest changes" {
  var scene = Scene(200, 100)
  for area in [rect(0, 0, 8, 8), rect(190, 0, 200, 8), rect(190, 40, 200, 48)] {
    scene.scribble(area)
  }

  expect planned(scene, 3, step_costing(1)).size == 3
  expect planned(scene, 2, step_costing(1)) == [upload(0, 0, 8, 8), upload(190, 0, 200, 48)]
  expect planned(scene, 1, step_costing(1)) == [upload(0, 0, 200, 48)]
}

test "an outline is uploaded without its inside" {
  var scene = Scene(400, 300)
  for side in [
    rect(0, 0, 400, 2),
    rect(0, 0, 2, 300),
    rect(398, 0, 400, 300),
    rect(0, 298, 400, 300),
  ] {
    scene.scribble(side)
  }

  steps = planned(scene)
  expect steps.size == 5
  expect plain_cost(steps, default_costs())
    < plain_cost([upload(0, 0, 400, 300)], default_costs()) * 26 / 100
}

test "two lines that meet at a corner are uploaded without the space between them" {
  var scene = Scene(1000, 120)
  scene.scribble(rect(0, 0, 2, 120))
  scene.scribble(rect(0, 118, 1000, 120))
  lines = [upload(0, 0, 2, 120), upload(0, 118, 1000, 120)]
  expect plain_cost(planned(scene), default_costs()) < 2 * plain_cost(lines, default_costs())
}

test "a line along the edge of two rows of tiles stays thin where others cross it" {
  var scene = Scene(560, 200)
  lines = [rect(4, 2, 6, 200), rect(274, 2, 276, 200), rect(4, 127, 560, 129)]
  for line in lines { scene.scribble(line) }
  costs = step_costing(2108)
  expect plain_cost(planned(scene, costs: costs), costs)
    < 3 * plain_cost(lines.map(line => upload_step(line)), costs)
}

test "a dot in every tile fills the capacity, however large that is" {
  var scene = Scene(400, 300)
  for y in 0..300 by 32 {
    for x in 0..400 by 32 { scene.scribble(rect(x, y, x + 1, y + 1)) }
  }

  capacity = each(1, 10, 64, 65, 129, 130)
  expect planned(scene, u64(capacity), step_costing(0)).size == capacity
}

test "a window that scrolled gives one copy, and an upload of the new rows" {
  shift = each(1, 7, 32, 90)
  var up = busy_scene(100, 200, each(1, 3))
  var down = copy up
  up.scroll(rect(0, 0, 100, 200), shift)
  down.scroll(rect(0, 0, 100, 200), -shift)
  expect planned(up)
    == [scroll(rect(0, 0, 100, 200 - shift), shift), upload(0, 200 - shift, 100, 200)]
  expect planned(down) == [scroll(rect(0, shift, 100, 200), 0), upload(0, 0, 100, shift)]
}

test "a pane scrolls without what's around it, and a pointer above it is mended afterward" {
  var scene = busy_scene(200, 200)
  scene.scroll(rect(32, 15, 160, 190), 10)
  scene.scribble(rect(70, 50, 76, 58), 5)
  expect planned(scene, costs: step_costing(500))
    == [scroll(rect(32, 15, 160, 180), 25), upload(70, 50, 76, 58), upload(32, 180, 160, 190)]
}

test "a scroll is passed over if it costs more, or leaves no room for its upload" {
  var scene = busy_scene(100, 200)
  scene.scroll(rect(0, 0, 100, 200), 5)
  full = [upload(0, 0, 100, 200)]
  expect planned(scene, 1) == full
  expect planned(scene, costs: Costs { ..default_costs(), per_scrolled_pixel: 10 }) == full
  expect planned(scene, costs: Costs { ..default_costs(), per_scroll: 200_000 }) == full
}

test "a striped table scrolls by its text, and not by its stripes" {
  var scene = Scene(256, 200)
  for y in 0..200 {
    scene.after[y * scene.layout.stride..][..256].fill(u8(1 + y % 8))
  }

  scene.scribble(rect(96, 0, 128, 200))
  scene.settle()
  scene.scroll(rect(0, 0, 256, 200), 19)
  expect planned(scene) == [scroll(rect(0, 0, 256, 181), 19), upload(0, 181, 256, 200)]
}

// A window of bands in one color each, whose contents move up by `shift` rows.
fn banded_scene(height: Int, band_height: Int, shift: Int) -> Scene {
  var scene = Scene(128, height)
  for y in 0..height {
    scene.before[y * scene.layout.stride..][..128].fill(u8(1 + y / band_height))
    scene.after[y * scene.layout.stride..][..128].fill(u8(1 + (y + shift).floor_div(band_height)))
  }

  scene
}

test "bands of one color are copied, whichever way they scroll" {
  expect planned(banded_scene(200, 20, -12), costs: step_costing(10))
    == [scroll(rect(0, 20, 128, 192), 8), upload(0, 0, 128, 12)]
  expect planned(banded_scene(200, 20, 12), costs: step_costing(10))
    == [scroll(rect(0, 8, 128, 180), 20), upload(0, 188, 128, 200)]
}

test "a copy is used if it saves enough uploads, though it saves few pixels" {
  expect planned(banded_scene(400, 40, -2), costs: step_costing(1000))
    == [scroll(rect(0, 40, 128, 362), 38), upload(0, 0, 128, 2)]
}

test "two panes scroll separately, in opposite directions" {
  var scene = busy_scene(192, 200)
  scene.scroll(rect(0, 0, 64, 200), 10)
  scene.scroll(rect(96, 0, 192, 200), -20, 98)
  steps = planned(scene, costs: step_costing(500))
  expect steps.size == 4
  expect steps.has(scroll(rect(0, 0, 64, 190), 10)) and steps.has(scroll(rect(96, 20, 192, 200), 0))
}

test "a pane's scroll doesn't take in its neighbor, whose blank lines happen to fit" {
  var scene = Scene(256, 200)
  for top in 0..200 by 12 { scene.scribble(rect(0, top, 256, top + 8), u64(top)) }
  scene.settle()
  scene.scroll(rect(0, 0, 128, 200), 3)
  scene.scroll(rect(128, 0, 256, 200), 15, 98)
  steps = planned(scene, costs: step_costing(500))
  expect steps.has(scroll(rect(0, 0, 128, 197), 3))
    and steps.has(scroll(rect(128, 0, 256, 185), 15))
}

test "the scrolls of two panes that meet inside a tile don't overlap" {
  var scene = busy_scene(256, 200)
  scene.scroll(rect(0, 0, 110, 200), 10)
  scene.scroll(rect(110, 0, 256, 200), -20, 98)
  steps = planned(scene, costs: step_costing(500))
  expect steps.has(scroll(rect(0, 0, 110, 190), 10))
    and steps.has(scroll(rect(110, 20, 256, 200), 0))
}

test "two panes with the same shift leave what's between them alone" {
  var scene = busy_scene(288, 200)
  scene.scroll(rect(0, 0, 64, 200), 10)
  scene.scroll(rect(192, 0, 288, 200), 10, 98)
  steps = planned(scene, costs: step_costing(500))
  expect steps.has(scroll(rect(0, 0, 64, 190), 10))
    and steps.has(scroll(rect(192, 0, 288, 190), 10))
}

test "when rows are inserted in two places, the lower band moves before it's overwritten" {
  second = each(80, 220)  // Either band may be the larger one, which is found first.
  var scene = busy_scene(128, 300)
  scene.scroll(rect(0, second, 128, 300), -10)
  scene.scroll(rect(0, 0, 128, 300), -10, 98)
  expect planned(scene, costs: step_costing(500)) == [
    scroll(rect(0, second + 20, 128, 300), second),
    scroll(rect(0, 10, 128, second + 10), 0),
    upload(0, 0, 128, 10),
    upload(0, second + 10, 128, second + 20),
  ]
}

test "when two bands trade places, the larger is copied and the other uploaded" {
  var scene = busy_scene(128, 200)
  scene.after = scene.before + [0, 0, 0]
  scene.after.rotate_left(60 * scene.layout.stride)
  expect planned(scene) == [scroll(rect(0, 0, 128, 140), 60), upload(0, 140, 128, 200)]
}

test "a pane is still copied when two larger bands trade places beside it" {
  var scene = busy_scene(352, 200)
  for y in 0..200 {
    source = scene.before[(y + 100) % 200 * scene.layout.stride..][..256]
    scene.after[y * scene.layout.stride..][..256].copy_from(source)
  }

  scene.scroll(rect(288, 0, 352, 200), 10)
  expect planned(scene, costs: step_costing(500)).has(scroll(rect(288, 0, 352, 190), 10))
}

test "a pane's sides needn't lie on a tile's edge" {
  (left, right) = (each(0, 1, 31, 45), each(97, 127, 139, 140))
  var scene = busy_scene(140, 120, each(1, 3))
  scene.scroll(rect(left, 0, right, 120), 9)
  expect planned(scene, costs: step_costing(500))
    == [scroll(rect(left, 0, right, 111), 9), upload(left, 111, right, 120)]
}

type Place = Int where 0 <= it < 100
type Shift = Int where -40 <= it <= 40
type Capacity = u64 where 1 <= it <= 12
data Corners { xs: (Place, Place), ys: (Place, Place) }
type Change = scribble(Corners) | scroll(Corners, Shift) | scroll_all(Shift)
type Changes = List<Change> where it.size <= 6

fn Corners.area(self) -> Rect {
  ((x1, x2), (y1, y2)) = (@xs, @ys)
  rect(min(x1, x2), min(y1, y2), max(x1, x2) + 1, max(y1, y2) + 1)
}

test "any changes at any prices keep the rules" (
  changes: Changes,
  capacity: Capacity,
  costs: Costs,
) {
  var scene = busy_scene(100, 100)
  for at, change in changes {
    match change {
      :scribble(corners) => scene.scribble(corners.area(), u64(2 + at))
      :scroll(corners, shift) => scene.scroll(corners.area(), shift, u64(2 + at))
      :scroll_all(shift) => scene.scroll(rect(0, 0, 100, 100), shift, u64(2 + at))
    }
  }

  _ = planned(scene, capacity, costs)
  _ = planned(scene, capacity, step_costing(10))  // Generated prices seldom favor scrolls.
}

fn any_area(edit rng: random.Rng, layout: Layout) -> Rect {
  (left, top) = (rng.below(layout.width) / 3, rng.below(layout.height) / 3)
  right = layout.width - rng.below(2) * rng.below(layout.width - left)
  rect(left, top, right, layout.height - rng.below(2) * rng.below(layout.height - top))
}

test "two panes that scroll together over anything give the plain version's list" (seed: u64) {
  set_time_limit(120s)
  var rng = random.new(seed)
  var scene = if rng.below(2) == 0 { busy_scene(320, 200) } else { Scene(320, 200) }
  if rng.below(2) == 0 { scene.write(rect(0, 0, 320, 200), seed) }

  (x, y, gap) = (100 + rng.below(60), 60 + rng.below(40), rng.below(50))
  panes = if rng.below(2) == 0 {
    [rect(rng.below(30), rng.below(2) * y, x, 200), rect(x + gap, 0, 320, 200)]
  } else {
    [rect(rng.below(2) * x, 0, 320, y), rect(0, y + gap, 320 - rng.below(30), 200)]
  }

  for pane in panes {
    if rng.below(3) == 0 {
      scene.write(pane, seed +% 1)
    } else {
      scene.scribble(pane, u64(pane.top + 2))
    }
  }

  scene.settle()
  shift = rng.below(41) - 20
  for pane in panes { scene.scroll(pane, shift) }
  _ = planned(scene, u64(1 + rng.below(40)), step_costing(u32([0, 10, 200][rng.below(3)])))
}

test "windows of text, in any size and format, give the plain version's list" (seed: u64) {
  set_time_limit(120s)
  var rng = random.new(seed)
  bytes_per_pixel = [1, 2, 3, 4, 4, 4, 4, 5][rng.below(8)]
  height = if rng.below(2) == 0 { 8 + 8 * rng.below(17) } else { 1 + rng.below(140) }
  var scene = Scene(1 + rng.below(200), height, bytes_per_pixel, rng.below(9))
  for n in 0..3 {
    scene.write(any_area(edit rng, scene.layout), seed +% u64(n))
  }

  scene.settle()
  for n in 0..1 + rng.below(3) {
    area = any_area(edit rng, scene.layout)
    if rng.below(4) == 0 {
      scene.write(area, u64(n))
    } else {
      scene.scroll(area, rng.below(81) - 40, u64(n))
    }
  }

  _ = planned(scene, u64(1 + rng.below(20)), step_costing(u32([0, 10, 200][rng.below(3)])))
}
