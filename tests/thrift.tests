// The claims allow any list that's no dearer than a full repaint, and the plain planner shares the
// tuned one's ideas. So these tests compare a list's cost with that of the obvious list, which an
// application could write for itself because it knows what it drew.

import random
import ../repaint { default_costs, plan }
import ../src/costs { Costs }
import ../src/geometry { Rect }
import ../src/raw { Step }
import ../src/steps { upload_step }
import ./model { plain_cost, rect, scroll, step_costing, upload }
import ./scene { Scene, busy_scene }

fn planned_cost(scene: Scene, costs: Costs) -> Int {
  plain_cost(plan(scene.before, scene.after, scene.layout, costs, 16), costs)
}

fn between(edit rng: random.Rng, low: Int, high: Int) -> Int { low + rng.below(high - low + 1) }

test "lines that meet or cross cost at most three times their own uploads" (seed: u64) {
  var rng = random.new(seed)
  (long, short) = (between(edit rng, 200, 900), between(edit rng, 90, 200))
  (width, height) = if rng.below(2) == 0 { (long, short) } else { (short, long) }
  (left, top, thickness) = (rng.below(32), rng.below(32), between(edit rng, 1, 6))
  (right, bottom) = (left + width, top + height)

  // Any of a box's sides, and of a cross inside it. A tile's changes are always uploaded together,
  // so lines that run side by side are more than a tile apart.
  var lines = List<Step>(), scene = Scene(right, bottom)
  xs = [left, between(edit rng, left + 40, right - 46), right - thickness]
  ys = [top, between(edit rng, top + 40, bottom - 46), bottom - thickness]
  for area in xs.map(x => rect(x, top, x + thickness, bottom))
      + ys.map(y => rect(left, y, right, y + thickness)) {
    if rng.below(2) == 0 { continue }
    scene.scribble(area)
    lines.push(upload_step(area))
  }

  // The tile where two lines meet may be a step of its own, and cut both in two.
  costs = step_costing(u32(between(edit rng, 1000, 8000)))
  expect planned_cost(scene, costs) <= 3 * plain_cost(lines, costs)
}

type Look = noise | text | flat_bands

const max_shift = 30

// The rows of a document. Its lines of text, or its bands of one color, are about `pitch` apart.
fn page(edit rng: random.Rng, look: Look, width: Int, height: Int, pitch: Int) -> List<List<u8>> {
  var rows = List<List<u8>>(), color: u8 = 0
  while rows.size < height {
    color +%= 1
    length = between(edit rng, width / 2, width)
    for y in 0..if look is :flat_bands { between(edit rng, pitch, 2 * pitch) } else { pitch } {
      rows.push(List.filled_by(width, x => match look {
        :noise => u8(rng.below(256))
        :text => u8(x < length and 3 * y < 2 * pitch and rng.below(3) == 0)
        :flat_bands => color
      }))
    }
  }

  rows
}

// Draws a document in a pane of both frames, a few rows apart. Returns the obvious list.
fn Scene.slide(edit self, edit rng: random.Rng, pane: Rect, look: Look, pitch: Int) -> List<Step> {
  rows = page(edit rng, look, pane.width(), pane.height() + 2 * max_shift, pitch)
  distance = 1 + rng.below([3, max_shift][rng.below(2)])
  shift = if rng.below(2) == 0 { distance } else { -distance }
  for y in 0..pane.height() {
    start = (pane.top + y) * @layout.stride + pane.left
    @before[start..][..pane.width()].copy_from(rows[max_shift + y])
    @after[start..][..pane.width()].copy_from(rows[max_shift + y + shift])
  }

  (to, revealed) = if shift > 0 {
    (Rect { ..pane, bottom: pane.bottom - shift }, Rect { ..pane, top: pane.bottom - shift })
  } else {
    (Rect { ..pane, top: pane.top - shift }, Rect { ..pane, bottom: pane.top - shift })
  }

  [scroll(to, to.top + shift), upload_step(revealed)]
}

fn expect_about_as_cheap(scene: Scene, obvious: [Step], costs: Costs) {
  expect planned_cost(scene, costs) <= plain_cost(obvious, costs) * 3 / 2
}

test "any pane's scroll is about as cheap as a copy, at any price for a step" (
  look: Look,
  seed: u64,
) {
  var rng = random.new(seed), scene = Scene(240, 640)
  (left, top) = (rng.below(40), rng.below(40))
  pane = rect(left, top, 240 - rng.below(40), 640 - rng.below(40))
  obvious = scene.slide(edit rng, pane, look, between(edit rng, 6, 40))
  expect_about_as_cheap(scene, obvious, step_costing(u32(rng.below(4) * 1000)))
}

test "panes that scroll by different distances are about as cheap as a copy of each" (seed: u64) {
  var rng = random.new(seed), scene = Scene(480, 360), obvious = List<Step>()
  panes = if rng.below(2) == 0 {
    edge = between(edit rng, 160, 320)
    [rect(0, 0, edge, 360), rect(edge + rng.below(2) * 14, 0, 480, 360)]
  } else {
    edge = between(edit rng, 140, 220)
    [rect(0, 0, 480, edge), rect(0, edge + rng.below(2) * 14, 480, 360)]
  }

  (look, pitch) = ([Look.noise, :text][rng.below(2)], between(edit rng, 6, 24))
  for pane in panes { obvious += scene.slide(edit rng, pane, look, pitch) }
  expect_about_as_cheap(scene, obvious, step_costing(u32(rng.below(1000))))
}

// Changes in which many rows move, but which a copy does little or nothing for.
type Decoy = bands_trade_places | ruled_page_scrolls

test "a pane's scroll costs about the same, whatever moves beside it" (decoy: Decoy, seed: u64) {
  var rng = random.new(seed), scene = Scene(640, 240)
  distance = between(edit rng, 1, 3)
  match decoy {
    :bands_trade_places => {
      scene.scribble(rect(0, 0, 512, 240))
      scene.settle()
      cut = between(edit rng, 60, 180)
      for y in 0..240 {
        source = scene.before[(y + cut) % 240 * scene.layout.stride..][..512]
        scene.after[y * scene.layout.stride..][..512].copy_from(source)
      }
    }
    :ruled_page_scrolls => {
      for y in 10..240 by 32 { scene.scribble(rect(0, y, 512, y + 1), u64(y)) }
      scene.settle()
      scene.scroll(rect(0, 0, 512, 240), distance)
    }
  }

  costs = Costs { ..step_costing(u32(rng.below(10))), per_scrolled_pixel: 3 }
  alone = planned_cost(scene, costs)
  obvious = scene.slide(edit rng, rect(576, 0, 640, 80), :noise, 1)
  if decoy is :ruled_page_scrolls and obvious[0] is :scroll(moved) and moved.from_top == distance {
    // They moved together, so they're one band, which is copied whole or not at all.
    as_one = [
      scroll(rect(0, 0, 640, 240 - distance), distance),
      upload(0, 240 - distance, 640, 240),
    ]
    expect_about_as_cheap(scene, as_one, costs)
  } else {
    expect planned_cost(scene, costs) <= alone + plain_cost(obvious, costs) * 3 / 2
  }
}

test "two panes that scroll together don't spoil what stays still between them" {
  set_time_limit(120s)
  (first, second, most) = each(
    (rect(0, 0, 800, 1080), rect(1120, 0, 1920, 1080), 2_902_560),
    (rect(0, 0, 700, 1080), rect(1220, 0, 1920, 1080), 2_570_460),
    (rect(0, 0, 1920, 400), rect(0, 680, 1920, 1080), 2_705_280),
  )

  var scene = busy_scene(1920, 1080, 4)
  scene.scroll(first, 3)
  scene.scroll(second, 3, 98)
  expect planned_cost(scene, default_costs()) <= most
}

test "a table's grid lines cost about an upload each, with the upright ones as wide as a tile" {
  set_time_limit(120s)
  var scene = busy_scene(1920, 1080, 4)
  for i in 0..8 {
    scene.scribble(rect(130 * i, 0, 130 * i + 1, 1080), u64(2 + i))
    scene.scribble(rect(0, 80 * i, 1920, 80 * i + 1), u64(10 + i))
  }

  expect planned_cost(scene, default_costs()) <= 5_360_640
}
