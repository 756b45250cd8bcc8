import ../../tests/model { rect }
import ../../tests/scene { Scene, busy_scene }
import ../survey { survey }

// Grows a vote for the patch at (100, 100).
fn grown(scene: Scene, across: Int, down: Int, taken: [Rect] = []) -> Move? {
  frames = scene.frames()
  vote = Vote { left: 100, top: 100, across: i32(across), down: i32(down), weight: 1 }
  widest = try widest_move(frames, vote, rect(0, 0, frames.layout.width, frames.layout.height))
  tile_rows = survey(frames, false)
  (rough, _) = try rough_move(Ground { frames, tile_rows, taken }, vote, widest)
  fitted_move(frames, rough, widest)
}

test "a move is fitted to its pane, wherever the sides are in their tiles" {
  var scene = busy_scene(260, 230, each(1, 3))
  pane = each(rect(0, 0, 260, 230), rect(31, 1, 225, 223), rect(32, 64, 224, 192))
  scene.pan(pane, 5, -20)
  to = Rect { ..pane, right: pane.right - 5, top: pane.top + 20 }
  expect grown(scene, 5, -20) == Move { to, from_left: pane.left + 5, from_top: pane.top }
}

test "a move goes past a caret and blank space, to whatever else has moved" {
  var scene = Scene(400, 230)
  scene.scribble(rect(90, 40, 250, 200))
  scene.scribble(rect(394, 50, 396, 60), 2)
  scene.settle()
  scene.pan(rect(0, 0, 400, 230), -3, 0)
  scene.scribble(rect(200, 100, 202, 120), 3)
  expect grown(scene, -3, 0) == Move { to: rect(90, 40, 399, 200), from_left: 87, from_top: 40 }
}

test "a wrong shift, or a pane that's taken, gives no move" {
  var scene = busy_scene(260, 230)
  scene.pan(rect(0, 0, 260, 230), 5, 0)
  expect grown(scene, 6, 0) is none
  expect grown(scene, 5, 0, [rect(0, 0, 255, 230)]) is none
}
