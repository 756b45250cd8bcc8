import ../repaint { apply, plan }
import ../src/geometry { Layout }
import ../src/steps { Step }
import ./model { plainly_applied, rect, upload }
import ./scene { Scene }

// Plans a scene, and checks the rules that every list has to keep.
fn checked_plan(scene: Scene, capacity: u64 = 16) -> List<Step> {
  steps = plan(scene.before, scene.after, scene.layout, capacity)
  expect steps.size <= capacity

  wanted = scene.wanted()
  expect steps.is_empty() == (scene.before == wanted)
  expect plainly_applied(scene.before, scene.after, scene.layout, steps) == wanted

  var buffer = copy scene.before
  apply(edit buffer, scene.after, scene.layout, steps)
  expect buffer == wanted
  steps
}

test "identical frames give an empty list, whatever the capacity" {
  expect checked_plan(Scene(each(0, 1, 70), each(0, 1, 40)), each(0, 1, 8)) == []
}

test "one changed byte gives an upload of its pixel" {
  (x, y) = (each(0, 31, 32, 69), each(0, 31, 32, 33))
  var scene = Scene(70, 34, 3)
  scene.after[y * scene.layout.stride + x * 3 + each(0..3)] = 1
  expect checked_plan(scene) == [upload(x, y, x + 1, y + 1)]
}

test "a change that crosses tiles gives one tight upload" {
  var scene = Scene(100, 80, each(1, 4))
  scene.scribble(rect(5, 20, 91, 70))
  expect checked_plan(scene) == [upload(5, 20, 91, 70)]
}

test "frames that differ need a capacity of at least 1" {
  var scene = Scene(4, 4)
  scene.scribble(rect(0, 0, 1, 1))
  expect checked_plan(scene, 0) fails :no_capacity
  expect checked_plan(scene, each(1, u64.max_value())).size == 1
}

test "a bad layout or a short frame isn't planned" {
  layout = Layout { width: 2, height: 2, bytes_per_pixel: 1, stride: 3 }
  expect plan("ab.cd", "ab.cd", Layout { ..layout, stride: 1 }, 1) fails :bad_layout
  expect plan("ab.c", "ab.cd", layout, 1) fails :buffer_too_small
  expect plan("ab.cd", "ab.c", layout, 1) fails :buffer_too_small
}
