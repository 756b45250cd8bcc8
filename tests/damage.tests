import ../src/damage { boxes_of, compare_moved }
import ../src/geometry { Frames, Rect, bounds }
import ../src/steps { Move, copy_step }
import ../src/survey { survey }
import ./model { plainly_applied, rect }
import ./scene { Scene }

type Place = Int where 0 <= it < 40
data Sketch { xs: (Place, Place), ys: (Place, Place), from_left: Place?, from_top: Place }
type Sketches = List<Sketch> where it.size <= 5

fn Sketch.move(self) -> Move {
  ((x1, x2), (y1, y2)) = (@xs, @ys)
  to = rect(min(x1, x2), min(y1, y2), max(x1, x2) + 1, max(y1, y2) + 1)
  from_left = (@from_left else to.left) % (41 - to.width())
  Move { to, from_left, from_top: @from_top % (41 - to.height()) }
}

test "the damage is just what's wrong after any moves" (made: Sketches, tried: Sketches) {
  var scene = Scene(40, 40, 2)
  scene.scribble(rect(0, 0, 40, 40))
  (layout, before) = (scene.layout, scene.wanted())
  after = plainly_applied(before, before, layout, made.map(sketch => copy_step(sketch.move())))

  // Sharing some moves with the new frame leaves both right and wrong pixels to tell apart.
  moves = (made + tried).map(sketch => sketch.move())
  shown = plainly_applied(before, before, layout, moves.map(move => copy_step(move)))

  var expected = List<Rect>()
  for tile in [rect(0, 0, 32, 32), rect(32, 0, 40, 32), rect(0, 32, 32, 40), rect(32, 32, 40, 40)] {
    var wrong = List<Rect>()
    for y in tile.top..tile.bottom {
      for x in tile.left..tile.right {
        at = y * layout.stride + x * 2
        if shown[at..at + 2] != after[at..at + 2] { wrong.push(rect(x, y, x + 1, y + 1)) }
      }
    }

    if bounds(wrong) is some(box) { expected.push(box) }
  }

  frames = Frames { before, after, layout }
  var tile_rows = survey(frames, each(false, true))

  // Other moves may have been compared first.
  earlier = tried.map(sketch => sketch.move()).first_items(each(0, 5))
  compare_moved(edit tile_rows, frames, [], earlier)
  compare_moved(edit tile_rows, frames, earlier, moves)
  expect boxes_of(tile_rows) == expected
}
