import ../repaint { apply, default_costs, plan }
import ../src/raw { Layout, Step }
import ../src/steps { upload_step }
import ./model { copy_to, move, move_to, plainly_applied, rect, scroll, upload }

// Two pixels in a row, and then a byte of padding.
const narrow = Layout { width: 2, height: 4, bytes_per_pixel: 1, stride: 3 }

fn applied(steps: [Step]) -> Text {
  var buffer = copy "ab.cd.ef.gh".bytes
  apply(edit buffer, "AB!CD!EF!GH", narrow, steps)
  buffer.utf8_lossy()
}

test "an upload writes its rectangle and no padding" {
  expect applied([upload(1, 1, 2, 3)]) == "ab.cD.eF.gh"
  expect applied([upload(0, 0, 2, 4)]) == "AB.CD.EF.GH"
}

test "a scroll may overlap itself, in either direction" {
  expect applied([scroll(rect(0, 0, 2, 3), 1)]) == "cd.ef.gh.gh"
  expect applied([scroll(rect(0, 1, 2, 4), 0)]) == "ab.ab.cd.ef"
  expect applied([scroll(rect(1, 1, 2, 4), 0)]) == "ab.cb.ed.gf"
}

const small = Layout { width: 4, height: 3, bytes_per_pixel: 1, stride: 4 }

// Bytes that count up from 1.
fn numbers(count: Size) -> List<u8> { List.filled_by(count, at => u8(at + 1)) }

fn moved(step: Step) -> List<u8> {
  var buffer = numbers(12)
  apply(edit buffer, List.filled(12, u8(0)), small, [step])
  buffer
}

test "a move may overlap itself, in any direction" {
  expect moved(move_to(1, 0, 4, 3, (0, 0))) == [1, 1, 2, 3, 5, 5, 6, 7, 9, 9, 10, 11]
  expect moved(move_to(0, 0, 3, 3, (1, 0))) == [2, 3, 4, 4, 6, 7, 8, 8, 10, 11, 12, 12]
  expect moved(move_to(0, 0, 4, 2, (0, 1))) == [5, 6, 7, 8, 9, 10, 11, 12, 9, 10, 11, 12]
  expect moved(move_to(1, 1, 4, 3, (0, 0))) == [1, 2, 3, 4, 5, 1, 2, 3, 9, 5, 6, 7]
  expect moved(move_to(1, 0, 4, 2, (0, 1))) == [1, 5, 6, 7, 5, 9, 10, 11, 9, 10, 11, 12]
}

test "a move shifts whole pixels, and no padding" {
  layout = Layout { width: 2, height: 2, bytes_per_pixel: 3, stride: 8 }
  var buffer = numbers(16)
  apply(edit buffer, List.filled(16, u8(0)), layout, [move_to(1, 0, 2, 1, (0, 1))])
  expect buffer == [1, 2, 3, 9, 10, 11, 7, 8, 9, 10, 11, 12, 13, 14, 15, 16]
}

test "a list with a move that doesn't fit changes nothing" {
  (least, most) = (Int.min_value(), Int.max_value())
  bad = each(
    move_to(0, 0, 3, 3, each((2, 0), (-1, 0), (1, 1), (0, -1), (most, 0), (0, most), (least, 0))),
    move_to(4, 0, 4, 3, (5, 0)),
    move_to(2, 0, 5, 3, (0, 0)),
    move_to(least, least, most, most, (0, 0)),
  )

  var buffer = numbers(12)
  steps = [upload(0, 0, 2, 1), bad]
  expect apply(edit buffer, List.filled(12, u8(0)), small, steps) fails :step_outside_frame
  expect buffer == numbers(12)
}

test "an empty move that fits does nothing" {
  expect moved(each(move_to(4, 0, 4, 3, (4, 0)), move_to(0, 1, 3, 1, (1, 3)))) == numbers(12)
}

test "a step sees what the earlier ones did" {
  expect applied([upload(0, 0, 2, 1), scroll(rect(0, 3, 2, 4), 0)]) == "AB.cd.ef.AB"
}

test "a step that fits and has no pixels does nothing, and the rest are carried out" {
  empty = each(
    upload(0, 0, 0, 0),
    upload(2, 0, 2, 4),
    upload(0, 4, 2, 4),
    copy_to(1, 0, 1, 2, 2),
    copy_to(0, 0, 2, 0, 4),
  )

  expect applied([upload(0, 0, 1, 1), empty, upload(1, 3, 2, 4)]) == "Ab.cd.ef.gH"
}

test "a list with a step outside the frame changes nothing" {
  bad = each(
    upload(0, 0, 3, 1),
    upload(0, 0, 1, 5),
    scroll(rect(0, 0, 2, 2), 3),
    scroll(rect(0, 3, 2, 5), 0),
    scroll(rect(0, 0, 1, 0x7fff_ffff), 0x7fff_ffff),
    upload(-1, 0, 1, 1),
    upload(0, -1, 1, 1),
    upload(2, 0, 1, 1),
    upload(0, 2, 1, 1),
    upload(3, 0, 3, 4),
    upload(Int.min_value(), Int.min_value(), Int.max_value(), Int.max_value()),
    scroll(rect(0, 0, 2, 2), each(-1, Int.min_value(), Int.max_value())),
    copy_to(0, Int.min_value(), 2, 4, 0),
    copy_to(1, 0, 1, 2, 3),
    copy_to(0, 4, 2, 4, 5),
  )

  var buffer = copy "ab.cd.ef.gh".bytes
  expect apply(edit buffer, "AB!CD!EF!GH", narrow, [
    upload(0, 0, 1, 1),
    bad,
  ]) fails :step_outside_frame
  expect buffer == "ab.cd.ef.gh".bytes
}

test "a bad layout or a short buffer is refused" {
  var buffer = List.filled(11, u8(0))
  after = List.filled(11, u8(1))
  expect apply(edit buffer, after, Layout { ..narrow, stride: 1 }, []) fails :bad_layout
  expect apply(edit buffer, after, Layout { ..narrow, bytes_per_pixel: 0 }, []) fails :bad_layout
  expect apply(edit buffer[..10], after, narrow, []) fails :buffer_too_small
  expect apply(edit buffer, after[..10], narrow, []) fails :buffer_too_small
}

test "a size that's negative or too large is a bad layout, even if the frame is empty" {
  bad = each(-1, -3, 0x8000_0000, Int.min_value(), Int.max_value())
  good = each(narrow, Layout { ..narrow, width: 0 }, Layout { ..narrow, height: 0 })
  layout = each(
    Layout { ..good, width: bad },
    Layout { ..good, height: bad },
    Layout { ..good, bytes_per_pixel: bad },
    Layout { ..good, stride: bad },
  )

  var buffer = copy "ab.cd.ef.gh".bytes
  expect plan(buffer, "AB!CD!EF!GH", layout, default_costs(), 16) fails :bad_layout
  expect apply(edit buffer, "AB!CD!EF!GH", layout, [upload(0, 0, 1, 1)]) fails :bad_layout
  expect buffer == "ab.cd.ef.gh".bytes
}

type Small = Int where 0 <= it < 6
type Kind = scroll | move | upload
data Sketch { kind: Kind, xs: (Small, Small), ys: (Small, Small), from: (Small, Small) }

test "any list does what the plain version does" (sketches: List<Sketch>, padding: Small) {
  bytes_per_pixel = each(1, 3, 4)
  layout = Layout { width: 6, height: 6, bytes_per_pixel, stride: 6 * bytes_per_pixel + padding }
  before = List.filled_by(6 * layout.stride, i => u8(i))
  after = before.map(byte => ~byte)
  steps = sketches.map(sketch => {
    ((x1, x2), (y1, y2)) = (sketch.xs, sketch.ys)
    area = rect(min(x1, x2), min(y1, y2), max(x1, x2) + 1, max(y1, y2) + 1)
    from_top = sketch.from.1 % (7 - area.height())
    match sketch.kind {
      :scroll => scroll(area, from_top)
      :move => move(area, sketch.from.0 % (7 - area.width()), from_top)
      :upload => upload_step(area)
    }
  })

  var buffer = copy before
  apply(edit buffer, after, layout, steps)
  expect buffer == plainly_applied(before, after, layout, steps)
}

test "large steps, which go through their rows in other orders, do what the plain version does" {
  layout = Layout { width: 1100, height: 131, bytes_per_pixel: 4, stride: 4403 }
  before = List.filled_by(131 * layout.stride, i => u8(i % 251))
  after = before.map(byte => ~byte)
  steps = [
    scroll(rect(1, 0, 1099, 70), 61),
    upload(3, 2, 1100, 69),
    scroll(rect(0, 62, 1100, 131), 0),
    scroll(rect(0, 0, 1100, 3), 128),
    move(rect(7, 0, 1100, 70), 0, 61),
    move(rect(0, 62, 1000, 131), 100, 0),
    move(rect(1, 0, 1100, 131), 0, 0),
  ]

  var buffer = copy before
  apply(edit buffer, after, layout, steps)
  expect buffer == plainly_applied(before, after, layout, steps)
}
