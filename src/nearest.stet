// Finds which of some rectangles a box is best merged with. Usually that's the last one or none, so
// the others are first sifted with vectors, and only the few that might do are looked at exactly.

import masks
import ./geometry { Rect }

const lanes = 16

// With fewer rectangles than this, sifting doesn't pay.
const min_to_sift = 4

type Side = i32 where it >= 0

// The sides of some rectangles, in a form that suits vectors.
data Batch {
  left: [Side; lanes] = [0; lanes],
  top: [Side; lanes] = [0; lanes],
  right: [Side; lanes] = [0; lanes],
  bottom: [Side; lanes] = [0; lanes],
}

// A copy of the first `count` rectangles of a list. It catches up with the list when it's used.
pub type Sieve { batches: List<Batch> = [], count: Size = 0 }
  claim @count <= @batches.size * lanes

pub fn Sieve.new() -> Sieve { Sieve {} }

// Call this when the list has changed at `at`, other than by a push.
pub inline fn Sieve.forget_from(edit self, at: Size) { @count = min(@count, at) }

// Of the areas from `start` on, returns the first that wastes the least if it's merged with `box`.
// If they all waste more than `max_waste`, it may return any of them.
pub inline fn Sieve.nearest(
  edit self,
  areas: [Rect],
  start: Size,
  box: Rect,
  max_waste: Int,
) -> Size {
  require start < areas.size
  proved require max_waste >= 0
  claim never panics
  claim result < areas.size

  last = areas.size - 1
  limit = min(waste(areas[last], box), max_waste)
  if last - start < min_to_sift or max(limit.abs(), box.pixel_count()) > i32.max_value() {
    return start
      + (areas[start..].find_min_by(area => waste(area, box)) else panic("there are areas"))
  }

  if @count < last { @catch_up(areas[..last]) }
  var best = last, least = limit + 1
  for number in start / lanes..last.ceil_div(lanes) {
    var found = @batches[number].sift(box, limit)
    while found != 0 {
      at = number * lanes + found.trailing_zeros()
      found &= found - 1
      if start <= at < last and waste(areas[at], box) < least {
        (best, least) = (at, waste(areas[at], box))
      }
    }
  }

  best
}

fn Sieve.catch_up(edit self, areas: [Rect]) {
  claim @count == areas.size

  @batches.grow_to(areas.size.ceil_div(lanes), Batch {})
  for at in @count..areas.size {
    edit batch = @batches[at / lanes]
    batch.left[at % lanes] = i32(areas[at].left)
    batch.top[at % lanes] = i32(areas[at].top)
    batch.right[at % lanes] = i32(areas[at].right)
    batch.bottom[at % lanes] = i32(areas[at].bottom)
  }

  @count = areas.size
}

// Sets a bit for each rectangle that wastes at most `limit` with the box, and perhaps for others.
// The sums are meant to wrap: a waste is at least minus the box's area, so any that's within the
// limit fits an i32 and comes out exact.
inline fn Batch.sift(self, box: Rect, limit: Int) -> u32 {
  proved require box.pixel_count() <= i32.max_value(), limit.abs() <= i32.max_value()
  claim never panics

  (left, top, right, bottom) = (i32(box.left), i32(box.top), i32(box.right), i32(box.bottom))
  (pixel_count, most) = (i32(box.pixel_count()), i32(limit))
  masks.bitmask_x16(k => {
    width = max(@right[k], right) - min(@left[k], left)
    height = max(@bottom[k], bottom) - min(@top[k], top)
    own = (@right[k] - @left[k]) *% (@bottom[k] - @top[k])
    width *% height -% own -% pixel_count <= most
  })
}

// How many more pixels one upload of both would take. It's negative if they overlap enough.
pub inline fn waste(a: Rect, b: Rect) -> Int {
  claim result > -(1 << 63)

  a.joined(b).pixel_count() - a.pixel_count() - b.pixel_count()
}
