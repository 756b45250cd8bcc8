import random
import ../src/costs { Costs }
import ../src/merge { cover }
import ./model { rect }
import ./plain/merge as plain

// At the larger scales, the areas of the boxes and of the gaps between them pass 32 bits.
test "boxes of any size are merged as in the plain version" (seed: u64) {
  var rng = random.new(seed)
  scale = [1, 1, 700, 4096, 1 << 22][rng.below(5)]
  boxes = List.filled_by(rng.below(150), at => {
    (left, top) = (rng.below(40) * 8, at + rng.below(2) * rng.below(200))
    (right, bottom) = (left + 1 + rng.below(24), top + 1 + rng.below(24))
    rect(left * scale, top * scale, right * scale, bottom * scale)
  })

  per_upload = u32(min(rng.below(3) * 40 * scale * scale, u32.max_value()))
  costs = Costs { per_upload, per_uploaded_pixel: 1, per_scroll: 0, per_scrolled_pixel: 0 }
  limit = 1 + rng.below(100)
  expect cover(boxes, costs, limit) == plain.cover(boxes, costs, limit)
}
