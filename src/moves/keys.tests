import random
import ../raw

fn keys_at(frame: [u8], layout: Layout, left: Extent, top: Extent, count: Size = 1) -> List<u32> {
  var keys = List.filled(count, u32(0)), blend = List.filled(999, u8(77))
  set_keys(edit keys, edit blend, frame, layout, left, top)
  keys
}

fn noise(bytes_per_pixel: Int) -> (List<u8>, Layout) {
  var rng = random.new(1)
  layout = raw.Layout { width: 80, height: 52, bytes_per_pixel, stride: 80 * bytes_per_pixel + 1 }
  (List.filled_by(52 * layout.stride - 1, _ => u8(rng.below(256))), layout)
}

test "a patch has the same key alone as in a run, whatever is beside it" {
  (frame, layout) = noise(each(1, 2, 3, 4, 5, 8, 13))
  run = keys_at(frame, layout, 1, 2, 16)
  expect run == List.filled_by(16, x => keys_at(frame, layout, 1 + x, 2)[0])
  expect Set.of(run).size == 16
}

test "each byte of a pixel counts" {
  (frame, layout) = noise(each(1, 3, 4, 6, 16))
  for at in 0..layout.bytes_per_pixel {
    var changed = copy frame
    changed[row_spacing * layout.stride + layout.column(40) + at] ^= 0x80
    expect keys_at(changed, layout, 0, 0) != keys_at(frame, layout, 0, 0)
  }
}
