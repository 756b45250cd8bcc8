// Reduces a patch of pixels to a key, by which it can be recognized anywhere in the other frame.

import ./geometry { Extent, Layout }

// A patch is large enough to hold several letters, so that it seldom occurs twice. It's small
// enough to fit many times into half of a 256 by 256 pane.
pub const patch_width = 64
pub const patch_height = (sampled_rows - 1) * row_spacing + 1

// Only some of its rows are read. They're close enough that no line of text slips between them.
const sampled_rows = 8
const row_spacing = 7

// Sets the keys of the patches whose top left corners run rightward from (left, top). `blend` is
// just room to work in.
pub simd fn set_keys(
  edit keys: [u32],
  edit blend: List<u8>,
  frame: [u8],
  layout: Layout,
  left: Extent,
  top: Extent,
) {
  proved require layout.is_valid(), layout.fits_in(frame.size), keys.size > 0
  proved require left + keys.size - 1 + patch_width <= layout.width
  proved require top + patch_height <= layout.height
  claim never panics

  count = keys.size - 1 + patch_width
  size = layout.column(count)
  blend.grow_to(size + word_size, 0)
  blend[..size].fill(0)
  for row in 0..sampled_rows {
    pixels = layout.pixels(frame, left, left + count, top + row * row_spacing)[..size]
    edit sums = blend[..size]
    for at in 0..size { sums[at] = sums[at] *% 3 +% pixels[at] }
  }

  // Each pixel doubles the state, so after 64 more there's nothing left of it.
  var state: u64 = 0
  for x in 0..patch_width - 1 { state = state *% 2 +% pixel_value(blend, layout, x) }
  for x in 0..keys.size {
    state = state *% 2 +% pixel_value(blend, layout, x + patch_width - 1)
    keys[x] = u32(((state ^ (state >> 32)) *% 0x9e37_79b9_7f4a_7c15) >> 32)
  }
}

const word_size = 4

// Adds up the words of pixel x. The row has a word to spare at its end.
inline fn pixel_value(row: [u8], layout: Layout, x: Extent) -> u64 {
  proved require layout.bytes_per_pixel > 0
  proved require (x + 1) * layout.bytes_per_pixel + word_size <= row.size
  claim never panics

  start = layout.column(x)
  spare_bits = 8 * max(word_size - layout.bytes_per_pixel, 0)
  var value = row.load_le32(start) & (u32.max_value() >> spare_bits)
  var done = word_size
  while done < layout.bytes_per_pixel {
    value = value *% 31 +% row.load_le32(start + min(done, layout.bytes_per_pixel - word_size))
    done += word_size
  }

  value
}
