// Reduces a patch of pixels to a key, by which it can be recognized anywhere in the other frame.

import ../geometry { Extent, Layout, max_extent }

// A patch is large enough to hold several letters, so that it seldom occurs twice. It's small
// enough to fit many times into half of a 256 by 256 pane.
pub const patch_width = 64
pub const patch_height = (sampled_rows - 1) * row_spacing + 1

// Only some of its rows are read. They're close enough that no line of text slips between them.
const sampled_rows = 8
const row_spacing = 7

// Sets the keys of the patches whose top left corners run rightward from (left, top). `blend` is
// just room to work in.
pub simd fn set_keys(
  edit keys: [u32],
  edit blend: List<u8>,
  frame: [u8],
  layout: Layout,
  left: Extent,
  top: Extent,
) {
  require layout.is_valid(), layout.fits_in(frame.size)
  proved require keys.size > 0
  proved require left + keys.size - 1 + patch_width <= layout.width
  proved require top + patch_height <= layout.height
  claim never panics

  count = keys.size - 1 + patch_width
  size = layout.column(count)
  blend.grow_to(size + word_size, 0)
  blend_rows(edit blend[..size], frame[top * layout.stride + layout.column(left)..], layout.stride)

  // The usual size gets its own copy of the loops, which is about twice as fast.
  if layout.bytes_per_pixel == word_size {
    hash_runs(edit keys, blend, word_size)
  } else {
    hash_runs(edit keys, blend, layout.bytes_per_pixel)
  }
}

// How many bytes are blended at once.
const vector_size = 64

// Mixes the sampled rows into one, byte by byte.
inline fn blend_rows(edit blend: [u8], rows: [u8], stride: Extent) {
  proved require (patch_height - 1) * stride + blend.size <= rows.size
  claim never panics

  size = blend.size
  var at: Size = 0
  while at + vector_size <= size {
    var sums = [u8(0); vector_size]
    for row in 0..sampled_rows {
      bytes = rows[row * row_spacing * stride + at..][..vector_size]
      for k in 0..vector_size { sums[k] = sums[k] +% sums[k] +% sums[k] +% bytes[k] }
    }

    blend[at..][..vector_size].copy_from(sums)
    at += vector_size
  }

  for rest in at..size {
    var sum: u8 = 0
    for row in 0..sampled_rows { sum = sum *% 3 +% rows[row * row_spacing * stride + rest] }
    blend[rest] = sum
  }
}

const word_size = 4

// Hashes each run of `patch_width` pixels in a row, which has a word to spare at its end. Each
// pixel doubles the state, so after 64 more there's nothing left of it.
inline fn hash_runs(edit keys: [u32], row: [u8], pixel_size: Extent) {
  proved require pixel_size > 0, keys.size > 0, keys.size - 1 + patch_width <= max_extent
  proved require (keys.size - 1 + patch_width) * pixel_size + word_size <= row.size
  claim never panics

  var state: u64 = 0
  for x in 0..patch_width {
    state +%= pixel_value(row, pixel_size, x) <<% (patch_width - 1 - x)
  }

  keys[0] = key_of(state)
  for x in 1..keys.size {
    state = state *% 2 +% pixel_value(row, pixel_size, x + patch_width - 1)
    keys[x] = key_of(state)
  }
}

inline fn key_of(state: u64) -> u32 {
  u32(((state ^ (state >> 32)) *% 0x9e37_79b9_7f4a_7c15) >> 32)
}

// Mixes the words of pixel x.
inline fn pixel_value(row: [u8], pixel_size: Extent, x: Extent) -> u64 {
  proved require pixel_size > 0, (x + 1) * pixel_size + word_size <= row.size
  claim never panics

  start = x * pixel_size
  spare_bits = 8 * max(word_size - pixel_size, 0)
  var value = row.load_le32(start) & (u32.max_value() >> spare_bits)
  var done = word_size
  while done < pixel_size {
    value = value *% 31 +% row.load_le32(start + min(done, pixel_size - word_size))
    done += word_size
  }

  value
}
