// Finds where two rows differ, a vector at a time. Call these from a `simd` function.

import masks
import ./geometry { Extent }

// How many bytes are compared at once.
const vector_size = 32

// Memory is read fastest as several streams at once, so rows are gone through in groups.
pub const group_size = 8

// How many bytes of each row of a group are compared at a time.
pub const step_size = 128

// How far ahead to ask for memory, in each row of a group.
const lookahead = 512

// Where to prefetch while a group's rows, of `row_size` bytes, are read at `at`. Near their end,
// that's the start of the next group.
pub inline fn ahead_of(at: Size, row_size: Size, stride: Extent) -> Int {
  if at + lookahead < row_size {
    at + lookahead
  } else {
    at + min(lookahead - row_size, 0) + group_size * stride
  }
}

pub inline fn prefetch_step(frame: [u8], at: Int) {
  frame.prefetch(at)
  frame.prefetch(at + 64)
}

// Goes from `start` along the first `count` rows of `a` and `b`, and returns where the first step
// with a difference begins, or `row_size` if there's none. The last step may be cut short.
pub inline fn skip_equal(
  a: [u8],
  b: [u8],
  stride: Extent,
  count: Extent,
  row_size: Size,
  start: Size,
) -> Size {
  proved require 0 < count <= group_size, start <= row_size
  proved require (count - 1) * stride + row_size <= min(a.size, b.size)
  claim never panics
  claim start <= result <= row_size
  claim every row in 0..count, column in start..result { not differs(a, b, stride, row, column) }

  var at = start
  while at + step_size <= row_size {
    ahead = ahead_of(at, row_size, stride)
    var differing = [u8(0); 64]
    for row in 0..count {
      invariant every done in 0..row, column in at..at + step_size {
        if differs(a, b, stride, done, column) { differing[(column - at) % 64] != 0 }
      }

      prefetch_step(a, row * stride + ahead)
      prefetch_step(b, row * stride + ahead)
      (x, y) = (a[row * stride + at..][..step_size], b[row * stride + at..][..step_size])
      add_differences(edit differing, x, y)
    }

    if masks.bitmask_x64(k => differing[k] != 0) != 0 { return at }
    at += step_size
  }

  if at == row_size { return at }
  for row in 0..count {
    (x, y) = (a[row * stride..][..row_size], b[row * stride..][..row_size])
    if first_difference(x, y, at) < row_size { return at }
  }

  row_size
}

// Makes a lane nonzero if the two steps differ at either of its bytes.
inline fn add_differences(edit lanes: [u8; 64], a: [u8], b: [u8]) {
  require a.size == step_size, b.size == step_size
  claim every k in 0..64 {
    (lanes[k] == 0) == ((old lanes)[k] == 0 and a[k] == b[k] and a[k + 64] == b[k + 64])
  }

  for k in 0..64 { lanes[k] |= (a[k] ^ b[k]) | (a[k + 64] ^ b[k + 64]) }
}

// Whether two groups of rows differ at a byte. `column` counts bytes from the start of a row.
pub spec fn differs(a: [u8], b: [u8], stride: Int, row: Int, column: Int) -> Bool {
  a.get(row * stride + column) != b.get(row * stride + column)
}

// The first place from `start` on where the bytes differ, or their size if there's none.
pub inline fn first_difference(a: [u8], b: [u8], start: Size) -> Size {
  require start <= a.size, a.size == b.size
  claim start <= result <= a.size
  claim every i in start..result { a[i] == b[i] }
  claim result == a.size or a[result] != b[result]

  var at = start
  while at + vector_size <= a.size {
    found = differences(a, b, at)
    if found != 0 { return at + found.trailing_zeros() }
    at += vector_size
  }

  while at < a.size and a[at] == b[at] { at += 1 }
  at
}

// The place just after the last difference before `end`, or 0 if there's none.
pub inline fn end_of_differences(a: [u8], b: [u8], end: Size) -> Size {
  require end <= a.size, a.size == b.size
  claim result <= end
  claim every i in result..end { a[i] == b[i] }

  var at = end
  while at >= vector_size {
    found = differences(a, b, at - vector_size)
    if found != 0 { return at - found.leading_zeros() }
    at -= vector_size
  }

  while at > 0 and a[at - 1] == b[at - 1] { at -= 1 }
  at
}

// A bit for each byte of a vector, which is set if they differ there.
inline fn differences(a: [u8], b: [u8], at: Size) -> u32 {
  require at + vector_size <= a.size, a.size == b.size
  claim every k in 0..vector_size { has_bit32(result, k) == (a[at + k] != b[at + k]) }

  masks.bitmask_x32(k => a[at + k] != b[at + k])
}
