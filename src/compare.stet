// Finds where two rows differ, a vector at a time. Call these from a `simd` function.

import masks

const block = 32

// How far ahead to ask for memory. A scan that keeps stopping at differences would otherwise wait
// for each line.
const lookahead = 1024

// The first place from `start` on where the bytes differ, or their size if there's none.
pub inline fn first_difference(a: [u8], b: [u8], start: Size) -> Size {
  require start <= a.size, a.size == b.size
  claim start <= result <= a.size
  claim every i in start..result { a[i] == b[i] }
  claim result == a.size or a[result] != b[result]

  var at = start
  while at + block <= a.size {
    a.prefetch(at + lookahead)
    b.prefetch(at + lookahead)
    found = differences(a, b, at)
    if found != 0 { return at + found.trailing_zeros() }
    at += block
  }

  while at < a.size and a[at] == b[at] { at += 1 }
  at
}

// The place just after the last difference before `end`, or 0 if there's none.
pub inline fn end_of_differences(a: [u8], b: [u8], end: Size) -> Size {
  require end <= a.size, a.size == b.size
  claim result <= end
  claim every i in result..end { a[i] == b[i] }

  var at = end
  while at >= block {
    found = differences(a, b, at - block)
    if found != 0 { return at - found.leading_zeros() }
    at -= block
  }

  while at > 0 and a[at - 1] == b[at - 1] { at -= 1 }
  at
}

// A bit for each byte of a block, which is set if they differ there.
inline fn differences(a: [u8], b: [u8], at: Size) -> u32 {
  require at + block <= a.size, a.size == b.size
  claim every k in 0..block { has_bit32(result, k) == (a[at + k] != b[at + k]) }

  masks.bitmask_x32(k => a[at + k] != b[at + k])
}
