// Judges a move by whole rows or columns of pixels, to find where its pane ends.

import parallel
import ../copies { rows_of }
import ../geometry { Extent, Frames, max_extent }
import ../steps { Move }

// How many of a line's bytes a move leaves wrong, and whether it puts any right.
data Line { wrong: Int = 0, is_fixed: Bool = false }

// A line that's left wrong has to be uploaded, however much of it is put right. But a few wrong
// pixels are more likely to be a caret that crosses it than the end of the pane.
fn Line.gain(self, length: Extent, pixel_size: Extent) -> Int {
  claim -2 <= result <= 1

  if @wrong > (4 + length / 64) * pixel_size { -2 } else { Int(@is_fixed) }
}

// What it's worth to move each of the move's rows.
pub fn row_gains(frames: Frames, move: Move) -> List<Int> {
  proved require move.is_inside(frames.layout)
  claim never panics
  claim result.size == move.to.height(), every gain in result { -2 <= gain <= 1 }

  parallel.filled_by(move.to.height(), row => {
    row_line(frames, move, row).gain(move.to.width(), frames.layout.bytes_per_pixel)
  })
}

simd fn row_line(frames: Frames, move: Move, row: Size) -> Line {
  proved require move.is_inside(frames.layout), row < move.to.height()
  claim never panics

  (before, moved, after) = rows_of(frames, move, row)
  var wrong: u32 = 0, fixed: u8 = 0
  for at in 0..after.size { wrong += u32(moved[at] != after[at]) }
  for at in 0..after.size { fixed |= fixed_bits(before[at], moved[at], after[at]) }
  Line { wrong, is_fixed: fixed != 0 }
}

// Columns are counted in batches of rows, which are short enough that a count fits a byte.
const batch_size = 128

// A pixel has fewer than 2^31 bytes, and each has a count.
const max_batch_wrong = batch_size << 31

// The same for each of its columns.
pub fn column_gains(frames: Frames, move: Move) -> List<Int> {
  proved require move.is_inside(frames.layout)
  claim never panics
  claim result.size == move.to.width(), every gain in result { -2 <= gain <= 1 }

  batch_count = move.to.height().ceil_div(batch_size)
  batches = parallel.filled_by(batch_count, at => column_lines(frames, move, at * batch_size))
  List.filled_by(move.to.width(), x => {
    whole_column(batches, x).gain(move.to.height(), frames.layout.bytes_per_pixel)
  })
}

fn whole_column(batches: [List<Line>], x: Size) -> Line {
  proved require batches.size <= max_extent.ceil_div(batch_size)
  proved require every batch in batches {
    x < batch.size and 0 <= batch[x].wrong <= max_batch_wrong
  }

  claim never panics

  var line = Line {}
  for done, batch in batches {
    invariant 0 <= line.wrong <= done * max_batch_wrong

    line.wrong += batch[x].wrong
    line.is_fixed = line.is_fixed or batch[x].is_fixed
  }

  line
}

// The move's columns, in the batch of rows from `first`.
simd fn column_lines(frames: Frames, move: Move, first: Size) -> List<Line> {
  proved require move.is_inside(frames.layout)
  claim never panics
  claim result.size == move.to.width()
  claim every line in result { 0 <= line.wrong <= max_batch_wrong }

  layout = frames.layout
  size = layout.column(move.to.width())
  var wrong = List.filled(size, u8(0)), fixed = List.filled(size, u8(0))
  for row in first..min(first + batch_size, move.to.height()) {
    invariant every count in wrong { count <= row - first }

    // Each row is in another page, where the processor wouldn't think to look ahead.
    ahead = (move.to.top + row + 4) * layout.stride + layout.column(move.to.left)
    from_ahead = (move.from_top + row + 4) * layout.stride + layout.column(move.from_left)
    for at in 0..size + 63 by 64 {
      frames.before.prefetch(ahead + at)
      frames.before.prefetch(from_ahead + at)
      frames.after.prefetch(ahead + at)
    }

    (before, moved, after) = rows_of(frames, move, row)
    for at in 0..size { wrong[at] += u8(moved[at] != after[at]) }
    for at in 0..size { fixed[at] |= fixed_bits(before[at], moved[at], after[at]) }
  }

  List.filled_by(move.to.width(), x => {
    (start, end) = (layout.column(x), layout.column(x + 1))
    Line {
      wrong: wrong[start..end].sum(count => Int(count)),
      is_fixed: fixed[start..end].any(bits => bits != 0),
    }
  })
}

// This is 0 unless the move puts the byte right.
inline fn fixed_bits(before: u8, moved: u8, after: u8) -> u8 {
  if moved == after { before ^ after } else { 0 }
}
