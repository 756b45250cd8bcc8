// The one pass over both whole frames. It marks where they differ, and hashes the rows of tiles
// that have any damage while their pixels are in the cache.

import masks
import parallel
import cpu/simd512
import ./compare { ahead_of, group_size, prefetch_step, skip_equal, step_size }
import ./damage { Marks, TileRow, boxes_of, is_exact, mark_block, tile_row_area, tile_size }
import ./geometry { Extent, Frames, Rect, Span }
import ./signatures { after_at, before_at, blank_hashes, hash_tiles, pair_hashes, pair_lanes }

pub fn survey(frames: Frames, wants_hashes: Bool) -> List<TileRow> {
  require frames.layout.width > 0
  tested claim is_exact(boxes_of(result), frames, [])

  parallel.filled_by(frames.layout.height.ceil_div(tile_size), at => {
    surveyed_row(frames, at, wants_hashes)
  })
}

fn surveyed_row(frames: Frames, at: Size, wants_hashes: Bool) -> TileRow {
  area = tile_row_area(frames.layout, at)
  if is_unchanged(frames, area) { return TileRow {} }

  count = area.right.ceil_div(tile_size)
  var tile_row = TileRow { marks: List.filled(count, Marks {}) }
  if not wants_hashes {
    mark_block(edit tile_row.marks, frames, area, area.top, proof_only([]))
    return tile_row
  }

  tile_row.hashes = blank_hashes(count)
  var done = 0
  if frames.layout.bytes_per_pixel == 4 and area.height() % group_size == 0 {
    done = area.right / tile_size
    mark_and_hash(edit tile_row.marks[..done], edit tile_row.hashes, frames, area)
  }

  if done < count {
    mark_block(
      edit tile_row.marks,
      frames,
      Rect { ..area, left: done * tile_size },
      area.top,
      proof_only([]),
    )
    hash_tiles(edit tile_row, frames, at, Span { start: done, end: count })
  }

  tile_row
}

// Whether some whole rows are the same in both frames.
simd fn is_unchanged(frames: Frames, area: Rect) -> Bool {
  (stride, row_size) = (frames.layout.stride, frames.layout.row_size())
  for top in area.top..area.bottom by group_size {
    (before, after) = (frames.before[top * stride..], frames.after[top * stride..])
    count = min(group_size, area.bottom - top)
    if skip_equal(before, after, stride, count, row_size, 0) < row_size { return false }
  }

  true
}

// Does both jobs at once for whole groups of rows, in whole tiles of 4-byte pixels, whose strips
// are one step each. The hashing is then done while memory is being fetched.
simd fn mark_and_hash(edit marks: [Marks], edit hashes: [u32], frames: Frames, area: Rect) {
  simd512.enable()
  stride = frames.layout.stride
  group_bytes = (group_size - 1) * stride + step_size
  for first in 0..area.height() by group_size {
    before = frames.before[(area.top + first) * stride..]
    after = frames.after[(area.top + first) * stride..]

    for column, edit tile in marks {
      at = column * step_size
      ahead = ahead_of(at, marks.size * step_size, stride) - at
      (shown, wanted) = (before[at..][..group_bytes], after[at..][..group_bytes])
      var rows: u32 = 0, columns: u32 = 0, lanes = [[u32(0); 16]; group_size]
      for row in 0..group_size {
        prefetch_step(shown, row * stride + ahead)
        prefetch_step(wanted, row * stride + ahead)
        (a, b) = (shown[row * stride..][..step_size], wanted[row * stride..][..step_size])
        differing = masks.bitmask_x32(k => a.load_le32(4 * k) != b.load_le32(4 * k))
        columns |= differing
        rows |= u32(differing != 0) << row
        lanes[row] = pair_lanes(a, b)
      }

      tile.rows |= rows << first
      tile.columns |= columns

      found = pair_hashes(lanes)
      edit strips = hashes[after_at(column) + first..][..tile_size + group_size]
      for row in 0..group_size { strips[tile_size + row] = found[row] }
      for row in 0..group_size { strips[row] = found[group_size + row] }
    }
  }
}
