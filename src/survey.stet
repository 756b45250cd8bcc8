// The one pass over both whole frames. It marks where they differ, and hashes the rows of tiles
// that have any damage while their pixels are in the cache.

import masks
import parallel
import cpu/simd512
import ./bits { bits_are_spanned, joined, lone_bit, moved_up }
import ./compare { ahead_of, group_size, prefetch_step, step_size }
import ./damage { Marks, TileRow, mark_region, next_wrong_step, tile_row_area, tile_size }
import ./geometry { Extent, Frames, Rect, Span }
import ./marking {
  are_complete, are_exact_rows, are_sound, end_of, has_damage, has_grown, have_grown, is_exact_row,
  is_sound, is_wrong_pixel, spans, start_of, wrong_pixel_is_damage,
}
import ./scrolls/signatures {
  after_at, before_at, blank_hashes, has_hashes, hash_tiles, pair_hashes, pair_lanes,
}
import ./steps { Move }

pub fn survey(frames: Frames, wants_hashes: Bool) -> List<TileRow> {
  require frames.layout.width > 0
  claim never panics
  claim are_exact_rows(result, frames, [])
  claim if wants_hashes {
    every tile_row in result { has_hashes(tile_row) }
  }

  parallel.filled_by(frames.layout.height.ceil_div(tile_size), at => {
    surveyed_row(frames, at, wants_hashes)
  })
}

fn surveyed_row(frames: Frames, at: Size, wants_hashes: Bool) -> TileRow {
  proved require frames.layout.width > 0, at * tile_size < frames.layout.height
  claim never panics
  claim is_exact_row(result.marks, frames, [], at), if wants_hashes { has_hashes(result) }

  area = tile_row_area(frames.layout, at)
  if is_unchanged(frames, area) { return TileRow {} }

  count = area.right.ceil_div(tile_size)
  var tile_row = TileRow { marks: List.filled(count, Marks {}) }
  if not wants_hashes {
    mark_region(edit tile_row.marks, frames, in_place(area), proof_only([]))
    return tile_row
  }

  tile_row.hashes = blank_hashes(count)
  var done = 0
  if frames.layout.bytes_per_pixel == 4 and area.height() % group_size == 0 {
    done = area.right / tile_size
    mark_and_hash(edit tile_row.marks[..done], edit tile_row.hashes, frames, area)
  }

  if done < count {
    rest = Rect { ..area, left: done * tile_size }
    mark_region(edit tile_row.marks, frames, in_place(rest), proof_only([]))
    hash_tiles(edit tile_row, frames, at, Span { start: done, end: count })
  }

  tile_row
}

inline fn in_place(area: Rect) -> Move { Move.vertical(area, area.top) }

// Whether some whole rows are the same in both frames.
simd fn is_unchanged(frames: Frames, area: Rect) -> Bool {
  proved require frames.layout.contains(area), area.left == 0
  proved require area.top / tile_size == (area.bottom - 1) / tile_size
  claim never panics
  claim if result {
    are_complete([], frames, [], 0, area.top, area.right, area.bottom)
  }

  var top = area.top
  while top < area.bottom {
    group = Rect { ..area, top, bottom: min(top + group_size, area.bottom) }
    if next_wrong_step(frames, in_place(group), 0, proof_only([])) is not none { return false }
    top = group.bottom
  }

  true
}

// Does both jobs at once for whole groups of rows, in whole tiles of 4-byte pixels, whose strips
// are one step each. The hashing is then done while memory is being fetched.
simd fn mark_and_hash(edit marks: [Marks], edit hashes: [u32], frames: Frames, area: Rect) {
  spec down = area.top / tile_size
  spec right = old marks.size * tile_size
  proved require frames.layout.bytes_per_pixel == 4, frames.layout.contains(area)
  proved require area.top % tile_size == 0,
    area.height() % group_size == 0,
    area.height() <= tile_size
  proved require right <= area.right, before_at(marks.size) <= hashes.size
  proved require are_sound(marks, frames, [], down)
  claim never panics
  claim are_sound(marks, frames, [], down)
  claim are_complete(marks, frames, [], 0, area.top, right, area.bottom)

  simd512.enable()
  for group in 0..area.height() / group_size {
    invariant are_sound(marks, frames, [], down)
    invariant are_complete(marks, frames, [], 0, area.top, right, area.top + group * group_size)

    first = group * group_size
    top = area.top + first
    spec earlier = marks
    for column in 0..marks.size {
      invariant are_sound(marks, frames, [], down), have_grown(marks, earlier)
      invariant are_complete(marks, frames, [], 0, top, column * tile_size, top + group_size)

      ahead = ahead_of(column * step_size, marks.size * step_size, frames.layout.stride)
      found = pair_hashes(mark_strips(edit marks[column], frames, column, top, ahead))
      edit strips = hashes[after_at(column) + first..][..tile_size + group_size]
      for row in 0..group_size { strips[tile_size + row] = found[row] }
      for row in 0..group_size { strips[row] = found[group_size + row] }
    }
  }
}

// Marks one tile's strips in the group of rows from `top`, and prefetches each row at `ahead`.
// Returns the first half of their hashes.
inline fn mark_strips(
  edit tile: Marks,
  frames: Frames,
  across: Size,
  top: Extent,
  ahead: Int,
) -> [[u32; 16]; group_size] {
  spec down = top / tile_size
  spec left = across * tile_size
  proved require frames.layout.bytes_per_pixel == 4, left + tile_size <= frames.layout.width
  proved require top % group_size == 0,
    top + group_size <= frames.layout.height,
    ahead.abs() < 1 << 40
  proved require is_sound(tile, frames, [], across, down)
  claim never panics
  claim is_sound(tile, frames, [], across, down), has_grown(tile, old tile)
  claim every x in left..left + tile_size, y in top..top + group_size {
    if is_wrong_pixel(frames, [], x, y) { spans(tile.columns, x) and spans(tile.rows, y) }
  }

  stride = frames.layout.stride
  (at, group_bytes) = (across * step_size, (group_size - 1) * stride + step_size)
  shown = frames.before[top * stride + at..][..group_bytes]
  wanted = frames.after[top * stride + at..][..group_bytes]
  var rows: u32 = 0, columns: u32 = 0, lanes = [[u32(0); 16]; group_size]
  for row in 0..group_size {
    invariant end_of(rows) <= row, (rows == 0) == (columns == 0)
    invariant rows == 0 or has_damage(frames, [], across, down)
    invariant every x in left..left + tile_size, y in top..top + row {
      if is_wrong_pixel(frames, [], x, y) { spans(columns, x) and spans(rows, y - top) }
    }

    prefetch_step(shown, row * stride + ahead - at)
    prefetch_step(wanted, row * stride + ahead - at)
    (a, b) = (shown[row * stride..][..step_size], wanted[row * stride..][..step_size])
    differing = differing_pixels(a, b)
    prove every k in 0..tile_size {
      has_bit32(differing, k) == is_wrong_pixel(frames, [], left + k, top + row)
    } by {
      strip_pixel(frames, a, b, left, top + row, k)
    }

    proof {
      bits_are_spanned(differing)
      if differing != 0 {
        wrong_pixel_is_damage(frames, [], left + start_of(differing), top + row)
      }
    }

    columns = joined(columns, differing)
    rows = joined(rows, lone_bit(differing != 0, row))
    lanes[row] = pair_lanes(a, b)
  }

  tile.rows = joined(tile.rows, moved_up(rows, top % tile_size))
  tile.columns = joined(tile.columns, columns)
  lanes
}

// A bit for each pixel of two strips, which is set if they differ there.
inline fn differing_pixels(a: [u8], b: [u8]) -> u32 {
  require a.size == step_size, b.size == step_size
  claim every k in 0..tile_size {
    has_bit32(result, k) == (a.load_le32(4 * k) != b.load_le32(4 * k))
  }

  masks.bitmask_x32(k => a.load_le32(4 * k) != b.load_le32(4 * k))
}

// Comparing two strips' words compares their pixels.
proof fn strip_pixel(frames: Frames, a: [u8], b: [u8], left: Int, y: Int, k: Int) {
  spec start = y * frames.layout.stride + 4 * left

  require frames.layout.bytes_per_pixel == 4, 0 <= k < tile_size
  require 0 <= start, start + step_size <= min(frames.before.size, frames.after.size)
  require a == frames.before[start..start + step_size], b == frames.after[start..start + step_size]

  claim (a.load_le32(4 * k) != b.load_le32(4 * k)) == is_wrong_pixel(frames, [], left + k, y)
}
