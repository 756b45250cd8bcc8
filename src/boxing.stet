// How the boxes around the damage follow from the marks of tiles. None of this runs.

import ./damage { Marks, TileRow, max_tiles, tile_size }
import ./geometry { Frames, Rect, max_extent }
import ./marking { are_exact_rows, end_of, is_in_frame, is_marked, is_wrong_pixel, start_of }
import ./meaning { covers, is_finished, is_wrong }
import ./steps { Move }

// Whether the marks would suit some frame.
pub spec fn can_be_boxed(tile_rows: [TileRow]) -> Bool {
  tile_rows.size <= max_tiles and every down, tile_row in tile_rows {
    tile_row.marks.size <= max_tiles and every across, tile in tile_row.marks {
      is_in_frame(tile, max_extent, max_extent, across, down)
    }
  }
}

pub spec fn are_clean(tile_rows: [TileRow]) -> Bool {
  every tile_row in tile_rows {
    every tile in tile_row.marks { tile.rows == 0 }
  }
}

pub spec fn is_box_of(box: Rect, tile: Marks, across: Int, down: Int) -> Bool {
  (left, top) = (across * tile_size, down * tile_size)
  (box.left, box.right) == (left + start_of(tile.columns), left + end_of(tile.columns))
    and (box.top, box.bottom) == (top + start_of(tile.rows), top + end_of(tile.rows))
}

// Whether it's the box of the tile that it starts in.
pub spec fn is_box_in(box: Rect, tile_rows: [TileRow]) -> Bool {
  (across, down) = (box.left / tile_size, box.top / tile_size)
  tile_rows.get(down) is some(tile_row)
    and tile_row.marks.get(across) is some(tile)
    and is_box_of(box, tile, across, down)
}

// Whether each of a row's tiles that has marks also has its box.
pub spec fn have_boxes(marks: [Marks], down: Int, boxes: [Rect]) -> Bool {
  every across, tile in marks {
    tile.rows == 0 or any box in boxes { is_box_of(box, tile, across, down) }
  }
}

pub spec fn are_boxes_of(boxes: [Rect], tile_rows: [TileRow]) -> Bool {
  (every box in boxes { is_box_in(box, tile_rows) })
    and every down, tile_row in tile_rows { have_boxes(tile_row.marks, down, boxes) }
}

// Whether the boxes are inside the frame and hold all that's wrong, and are none if nothing is.
pub spec fn is_exact(boxes: [Rect], frames: Frames, moves: [Move]) -> Bool {
  layout = frames.layout
  boxes.all(box => layout.contains(box))
    and boxes.is_empty() == is_finished(frames, moves)
    and every y in 0..layout.height, column in 0..layout.row_size() {
      if is_wrong(frames, moves, column, y) { covers(boxes, layout, column, y) }
    }
}

pub proof fn clean_means_finished(tile_rows: [TileRow], frames: Frames, moves: [Move]) {
  require are_exact_rows(tile_rows, frames, moves)
  claim are_clean(tile_rows) == is_finished(frames, moves)

  if are_clean(tile_rows) {
    prove every y in 0..frames.layout.height, column in 0..frames.layout.row_size() {
      not is_wrong(frames, moves, column, y)
    } by {
      wrong_byte_is_marked(tile_rows, frames, moves, column, y)
    }
  }

  if is_finished(frames, moves) {
    prove every x in 0..frames.layout.width, y in 0..frames.layout.height {
      not is_wrong_pixel(frames, moves, x, y)
    }
  }
}

pub proof fn boxes_are_exact(boxes: [Rect], tile_rows: [TileRow], frames: Frames, moves: [Move]) {
  require are_exact_rows(tile_rows, frames, moves), are_boxes_of(boxes, tile_rows)
  claim is_exact(boxes, frames, moves)

  layout = frames.layout
  clean_means_finished(tile_rows, frames, moves)
  if boxes.first() is some(box) { prove is_box_in(box, tile_rows), not are_clean(tile_rows) }
  prove every box in boxes { layout.contains(box) }
  prove every y in 0..layout.height, column in 0..layout.row_size() {
    if is_wrong(frames, moves, column, y) { covers(boxes, layout, column, y) }
  } by {
    wrong_byte_is_marked(tile_rows, frames, moves, column, y)
    x = column / layout.bytes_per_pixel
    prove any box in boxes { box.has(x, y) }
  }
}

proof fn wrong_byte_is_marked(
  tile_rows: [TileRow],
  frames: Frames,
  moves: [Move],
  column: Int,
  y: Int,
) {
  require are_exact_rows(tile_rows, frames, moves)
  require 0 <= column < frames.layout.row_size(), 0 <= y < frames.layout.height
  claim if is_wrong(frames, moves, column, y) {
    is_marked(tile_rows[y / tile_size].marks, column / frames.layout.bytes_per_pixel, y)
  }
}
