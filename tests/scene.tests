// Draws pairs of frames for the tests.

import random
import ../src/geometry { Frames, Rect }
import ../src/raw { Layout }
import ./model { rect }

pub data Scene { layout: Layout, before: List<u8>, after: List<u8> }

// Two blank frames. Their padding differs, which mustn't count as a change.
pub fn Scene.new(width: Int, height: Int, bytes_per_pixel: Int = 1, padding: Int = 3) -> Scene {
  row_size = width * bytes_per_pixel
  stride = row_size + padding
  size = max(height * stride - padding, 0)
  Scene {
    layout: Layout { width, height, bytes_per_pixel, stride },
    before: List.filled_by(size, i => if i % stride < row_size { u8(0) } else { 0xaa }),
    after: List.filled_by(size, i => if i % stride < row_size { u8(0) } else { 0xbb }),
  }
}

// Draws noise over an area of the new frame. None of its bytes is blank.
pub fn Scene.scribble(edit self, area: Rect, seed: u64 = 1) {
  var rng = random.new(seed)
  for y in area.top..area.bottom {
    for column in area.left * @layout.bytes_per_pixel..area.right * @layout.bytes_per_pixel {
      @after[y * @layout.stride + column] = u8(1 + rng.below(255))
    }
  }
}

// What the old buffer has to become: the new frame's pixels, with its own padding.
pub fn Scene.wanted(self) -> List<u8> {
  row_size = @layout.width * @layout.bytes_per_pixel
  List.filled_by(@before.size, i => if i % @layout.stride < row_size {
    @after[i]
  } else {
    @before[i]
  })
}

// Makes the new frame the old one too, to start a change from.
pub fn Scene.settle(edit self) { @before = @wanted() }

// Moves a pane's contents up in the new frame, or down if `shift` is negative, and draws the rows
// that come into view.
pub fn Scene.scroll(edit self, pane: Rect, shift: Int, seed: u64 = 99) {
  @pan(pane, 0, shift, seed)
}

// The same, but they also move left by `across`, or right if that's negative.
pub fn Scene.pan(edit self, pane: Rect, across: Int, down: Int, seed: u64 = 99) {
  shown = copy @after
  @scribble(pane, seed)
  (left, right) = (max(pane.left, pane.left - across), min(pane.right, pane.right - across))
  size = @layout.bytes_per_pixel
  for y in max(pane.top, pane.top - down)..min(pane.bottom, pane.bottom - down) {
    for column in left * size..right * size {
      @after[y * @layout.stride + column] =
        shown[(y + down) * @layout.stride + column + across * size]
    }
  }
}

// A window that's full of detail, and hasn't changed yet.
pub fn busy_scene(width: Int, height: Int, bytes_per_pixel: Int = 1) -> Scene {
  var scene = Scene(width, height, bytes_per_pixel)
  scene.scribble(rect(0, 0, width, height))
  scene.settle()
  scene
}

pub fn Scene.frames(self) -> Frames { Frames { before: @before, after: @after, layout: @layout } }

// Draws ragged lines from a few letters, over stripes. Unlike noise, that matches at many shifts.
pub fn Scene.write(edit self, area: Rect, seed: u64) {
  var rng = random.new(seed)
  letters = List.filled_by(3 * 7, _ => if rng.below(3) == 0 { 0 } else { u8(rng.below(3)) })
  (size, stripe) = (@layout.bytes_per_pixel, u8(rng.below(2) * 8))
  for top in area.top..area.bottom by 7 {
    words = List.filled_by(rng.below(area.width() / 8 + 2), _ => rng.below(3))
    for y in top..min(top + 7, area.bottom) {
      edit row = @after[y * @layout.stride..][area.left * size..area.right * size]
      row.fill(if top % 2 == 0 { stripe } else { 0 })
      for at, letter in words {
        row[min(at * 16 * size + letter, row.size - 1)] += letters[letter * 7 + y - top]
      }
    }
  }
}

// A small window of noise, perhaps with some text, in which up to three panes scroll or pan.
pub fn any_pans(edit rng: random.Rng, text_seed: u64) -> Scene {
  var scene = busy_scene(60 + rng.below(240), 75 + rng.below(150), [1, 1, 2, 3, 4, 5][rng.below(6)])
  if rng.below(2) == 0 { scene.write(any_pane(edit rng, scene), text_seed) }
  scene.settle()
  for n in 0..1 + rng.below(3) {
    across = if rng.below(3) == 0 { 0 } else { rng.below(61) - 30 }
    scene.pan(any_pane(edit rng, scene), across, rng.below(41) - 20, u64(2 + n))
  }

  scene
}

fn any_pane(edit rng: random.Rng, scene: Scene) -> Rect {
  (width, height) = (scene.layout.width, scene.layout.height)
  (left, top) = (rng.below(2) * rng.below(width / 2), rng.below(2) * rng.below(height / 2))
  rect(left, top, width - rng.below(width / 2), height - rng.below(height / 2))
}
