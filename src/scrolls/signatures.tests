import random
import ../raw { Layout }
import ../survey { survey }

test "every byte of a strip counts, whatever its length" {
  blank = List.filled(each(1, 7, 9, 15, 16, 17, 96, 128), each(u8(0), 0xff))
  var hashes = Set.of([hash(blank)])
  for at in 0..blank.size {
    var strip = copy blank
    strip[at] ^= 0x80
    hashes.add(hash(strip))
  }

  expect hashes.size == blank.size + 1
}

test "only the rows of tiles that have damage are hashed at first" {
  before = List.filled(100 * 40, u8(7))
  var after = copy before
  after[35 * 100 + 99] = 8
  frames = Frames {
    before,
    after,
    layout: Layout { width: 100, height: 40, bytes_per_pixel: 1, stride: 100 },
  }

  var tile_rows = survey(frames, true)
  expect tile_rows[0].hashes.is_empty()

  hash_clean_rows(edit tile_rows, frames, Span { start: 3, end: 4 })
  for y in 0..40 {
    hashes = tile_rows[y / 32].hashes[y % 32..]
    expect hashes[before_at(3)] == hash([7, 7, 7, 7])
    expect (hashes[before_at(3)] == hashes[after_at(3)]) == (y != 35)
  }
}

test "strips that are hashed side by side get the hashes that they would alone" (seed: u64) {
  var rng = random.new(seed)
  strips = List.filled_by(16, _ => List.filled_by(128, _ => u8(rng.below(256))))
  var lanes = [[u32(0); 16]; 8]
  for row in 0..8 { lanes[row] = pair_lanes(strips[row], strips[8 + row]) }
  expect pair_hashes(lanes)[..] == strips.map(strip => hash(strip))
}
