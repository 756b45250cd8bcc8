import ./geometry { Layout }

test "every byte of a strip counts, whatever its length" {
  blank = List.filled(each(1, 7, 9, 15, 16, 17, 96, 128), each(u8(0), 0xff))
  var hashes = Set.of([hash(blank)])
  for at in 0..blank.size {
    var strip = copy blank
    strip[at] ^= 0x80
    hashes.add(hash(strip))
  }

  expect hashes.size == blank.size + 1
}

test "only the damaged tiles are hashed" {
  before = List.filled(100 * 40, u8(7))
  var after = copy before
  after[35 * 100 + 99] = 8
  frames = Frames {
    before,
    after,
    layout: Layout { width: 100, height: 40, bytes_per_pixel: 1, stride: 100 },
  }

  dot = Rect { left: 99, top: 35, right: 100, bottom: 36 }

  [column] = damaged_columns(frames, [dot], dot) else panic("one column is damaged")
  expect (column.left, column.right) == (96, 100)
  for y in 0..40 {
    expect (column.before[y] == 0) == (y < 32)
    expect (column.before[y] == column.after[y]) == (y != 35)
  }
}
