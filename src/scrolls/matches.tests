import random
import ../../tests/plain/matches as plain
import ../damage { Marks }
import ./signatures { blank_hashes }

fn matches_of(before: [u32], after: [u32]) -> List<Match> {
  var hashes = blank_hashes(1)
  hashes[before_at(0)..][..before.size].copy_from(hashed(before))
  hashes[after_at(0)..][..after.size].copy_from(hashed(after))
  tile_row = TileRow { marks: [Marks { rows: 1, columns: 1 }], hashes }
  find_matches([tile_row], Span { start: 0, end: 1 }, before.size)
}

fn hashed(strips: [u32]) -> List<u32> { strips.map(strip => strip *% 0x9e37_79b9) }

test "a run that moved is found, up or down" {
  expect matches_of([1, 2, 3, 4, 5, 6, 7], [3, 4, 5, 6, 7, 8, 9])
    == [Match { column: 0, top: 0, shift: 2, fixed: 5 }]
  expect matches_of([1, 2, 3, 4, 5, 6, 7], [9, 1, 2, 3, 4, 5, 6])
    == [Match { column: 0, top: 1, shift: -1, fixed: 6 }]
}

test "a run goes on through rows that didn't change, but doesn't count them" {
  expect matches_of([1, 2, 0, 0, 0, 3, 4], [2, 0, 0, 0, 3, 4, 5])
    == [Match { column: 0, top: 0, shift: 1, fixed: 4 }]
}

test "short runs, flat areas and short columns give no match" {
  expect matches_of([1, 2, 3, 4, 5, 6], [4, 5, 6, 7, 8, 9]) == []
  expect matches_of([1, 1, 1, 1, 2, 2, 2, 2], [2, 2, 2, 2, 1, 1, 1, 1]) == []
  expect matches_of([1, 2], [2, 1]) == []
}

// With few kinds of strip, entries that earlier columns left in the table often match for a while.
test "many columns give the plain version's matches, however they're divided" (seed: u64) {
  var rng = random.new(seed)
  (count, height, kinds) = (1 + rng.below(60), 1 + rng.below(100), 2 + rng.below(4))
  var tile_rows = List.filled_by(height.ceil_div(tile_size), _ => TileRow {
    marks: List.filled_by(count, _ => Marks { rows: u32(rng.below(4)), columns: 1 }),
    hashes: blank_hashes(count),
  })

  columns = List.filled_by(count, at => {
    var before = List.filled(height, u32(0)), after = List.filled(height, u32(0))
    for y in 0..height {
      edit tile_row = tile_rows[y / tile_size]
      strips = hashed([u32(rng.below(kinds)), u32(rng.below(kinds))])
      tile_row.hashes[before_at(at) + y % tile_size] = strips[0]
      tile_row.hashes[after_at(at) + y % tile_size] = strips[1]
      if tile_row.is_damaged(at) { (before[y], after[y]) = (strips[0], strips[1]) }
    }

    plain.Column { left: 0, right: 0, before, after, is_damaged: [] }
  })

  found = find_matches(tile_rows, Span { start: 0, end: count }, height)
  expect found.map(it => (Int(it.column), Int(it.top), Int(it.shift), Int(it.fixed)))
    == plain.find_matches(columns, height)
      .map(it => (Int(it.column), Int(it.top), Int(it.shift), Int(it.fixed)))
}
