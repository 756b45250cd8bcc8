import ./damage { Marks }
import ./signatures { blank_hashes }

fn matches_of(before: [u32], after: [u32]) -> List<Match> {
  var hashes = blank_hashes(1)
  hashes[before_at(0)..][..before.size].copy_from(hashed(before))
  hashes[after_at(0)..][..after.size].copy_from(hashed(after))
  tile_row = TileRow { marks: [Marks { rows: 1, columns: 1 }], hashes }
  find_matches([tile_row], Span { start: 0, end: 1 }, before.size)
}

fn hashed(strips: [u32]) -> List<u32> { strips.map(strip => strip *% 0x9e37_79b9) }

test "a run that moved is found, up or down" {
  expect matches_of([1, 2, 3, 4, 5, 6, 7], [3, 4, 5, 6, 7, 8, 9])
    == [Match { column: 0, top: 0, shift: 2, fixed: 5 }]
  expect matches_of([1, 2, 3, 4, 5, 6, 7], [9, 1, 2, 3, 4, 5, 6])
    == [Match { column: 0, top: 1, shift: -1, fixed: 6 }]
}

test "a run goes on through rows that didn't change, but doesn't count them" {
  expect matches_of([1, 2, 0, 0, 0, 3, 4], [2, 0, 0, 0, 3, 4, 5])
    == [Match { column: 0, top: 0, shift: 1, fixed: 4 }]
}

test "short runs, flat areas and short columns give no match" {
  expect matches_of([1, 2, 3, 4, 5, 6], [4, 5, 6, 7, 8, 9]) == []
  expect matches_of([1, 1, 1, 1, 2, 2, 2, 2], [2, 2, 2, 2, 1, 1, 1, 1]) == []
  expect matches_of([1, 2], [2, 1]) == []
}
