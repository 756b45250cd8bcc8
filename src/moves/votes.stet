// Finds which ways the damage may have come from. Patches of the new frame are looked for in the
// old one, and each that's found is a vote for its shift.
//
// The old frame is read along one line in each row of tiles. So a *probe* of the new frame takes a
// tile's height of patches, one below another, and wherever they came from, one was on such a line.

import parallel
import ../boxing { can_be_boxed }
import ../damage { TileRow, max_tiles, tile_size }
import ../geometry { Extent, Frames, Layout, Rect, bounds, max_extent }
import ./keys { patch_height, patch_width, set_keys }

// The patch at (left, top) in the new frame was `across` and `down` from there in the old one.
pub data Vote { left: i32, top: i32, across: i32, down: i32, weight: u8 }
  where 0 <= left <= max_extent - patch_width, 0 <= top <= max_extent - patch_height

fn Vote.shift(self) -> (i32, i32) { (@across, @down) }

pub fn Vote.patch(self) -> Rect {
  (left, top) = (Int(@left), Int(@top))
  Rect { left, top, right: left + patch_width, bottom: top + patch_height }
}

// Whether the patch and its source are in the frame.
pub spec fn Vote.is_inside(self, layout: Layout) -> Bool {
  is_patch(@left, @top, layout) and is_patch(Int(@left) + @across, Int(@top) + @down, layout)
}

spec fn is_patch(left: Int, top: Int, layout: Layout) -> Bool {
  0 <= left <= layout.width - patch_width and 0 <= top <= layout.height - patch_height
}

// The top left corner of its first patch.
data Probe { left: Extent, top: Extent }

const probe_height = patch_height + tile_size

spec fn Probe.is_inside(self, layout: Layout) -> Bool {
  @left + patch_width <= layout.width and @top + probe_height <= layout.height
}

// With much damage, only some tiles are probed. A pane that's missed for that reason is a small
// part of the damage.
const max_probes = 512

// A 64th probe would double their `KeyTable`. Beside the threads' own 16 KB, that only fits in a
// quarter of a frame's memory from about 300 by 300 pixels, which is 88 tiles.
const max_probes_in_small_table = 63
const min_tiles_for_large_table = 88

// A frame has no more probes than tiles, so that they take a small share of its memory.
fn probe_limit(layout: Layout) -> Size {
  tile_count = layout.width * layout.height / (tile_size * tile_size)
  is_small = tile_count < min_tiles_for_large_table
  min(tile_count, if is_small { max_probes_in_small_table } else { max_probes })
}

// A pattern can match almost everywhere. To keep within a quarter of a frame's memory, there's at
// most one vote for so many of the frame's pixels, and one hit for so many of a line's.
const pixels_per_vote = 192
const pixels_per_hit = 4

// `boxes` are those of the damaged tiles. What went straight up or down gets no votes.
pub fn find_votes(frames: Frames, tile_rows: [TileRow], boxes: [Rect]) -> List<Vote> {
  proved require can_be_boxed(tile_rows)
  claim never panics
  claim every vote in result { vote.is_inside(frames.layout) }

  layout = frames.layout
  if layout.width < patch_width or layout.height < probe_height { return [] }

  probes = chosen_probes(boxes, layout)
  if probes.is_empty() { return [] }

  var keys = List.filled(probes.size * tile_size, u32(0))
  parallel.each_index(probes.size, at => probes[at].read(edit keys.chunk(at, tile_size), frames))
  table = KeyTable.new(keys)
  lines = parallel.filled_by(tile_rows.size, at => hits_in(frames, tile_rows[at], at, table))
  counts = kept_counts(lines, table, layout.width * layout.height / pixels_per_vote)

  var votes = List<Vote>()
  votes.reserve(table.vote_count(counts))
  for at, hits in lines {
    invariant every vote in votes { vote.is_inside(layout) }

    from_top = line_top(at, layout)
    for hit in hits {
      invariant every vote in votes { vote.is_inside(layout) }

      (key, count) = (Int(hit.key), counts[Int(hit.key)])
      probe = probes[key / tile_size]
      if count == 0 or hit.left == probe.left { continue }

      for row in key % tile_size..key % tile_size + table.run_from(key) {
        invariant every vote in votes { vote.is_inside(layout) }

        votes.push(Vote {
          left: i32(probe.left),
          top: i32(probe.top + row),
          across: i32(Int(hit.left) - probe.left),
          down: i32(from_top - probe.top - row),
          weight: u8(1 + 16 / count),  // A patch that occurs once says the most.
        })
      }
    }
  }

  votes
}

// If what's shown repeats itself, only about this many hits are kept for each probe.
const hits_per_probe = 16

// How many hits each key has, or 0 if they're left out, so that they give at most `max_votes`. If
// there are too many, each key gets the same share: one with twice the hits is half as likely to be
// kept.
fn kept_counts(lines: [List<Hit>], table: KeyTable, max_votes: Size) -> List<u16> {
  proved require table.keys.size <= max_keys,
    every hits in lines {
      every hit in hits { hit.key < table.keys.size }
    }

  claim never panics
  claim result.size == table.keys.size, table.vote_count(result) <= max_votes

  var counts = List.filled(table.keys.size, u16(0))
  for hits in lines {
    for hit in hits {
      edit count = counts[Int(hit.key)]
      count = count.saturating_add(1)  // A key with that many is left out.
    }
  }

  keys_hit = counts.count(count => count > 0)
  var room = counts.size / tile_size * hits_per_probe
  loop {
    invariant room >= 0, counts.size == table.keys.size
    decreases room

    for key, edit count in counts {
      invariant room > 0 or every done in 0..key { counts[done] == 0 }

      if count == u16.max_value() or scrambled(key, Int(count) * keys_hit) >= room { count = 0 }
    }

    if table.vote_count(counts) <= max_votes { return counts }
    room /= 2
  }
}

// Each box has two places for a probe, half a tile apart. This takes one from each of some equal
// runs of places, out of order, since the first probe with a key is the one that keeps it.
fn chosen_probes(boxes: [Rect], layout: Layout) -> List<Probe> {
  proved require patch_width <= layout.width, probe_height <= layout.height
  claim never panics
  claim result.size <= max_probes, every probe in result { probe.is_inside(layout) }

  run_count = probe_limit(layout)
  place_count = 2 * boxes.size
  var probes = List<Probe>()
  for turn in 0..run_count {
    run = turn * 829 % run_count  // It's a prime, so each run has one turn.
    (start, end) = (run * place_count / run_count, (run + 1) * place_count / run_count)
    if start == end { continue }

    place = start + scrambled(run, end - start)
    box = boxes[place / 2]
    middle = box.left + box.width() / 2 + place % 2 * tile_size / 2 - tile_size / 4
    probes.push(Probe {
      left: centered(middle, patch_width, layout.width),
      top: centered(box.top + box.height() / 2, probe_height, layout.height),
    })
  }

  probes
}

// Where something of this size starts, if it's as near to `middle` as it can be before `limit`.
fn centered(middle: Int, size: Extent, limit: Extent) -> Extent {
  require size <= limit, middle >= -tile_size
  claim result + size <= limit

  (middle - size / 2).clamp(0, limit - size)
}

// A number below `limit`, or else 0, that has no pattern to fall in step with what's shown.
fn scrambled(seed: Size, limit: Size) -> Size {
  claim result < max(limit, 1)

  if limit == 0 { 0 } else { Int((u64(seed) *% 0x9e37_79b9_7f4a_7c15) >> 32) % limit }
}

fn Probe.read(self, edit keys: [u32], frames: Frames) {
  proved require @is_inside(frames.layout), keys.size == tile_size
  claim never panics

  // Each row is in another page, where the processor wouldn't think to look ahead.
  layout = frames.layout
  for y in @top..@top + probe_height - 1 {
    start = y * layout.stride + layout.column(@left)
    for at in 0..layout.column(patch_width) + 63 by 64 { frames.after.prefetch(start + at) }
  }

  var blend = List<u8>()
  for row in 0..tile_size {
    set_keys(edit keys[row..row + 1], edit blend, frames.after, layout, @left, @top + row)
  }
}

const max_keys = max_probes * tile_size

// The probes' keys, and for each slot, where the first key that belongs in it is. The others are
// lost.
type KeyTable { keys: List<u32>, places: List<u16> }
  claim @places.size > 0, every place in @places { place < @keys.size }

fn KeyTable.new(take keys: List<u32>) -> KeyTable {
  proved require 0 < keys.size <= max_keys
  claim never panics
  claim result.keys == old keys

  var places = List.filled(2 << keys.size.bit_width(), u16(0))
  for at, key in reverse keys { places[Int(key) & (places.size - 1)] = u16(at) }
  KeyTable { keys, places }
}

// In large letters, a few patches below one another may have the same key. Returns how many do,
// from this one on in its probe.
fn KeyTable.run_from(self, first: Size) -> Size {
  require first < @keys.size
  claim first % tile_size + result <= tile_size

  run = @keys[first..].first_items(min(4, tile_size - first % tile_size))
  run.find_where(key => key != @keys[first]) else run.size
}

// How many votes there are, if each key has so many hits.
fn KeyTable.vote_count(self, counts: [u16]) -> Size {
  proved require counts.size == @keys.size, counts.size <= max_keys
  claim never panics
  claim result == 0 or any count in counts { count > 0 }

  var total = 0
  for key, count in counts {
    invariant 0 <= total <= key * (tile_size << 16)
    invariant total == 0 or any other in counts { other > 0 }

    if count > 0 { total += Int(count) * @run_from(key) }
  }

  total
}

// The patch at `left` on a line of the old frame has the probes' key with this number.
data Hit { left: i32, key: u16 }

fn line_top(at: Size, layout: Layout) -> Extent {
  centered(at * tile_size + tile_size / 2, patch_height, layout.height)
}

// Looks along the line of one row of tiles, from its first damaged tile to its last.
fn hits_in(frames: Frames, tile_row: TileRow, at: Size, table: KeyTable) -> List<Hit> {
  proved require patch_width <= frames.layout.width, patch_height <= frames.layout.height
  proved require at < max_tiles, tile_row.marks.size <= max_tiles
  claim never panics
  claim result.size <= frames.layout.width / pixels_per_hit
  claim every hit in result {
    0 <= hit.left <= frames.layout.width - patch_width and hit.key < table.keys.size
  }

  layout = frames.layout
  first = tile_row.marks.find_where(tile => tile.rows != 0) else return []
  last = tile_row.marks.find_last_where(tile => tile.rows != 0) else return []
  left = centered(first * tile_size, patch_width, layout.width)
  count = centered((last + 1) * tile_size, patch_width, layout.width) + 1 - left

  var keys = List.filled(count, u32(0)), blend = List<u8>(), hits = List<Hit>()
  set_keys(edit keys, edit blend, frames.before, layout, left, line_top(at, layout))

  slot_mask = table.places.size - 1
  var first_key = 0
  for x, key in keys {
    invariant first_key >= 0, every hit in hits { first_key <= hit.key }

    place = table.places[Int(key) & slot_mask]

    // A patch that's the same as its neighbor would match at any shift.
    if table.keys[Int(place)] != key or (x > 0 and keys[x - 1] == key) or place < first_key {
      continue
    }

    hits.push(Hit { left: i32(left + x), key: place })

    // The first probe with a key keeps it, so the commonest keys have the lowest numbers.
    while hits.size > layout.width / pixels_per_hit {
      invariant first_key >= 0, every hit in hits { first_key <= hit.key }
      decreases max(table.keys.size - first_key, 0)

      first_key = 2 * first_key + tile_size
      hits.retain(hit => hit.key >= first_key)
    }
  }

  hits
}

// What the votes for one shift add up to. `area` holds all of their patches, and `seed` is the vote
// that's nearest to the middle of them, since one near a pane's edge may be mostly outside it.
pub data Tally { weight: Int, area: Rect, seed: Vote }

// The `count` shifts that have the most weight. Ties go to the earliest.
pub fn leaders(votes: [Vote], count: Size) -> List<Tally> {
  claim never panics
  claim every tally in result { votes.has(tally.seed) }

  var weights = Map<(i32, i32), Int>()
  for at, vote in votes {
    invariant every _, weight in weights { 0 <= weight <= at * 255 }

    weights.get_or_insert(vote.shift(), 0) += vote.weight
  }

  var popular = List<((i32, i32), Int)>()
  for shift, weight in weights {
    if popular.size == count and popular.last() is some(last) and weight <= last.1 { continue }
    popular.insert(popular.count(other => other.1 >= weight), (shift, weight))
    popular.truncate(count)
  }

  popular.filter_map(
    ((shift, weight)) => tally_of(votes.filter(vote => vote.shift() == shift), weight)
  )
}

// The votes are in order from the top.
fn tally_of(votes: [Vote], weight: Int) -> Tally? {
  claim never panics
  claim if result is some(tally) { votes.has(tally.seed) }

  area = try bounds(votes.map(vote => vote.patch()))
  lefts = votes.map(vote => vote.left).sorted()
  (left, top) = (lefts[votes.size / 2], votes[votes.size / 2].top)
  seed = try votes.min_by(vote => (Int(vote.left) - left).abs() + (Int(vote.top) - top).abs())
  Tally { weight, area, seed }
}
