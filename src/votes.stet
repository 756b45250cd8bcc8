// Finds which ways the damage may have come from. Patches of the new frame are looked for in the
// old one, and each that's found is a vote for its shift.
//
// The old frame is read along one line in each row of tiles. So a *probe* of the new frame takes a
// tile's height of patches, one below another, and wherever they came from, one was on such a line.

import parallel
import ./damage { TileRow, max_tiles, tile_size }
import ./geometry { Extent, Frames, Layout, Rect, bounds }
import ./keys { patch_height, patch_width, set_keys }

// The patch at (left, top) in the new frame was `across` and `down` from there in the old one.
pub data Vote { left: i32, top: i32, across: i32, down: i32, weight: u8 }

fn Vote.shift(self) -> (i32, i32) { (@across, @down) }

pub fn Vote.patch(self) -> Rect {
  (left, top) = (Int(@left), Int(@top))
  Rect { left, top, right: left + patch_width, bottom: top + patch_height }
}

// Whether the patch and its source are in the frame, and not straight above each other.
pub spec fn is_sideways(vote: Vote, layout: Layout) -> Bool {
  vote.across != 0
    and is_patch(vote.left, vote.top, layout)
    and is_patch(Int(vote.left) + vote.across, Int(vote.top) + vote.down, layout)
}

spec fn is_patch(left: Int, top: Int, layout: Layout) -> Bool {
  0 <= left <= layout.width - patch_width and 0 <= top <= layout.height - patch_height
}

// With much damage, only some tiles are probed. A pane that's missed for that reason is
// a small part of the damage.
const max_probes = 512

// If what's shown repeats itself, only about this many votes are kept for each probe.
const votes_per_probe = 16

const max_run = 4

// `boxes` are those of the damaged tiles.
pub fn find_votes(frames: Frames, tile_rows: [TileRow], boxes: [Rect]) -> List<Vote> {
  claim never panics
  claim every vote in result { is_sideways(vote, frames.layout) }

  layout = frames.layout
  if layout.width < patch_width or layout.height < patch_height + tile_size { return [] }

  probes = chosen_probes(boxes, layout)
  if probes.is_empty() { return [] }

  table = KeyTable.new(parallel.map(probes, probe => probe.keys(frames)).flatten())
  lines = parallel.filled_by(tile_rows.size, at => hits_in(frames, tile_rows[at], at, table))

  var counts = List.filled(table.keys.size, u16(0))
  for hits in lines {
    for hit in hits {
      counts[Int(hit.key)] = counts[Int(hit.key)].saturating_add(1)
    }
  }

  // If there are too many hits, each key gets the same share of the votes: one with twice the hits
  // is half as likely to be kept.
  keys_hit = counts.count(count => count > 0)
  for key, edit count in counts {
    if scrambled(key, Int(count) * keys_hit) >= probes.size * votes_per_probe { count = 0 }
  }

  var votes = List<Vote>()
  for at, hits in lines {
    for hit in hits {
      count = counts[Int(hit.key)]
      probe = probes[Int(hit.key) / tile_size]
      if count == 0 or hit.left == probe.left { continue }

      // In large letters, the next few patches down may have the same key.
      first = Int(hit.key)
      for key in first..min(first + max_run, (first + 1).round_up(tile_size)) {
        if table.keys[key] != table.keys[first] { break }

        top = probe.top + key % tile_size
        votes.push(Vote {
          left: i32(probe.left),
          top: i32(top),
          across: i32(Int(hit.left) - probe.left),
          down: i32(line_top(at, layout) - top),
          weight: u8(1 + 16 / count),  // A patch that occurs once says the most.
        })
      }
    }
  }

  votes
}

// The top left corner of its first patch.
data Probe { left: Extent, top: Extent }

// Each box has two places for a probe, half a tile apart. This takes one from each of `max_probes`
// equal runs of places, out of order, since the first probe with a key is the one that keeps it.
fn chosen_probes(boxes: [Rect], layout: Layout) -> List<Probe> {
  place_count = 2 * boxes.size
  var probes = List<Probe>()
  for turn in 0..max_probes {
    run = turn * 317 % max_probes
    (start, end) = (run * place_count / max_probes, (run + 1) * place_count / max_probes)
    if start == end { continue }

    place = start + scrambled(run, end - start)
    box = boxes[place / 2]
    middle = box.left + box.width() / 2 + place % 2 * tile_size / 2 - tile_size / 4
    probes.push(Probe {
      left: centered(middle, patch_width, layout.width),
      top: centered(box.top + box.height() / 2, patch_height + tile_size, layout.height),
    })
  }

  probes
}

// Where something of this size starts, if it's as near to `middle` as it can be before `limit`.
fn centered(middle: Int, size: Extent, limit: Extent) -> Extent {
  require size <= limit, middle >= -tile_size

  (middle - size / 2).clamp(0, limit - size)
}

// A number below `limit`, or else 0, that has no pattern to fall in step with what's shown.
fn scrambled(seed: Size, limit: Size) -> Size {
  if limit == 0 { 0 } else { Int((u64(seed) *% 0x9e37_79b9_7f4a_7c15) >> 32) % limit }
}

fn Probe.keys(self, frames: Frames) -> List<u32> {
  // Each row is in another page, where the processor wouldn't think to look ahead.
  layout = frames.layout
  for y in @top..@top + tile_size + patch_height - 1 {
    start = y * layout.stride + layout.column(@left)
    for at in 0..layout.column(patch_width) + 63 by 64 { frames.after.prefetch(start + at) }
  }

  var keys = List.filled(tile_size, u32(0)), blend = List<u8>()
  for row in 0..tile_size {
    set_keys(edit keys[row..row + 1], edit blend, frames.after, layout, @left, @top + row)
  }

  keys
}

// The probes' keys, and for each slot, where the first key that belongs in it is. The others are
// lost.
type KeyTable { keys: List<u32>, places: List<u16> }

fn KeyTable.new(take keys: List<u32>) -> KeyTable {
  var places = List.filled(4 << (keys.size - 1).bit_width(), u16(0))
  for at, key in reverse keys { places[Int(key) & (places.size - 1)] = u16(at) }
  KeyTable { keys, places }
}

// The patch at `left` on a line of the old frame has the probes' key with this number.
data Hit { left: i32, key: u16 }

fn line_top(at: Size, layout: Layout) -> Extent {
  centered(at * tile_size + tile_size / 2, patch_height, layout.height)
}

// Looks along the line of one row of tiles, from its first damaged tile to its last.
fn hits_in(frames: Frames, tile_row: TileRow, at: Size, table: KeyTable) -> List<Hit> {
  layout = frames.layout
  first = tile_row.marks.find_where(tile => tile.rows != 0) else return []
  last = tile_row.marks.find_last_where(tile => tile.rows != 0) else return []
  left = centered(first * tile_size, patch_width, layout.width)
  count = centered((last + 1) * tile_size, patch_width, layout.width) + 1 - left

  var keys = List.filled(count, u32(0)), blend = List<u8>(), hits = List<Hit>()
  set_keys(edit keys, edit blend, frames.before, layout, left, line_top(at, layout))

  slot_mask = table.places.size - 1
  for x, key in keys {
    place = table.places[Int(key) & slot_mask]

    // A patch that's the same as its neighbor would match at any shift.
    if table.keys[Int(place)] == key and (x == 0 or keys[x - 1] != key) {
      hits.push(Hit { left: i32(left + x), key: place })
    }
  }

  hits
}

// What the votes for one shift add up to. `area` holds all of their patches, and `seed` is the vote
// that's nearest to the middle of them, since one near a pane's edge may be mostly outside it.
pub data Tally { weight: Int, area: Rect, seed: Vote }

// The `count` shifts that have the most weight. Ties go to the earliest.
pub fn leaders(votes: [Vote], count: Size) -> List<Tally> {
  claim never panics
  claim every tally in result { votes.has(tally.seed) }

  var weights = Map<(i32, i32), Int>()
  for vote in votes { weights.get_or_insert(vote.shift(), 0) += vote.weight }

  var popular = List<((i32, i32), Int)>()
  for shift, weight in weights {
    if popular.size == count and popular.last() is some(last) and weight <= last.1 { continue }
    popular.insert(popular.count(other => other.1 >= weight), (shift, weight))
    popular.truncate(count)
  }

  popular.filter_map(
    ((shift, weight)) => tally_of(votes.filter(vote => vote.shift() == shift), weight)
  )
}

// The votes are in order from the top.
fn tally_of(votes: [Vote], weight: Int) -> Tally? {
  area = try bounds(votes.map(vote => vote.patch()))
  lefts = votes.map(vote => vote.left).sorted()
  (left, top) = (lefts[votes.size / 2], votes[votes.size / 2].top)
  seed = try votes.min_by(vote => (Int(vote.left) - left).abs() + (Int(vote.top) - top).abs())
  Tally { weight, area, seed }
}
