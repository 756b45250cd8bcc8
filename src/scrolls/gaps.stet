// Cuts a band apart where it has taken in two panes, and whatever lies between or beside them.

import ../costs { Costs }
import ../damage { TileRow, tile_size }
import ./bands { Band, can_score, grown_band }
import ./outcomes { Outcomes, are_level, are_upright }
import ./strips { Strips, thinned_strips }

// A band, its gain, and the strips that it may grow over.
data Piece { band: Band, gain: Int, limits: Strips }

spec fn Piece.is_within(self, widest: Band) -> Bool {
  widest.strips().contains(@limits)
    and @limits.contains(@band.strips())
    and @band.shift == widest.shift
}

// Returns the parts of a band that are worth a scroll each, grown again within `widest`, in the
// order to try them. It's only cut while there are fewer than `room` of them.
pub fn panes_of(
  band: Band,
  gain: Int,
  widest: Band,
  tile_rows: [TileRow],
  costs: Costs,
  room: Int,
) -> List<Band> {
  proved require can_score(widest, tile_rows), widest.has_part(band)
  claim never panics
  claim result.size <= max(room, 1), every pane in result { widest.has_part(pane) }

  var pieces: List<Piece> = [Piece { band, gain, limits: widest.strips() }], done = 0
  while done < pieces.size < room {
    invariant pieces.size <= max(room, 1), every piece in pieces { piece.is_within(widest) }

    // Ragged text has many cuts that would save a little more than their step, and it needs none.
    piece = pieces[done]
    least = copy_cost(piece.band.strips().count(), costs) / 8 + costs.per_scroll

    // Copying blank space is cheap, so half of the room is kept for cuts that save uploads.
    prices = if pieces.size < room / 2 { costs } else { Costs { ..costs, per_scrolled_pixel: 0 } }
    if parted(piece, tile_rows, prices, least) is some((first, second)) {
      pieces[done] = first
      pieces.push(second)
    } else {
      done += 1
    }
  }

  // Going down lets each scroll be placed where it spoils no other. But a lone column goes last,
  // since its neighbor may take it in when that's fitted.
  pieces.sort_by(piece => (piece.band.columns.size() == 1, piece.band.rows.start))
  pieces.map(piece => piece.band)
}

fn copy_cost(strip_count: Int, costs: Costs) -> i128 {
  i128(strip_count) * tile_size * costs.per_scrolled_pixel
}

// Cuts a piece in two, if that should save more than `least`.
fn parted(piece: Piece, tile_rows: [TileRow], costs: Costs, least: i128) -> (Piece, Piece)? {
  spec widest = piece.band.onto(piece.limits)
  proved require can_score(widest, tile_rows), piece.is_within(widest)
  claim never panics
  claim if result is some((first, second)) { first.is_within(widest) and second.is_within(widest) }

  cut = try best_cut(Outcomes(piece.band, tile_rows), costs)
  if cut.saving <= least / 2 { return none }

  // A pane may reach further than the band did, which had to suit its neighbor too.
  (first_limits, second_limits) = cut.halves(piece.limits)
  first = try regrown(piece.band.onto(cut.first), first_limits, tile_rows)
  second = try regrown(piece.band.onto(cut.second), second_limits, tile_rows)
  gained = (i128(first.gain) + second.gain - piece.gain) * tile_size * costs.per_uploaded_pixel
  if cut.saving + gained > least { (first, second) } else { none }
}

fn regrown(band: Band, limits: Strips, tile_rows: [TileRow]) -> Piece? {
  proved require can_score(band.onto(limits), tile_rows), limits.contains(band.strips())
  claim never panics
  claim if result is some(piece) { piece.is_within(band.onto(limits)) }

  (grown, gain) = try grown_band(tile_rows, band.onto(limits), band.columns)
  Piece { band: grown, gain, limits }
}

// Two parts of a band, which hold what it puts right. The first is left of the second, or above it.
data Cut { first: Strips, second: Strips, saving: i128 }

spec fn Cut.is_within(self, area: Strips) -> Bool {
  (@first.columns.end <= @second.columns.start or @first.rows.end <= @second.rows.start)
    and area.contains(@first)
    and area.contains(@second)
    and @saving < 1 << 126
}

// Divides an area that holds both parts, midway between them.
fn Cut.halves(self, area: Strips) -> (Strips, Strips) {
  proved require @is_within(area)
  claim never panics
  claim area.contains(result.0), area.contains(result.1)
  claim result.0.contains(@first), result.1.contains(@second)

  if @first.columns.end <= @second.columns.start {
    (left, right) = area.columns.split((@first.columns.end + @second.columns.start) / 2)
    (Strips { ..area, columns: left }, Strips { ..area, columns: right })
  } else {
    (upper, lower) = area.rows.split((@first.rows.end + @second.rows.start) / 2)
    (Strips { ..area, rows: upper }, Strips { ..area, rows: lower })
  }
}

// What a band leaves wrong is estimated by about this many uploads at most.
const max_uploads = 16

fn best_cut(outcomes: Outcomes, costs: Costs) -> Cut? {
  claim never panics
  claim if result is some(cut) { cut.is_within(outcomes.band.strips()) }

  affordable_strips = costs.affordable_waste() / tile_size
  uploads = thinned_strips(outcomes.wrong_boxes(), affordable_strips, max_uploads)
  upright = cut_between(outcomes.fixed_columns(), uploads, costs)
  level = cut_between(outcomes.fixed_rows(), uploads, costs)
  if (level?.saving else 0) > (upright?.saving else 0) { level } else { upright }
}

// The best place to cut between some lines, which are in order, if any saves something.
fn cut_between(lines: [Strips], uploads: [Strips], costs: Costs) -> Cut? {
  proved require are_upright(lines) or are_level(lines)
  claim never panics
  claim every outer: Strips {
    if result is some(cut) and outer.contains_all(lines) { cut.is_within(outer) }
  }

  // Each of these is the box around the lines from there on.
  var rests = copy lines
  for at in reverse 1..rests.size {
    invariant every n, rest in rests {
      rest.columns.start == lines[n].columns.start or not are_upright(lines)
    }

    invariant every n, rest in rests {
      rest.rows.start == lines[n].rows.start or not are_level(lines)
    }

    invariant every outer: Strips {
      if outer.contains_all(lines) { outer.contains_all(rests) }
    }

    rests[at - 1] = rests[at - 1].joined(rests[at])
  }

  whole = try rests.first()
  var first = lines[0], best: Cut? = none
  for at in 1..lines.size {
    invariant first.columns.end == lines[at - 1].columns.end or not are_upright(lines)
    invariant first.rows.end == lines[at - 1].rows.end or not are_level(lines)
    invariant every outer: Strips {
      if outer.contains_all(lines) {
        outer.contains(first) and if best is some(cut) { cut.is_within(outer) }
      }
    }

    saving = saving_of(whole, first, rests[at], uploads, costs)
    if saving > (best?.saving else 0) { best = Cut { first, second: rests[at], saving } }
    first = first.joined(lines[at])
  }

  best
}

// What's saved by scrolling just two parts of an area. The rest is neither copied nor spoiled.
fn saving_of(
  whole: Strips,
  first: Strips,
  second: Strips,
  uploads: [Strips],
  costs: Costs,
) -> i128 {
  claim never panics
  claim result < 1 << 126

  left_out = whole.count() - first.count() - second.count()
  if left_out <= 0 { return 0 }

  var strips: i128 = 0, steps = 0
  for at, area in uploads {
    invariant 0 <= strips <= left_out, 0 <= steps <= at

    // Uploads may overlap, but no more can be spared than is left out.
    spared = area.overlap(whole) - area.overlap(first) - area.overlap(second)
    if spared > 0 {
      (strips, steps) = (min(strips + spared, left_out), steps + 1)
    }
  }

  copy_cost(left_out, costs)
    + strips * tile_size * costs.per_uploaded_pixel
    + i128(steps) * costs.per_upload
}
