// Picks the run of rows or columns that gains the most from a copy. Both searches use it.

import ./geometry { Span, max_extent }
import ./meaning { are_within }

// No sum of some of the gains is further than this from 0.
pub spec fn magnitude(gains: [Int]) -> Int { gains.sum(gain => gain.abs()) }

pub proof fn magnitude_is_bounded(gains: [Int], most: Int) {
  require are_within(gains, most)
  claim magnitude(gains) <= most * gains.size
}

// Returns the span with the largest total, without any ends that add nothing, and that total.
// Returns none if no gain is positive.
pub fn best_span(gains: [Int]) -> (Span, Int)? {
  proved require magnitude(gains) < 1 << 62, every at in max_extent..gains.size { gains[at] == 0 }
  claim never panics
  claim if result is some((span, _)) {
    span.end <= gains.size and gains[span.start] != 0 and gains[span.end - 1] != 0
  }

  // The loop only finds the end, which it can do without a branch that's hard to predict.
  var end = 0, best_total = 0, total = 0
  for at, gain in gains {
    invariant 0 <= best_total <= magnitude(gains[..at]), total <= best_total
    invariant 0 <= end <= at, end == 0 or gains[end - 1] != 0, (end == 0) == (best_total == 0)

    total = max(total, 0) + gain
    end = if total > best_total { at + 1 } else { end }
    best_total = max(best_total, total)
  }

  var missing = best_total
  for start in reverse 0..end {
    invariant missing != 0 or end == 0, (missing - best_total).abs() <= magnitude(gains[start..end])

    missing -= gains[start]
    if missing == 0 { return (Span { start, end }, best_total) }
  }

  none
}
