// Shares two jobs between cores, if the frame is large enough.

import parallel
import ./geometry { Layout }

// In a smaller frame, two jobs at once could take over a quarter of its memory.
const min_pixel_count = 512 * 512

pub inline fn both<A: Owned, B: Owned>(
  layout: Layout,
  f: pure fn() -> A,
  g: pure fn() -> B,
) -> (A, B) {
  if layout.width * layout.height < min_pixel_count { return (f(), g()) }
  parallel.both_complete(() => f(), () => g())
}
