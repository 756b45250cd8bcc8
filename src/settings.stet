// What the caller asks of a list, and how its capacity is shared between copies and uploads.

import ./costs { Costs }
import ./geometry { Extent, max_extent }

// The side of a block, in pixels. Blocks are counted from the frame's first pixel.
pub type BlockSize = Int where 1 <= it <= max_extent

// The most steps that a list may have. With no more than this, their costs can't overflow.
pub type Capacity = Int where 1 <= it <= max_extent

pub data Settings { costs: Costs, block_size: BlockSize, capacity: Capacity }

// A block size of 1 means none, so the work that's only done for blocks is left out.
pub fn Settings.has_blocks(self) -> Bool { @block_size > 1 }

// The most copies in any list, and the most rounds in a search for them. That bounds the time spent
// on a frame that was shuffled.
pub const max_copies = 16

// A copy usually brings something new into view, so copies get only half of the capacity. That's
// rounded up, since a copy may share its upload with another, or need none.
pub fn Settings.copy_limit(self) -> Extent { min(@capacity.ceil_div(2), max_copies) }

// How many scrolls a list may be brought to by cutting one into several. A cut isn't needed to copy
// a pane, so this is rounded down, and each scroll still has room for an upload of its own.
pub fn Settings.cut_limit(self) -> Extent { min(@capacity / 2, max_copies) }

// The uploads get whatever the copies leave.
pub fn Settings.upload_limit(self, copy_count: Size) -> Extent {
  proved require copy_count <= @capacity

  @capacity - copy_count
}
