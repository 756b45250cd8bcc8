// Rectangles, and where a frame's pixels lie in its buffer.

import ./meaning { lie_within, stay_whole }
import ./raw

pub const max_extent = 0x7fff_ffff

// A position or a length: any C `int` that isn't negative.
pub type Extent = Int where 0 <= it <= max_extent

// Some rows or columns, from `start` up to but not including `end`.
pub data Span { start: Extent, end: Extent } where start < end

pub fn Span.size(self) -> Extent { @end - @start }

pub fn Span.moved(self, distance: Int) -> Span {
  Span { start: @start + distance, end: @end + distance }
}

pub fn Span.contains(self, other: Span) -> Bool { @start <= other.start and other.end <= @end }

// How many rows or columns are in both.
pub fn Span.overlap(self, other: Span) -> Extent {
  max(min(@end, other.end) - max(@start, other.start), 0)
}

// The smallest span that holds both.
pub fn Span.joined(self, other: Span) -> Span {
  Span { start: min(@start, other.start), end: max(@end, other.end) }
}

// What there is of it before `at`, and from there on.
pub fn Span.split(self, at: Extent) -> (Span, Span) {
  (Span { ..self, end: at }, Span { ..self, start: at })
}

// How many parts a job is cut into for several cores, where their results have to be joined.
pub const part_count = 8

// Cuts the span into equal parts, of at least `min_size`. The last may be shorter.
pub fn Span.parts(self, min_size: Extent = 1) -> List<Span> {
  claim never panics
  claim result.size <= part_count
  claim every part in result {
    @contains(part) and part.size() <= max(@size().ceil_div(part_count), min_size)
  }

  part_size = max(@size().ceil_div(part_count), min_size)
  List.filled_by(@size().ceil_div(part_size), at => {
    start = @start + at * part_size
    Span { start, end: min(start + part_size, @end) }
  })
}

// The pixels from (left, top) up to, but not including, (right, bottom). It's never empty.
pub data Rect { left: Extent, top: Extent, right: Extent, bottom: Extent }
  where left < right, top < bottom

// Whether the rectangle would fit the largest frame.
pub fn is_in_range(area: raw.Rect) -> Bool {
  0 <= area.left <= area.right <= max_extent and 0 <= area.top <= area.bottom <= max_extent
}

// Returns the same rectangle, or none if it's empty.
pub fn Rect.from_raw(area: raw.Rect) -> Rect? {
  require is_in_range(area)

  if area.left == area.right or area.top == area.bottom { return none }
  Rect { left: area.left, top: area.top, right: area.right, bottom: area.bottom }
}

pub fn Rect.to_raw(self) -> raw.Rect {
  raw.Rect { left: @left, top: @top, right: @right, bottom: @bottom }
}

pub fn Rect.width(self) -> Extent { @right - @left }
pub fn Rect.height(self) -> Extent { @bottom - @top }
pub fn Rect.pixel_count(self) -> Int { @width() * @height() }

pub fn Rect.has(self, x: Int, y: Int) -> Bool { @left <= x < @right and @top <= y < @bottom }

pub fn Rect.contains(self, other: Rect) -> Bool {
  @left <= other.left and @top <= other.top and other.right <= @right and other.bottom <= @bottom
}

// How many pixels are in both.
pub fn Rect.overlap(self, other: Rect) -> Int {
  claim 0 <= result < 1 << 62

  width = min(@right, other.right) - max(@left, other.left)
  height = min(@bottom, other.bottom) - max(@top, other.top)
  if width > 0 and height > 0 { width * height } else { 0 }
}

// The part that's in both, if there is one.
pub fn Rect.clipped(self, other: Rect) -> Rect? {
  (left, top) = (max(@left, other.left), max(@top, other.top))
  (right, bottom) = (min(@right, other.right), min(@bottom, other.bottom))
  if left < right and top < bottom { Rect { left, top, right, bottom } } else { none }
}

// What there is of it above, below, left of and right of another. Those share their corners.
pub fn Rect.sides_beyond(self, other: Rect) -> List<Rect> {
  claim result.size <= 4, lie_within(result, self)

  var sides = List<Rect>()
  if @top < other.top { sides.push(Rect { ..self, bottom: min(@bottom, other.top) }) }
  if other.bottom < @bottom { sides.push(Rect { ..self, top: max(@top, other.bottom) }) }
  if @left < other.left { sides.push(Rect { ..self, right: min(@right, other.left) }) }
  if other.right < @right { sides.push(Rect { ..self, left: max(@left, other.right) }) }
  sides
}

// The total of its overlaps with each of the others.
pub fn Rect.total_overlap(self, others: [Rect]) -> i128 {
  claim 0 <= result <= others.size << 62

  var total: i128 = 0
  for other in others { total += @overlap(other) }
  total
}

// The smallest rectangle that holds both.
pub fn Rect.joined(self, other: Rect) -> Rect {
  Rect {
    left: min(@left, other.left),
    top: min(@top, other.top),
    right: max(@right, other.right),
    bottom: max(@bottom, other.bottom),
  }
}

// The smallest rectangle that holds them all.
pub fn bounds(areas: [Rect]) -> Rect? {
  claim (result is none) == areas.is_empty()
  claim if result is some(box) { lie_within(areas, box) }
  claim every outer: Rect {
    if result is some(box) and lie_within(areas, outer) { outer.contains(box) }
  }

  claim if result is some(box) { stay_whole([box], areas) }

  var all = try areas.first()
  for area in areas { all = all.joined(area) }
  all
}

// A caller's layout, once each of its numbers is known to be an Extent.
pub type Layout = raw.Layout
  where 0 <= it.width <= max_extent,
    0 <= it.height <= max_extent,
    0 <= it.bytes_per_pixel <= max_extent,
    0 <= it.stride <= max_extent

// The bytes in a row, without its padding.
pub fn Layout.row_size(self) -> Int { @width * @bytes_per_pixel }

// Where pixel x starts in a row, in bytes.
pub fn Layout.column(self, x: Extent) -> Int { x * @bytes_per_pixel }

pub fn Layout.is_valid(self) -> Bool { @bytes_per_pixel > 0 and @row_size() <= @stride }

// The last row needs no padding, so a frame can be a view of a larger picture.
pub fn Layout.fits_in(self, buffer_size: Size) -> Bool {
  @width == 0 or @height == 0 or (@height - 1) * @stride + @row_size() <= buffer_size
}

pub fn Layout.contains(self, area: Rect) -> Bool { area.right <= @width and area.bottom <= @height }

// The two frames that are being compared.
pub data Frames { before: [u8], after: [u8], layout: Layout }
  where layout.is_valid(), layout.fits_in(before.size), layout.fits_in(after.size)

// The bytes of the pixels from `left` up to `right`, in row y of a frame.
pub inline fn Layout.pixels(self, frame: [u8], left: Extent, right: Extent, y: Extent) -> [u8] {
  frame[y * @stride + left * @bytes_per_pixel..y * @stride + right * @bytes_per_pixel]
}
