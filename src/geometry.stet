// Rectangles, and where a frame's pixels lie in its buffer.

// A position or a length: any C `int` that isn't negative.
pub type Extent = Int where 0 <= it <= 0x7fff_ffff

// The pixels from (left, top) up to, but not including, (right, bottom). It's never empty.
pub data Rect { left: Extent, top: Extent, right: Extent, bottom: Extent }
  where left < right, top < bottom

pub fn Rect.width(self) -> Extent { @right - @left }
pub fn Rect.height(self) -> Extent { @bottom - @top }

// The shape of a frame. Row y starts at byte y * stride, and whatever lies between one row's last
// pixel and the next row is padding. Pixels are only compared and copied, so any format will do.
pub data Layout { width: Extent, height: Extent, bytes_per_pixel: Extent, stride: Extent }

// The bytes in a row, without its padding.
pub fn Layout.row_size(self) -> Int { @width * @bytes_per_pixel }

pub fn Layout.is_valid(self) -> Bool { @bytes_per_pixel > 0 and @row_size() <= @stride }

// The last row needs no padding, so a frame can be a view of a larger picture.
pub fn Layout.fits_in(self, buffer_size: Size) -> Bool {
  @width == 0 or @height == 0 or (@height - 1) * @stride + @row_size() <= buffer_size
}

pub fn Layout.contains(self, area: Rect) -> Bool { area.right <= @width and area.bottom <= @height }
