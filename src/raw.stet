// The types that C passes and gets back. Their numbers may have any 64-bit value. Give none of them
// a range, since a value outside it would abort the caller's process before a call could refuse it.

// The shape of a frame. Row y starts at byte y * stride, and whatever lies between one row's last
// pixel and the next row is padding. Pixels are only compared and copied, so any format will do.
// It's refused unless each number is from 0 to INT32_MAX.
pub data Layout { width: Int, height: Int, bytes_per_pixel: Int, stride: Int }
