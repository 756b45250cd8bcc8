# Notes

## Open questions
- **Does "byte for byte" include the padding after each row?** We assume not. Padding isn't part of
  the picture, so it's never compared and never written.
- **What should happen when the frames differ and the capacity is 0?** No list can then be both
  right and short enough, so the call fails.
- **What does a step cost?** SPEC.md gives no prices, and they differ by platform. So the caller
  passes them: one for each step and one for each pixel, for uploads and for copies.
- **Should sideways scrolling be recognized?** SPEC.md speaks of "bands of rows", so we assume not.
  It's uploaded like any other change.
- **May `repaint_apply` start threads?** We assume not, since it promises not to allocate. It's now
  about two fifths of the time for a desktop's frames, and is limited by one core's speed at copying.

## Rules that must always hold
1. After I apply the list, my old buffer shows the new frame byte for byte, even if a scroll
   overlaps itself.
2. The list is never longer than the capacity that I gave, and a capacity of 1 is always enough.
3. The list never costs more than a full repaint.
4. Identical frames give an empty list.
5. No step reaches outside the window, and nothing is written outside its pixels.
6. A list or a buffer that doesn't fit the window is refused, and my buffer is left as it was.

## Other rules
- A list has its scrolls first and its uploads last. Uploads may overlap each other.
- A list has at most 16 scrolls, and they take at most half of the capacity, rounded up.
- A list uses scrolls only if that makes it cheaper than the one found with uploads alone.
- A scroll is noticed only if at least 4 rows moved together, across the full width of some tile. So
  a pane that's narrower than 63 pixels may be uploaded instead.
- If two bands trade places, only one is copied, since it overwrites the other.
- A frame with no width or no height gives an empty list, and needs no buffer.
