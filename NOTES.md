# Notes

## Rules that must always hold
1. After I apply the list, my old buffer shows the new frame byte for byte. A scroll or a move gives
   the right pixels however it overlaps itself, and changes nothing outside its rectangle.
2. The list is never longer than the capacity that I gave, and a capacity of 1 is always enough.
3. The list never costs more than a full repaint.
4. Identical frames give an empty list.
5. Every step of a planned list has at least one pixel and lies inside the window, and nothing is
   written outside the window's pixels.
6. A layout, a buffer or a list that doesn't fit the window is refused, whatever numbers it has, and
   my buffer is left as it was.
7. I never get a move unless I asked for moves, and asking never makes the list dearer.
8. With a block size, my uploads are made of whole blocks, counted from the frame's first pixel in
   memory. Only the frame's own right or bottom edge may cut a block short. A block size of 1 gives
   the same list as none.
9. Two panes of text or noise that scroll cost at most 1.5 times my own list at a capacity of 16,
   whatever stays still between them. The exceptions are among the known limits in README.md.
10. Planning with moves takes at most a quarter of a frame's memory, whatever the frames show, if
    they're at least 256 by 256 with pixels of 4 bytes.

## Other rules
- A frame with no width or no height gives an empty list, and needs no buffer.
- A list uses scrolls only if that makes it cheaper than the one found with uploads alone.
- A scroll is noticed only if at least 4 rows moved together, across the full width of some tile.
- One pane may be copied in several parts, if that leaves out enough that's blank or stays still.
- If two bands trade places, only one is copied, since it overwrites the other.
- No move is looked for if the list without moves writes fewer than 4,096 pixels.
