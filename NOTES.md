# Notes

## Open questions
- Is a rare miss of rule 12 acceptable for narrow panes? Scrolls are found by whole tiles, and a pane of
  up to about 130 pixels wide has few of its own. About 1 drawn pair in 4,000 at 640 by 480 still costs
  over 1.5 times, as README.md says. `gaps 640 480 11778 11778` shows one. Only panes under 63 pixels
  wide are an accepted limit so far.

## Rules that must always hold
1. After I apply the list, my old buffer shows the new frame byte for byte, even if a scroll
   or a move overlaps itself.
2. The list is never longer than the capacity that I gave, and a capacity of 1 is always enough.
3. The list never costs more than a full repaint.
4. Identical frames give an empty list.
5. No step reaches outside the window, and nothing is written outside its pixels.
6. A layout, a buffer or a list that doesn't fit the window is refused, whatever numbers it has, and
   my buffer is left as it was.
7. Every step of a planned list has at least one pixel, and lies inside the window.
8. I never get a move unless I asked for moves, and asking never makes the list dearer.
9. A move gives the right pixels however it overlaps itself, and changes nothing outside its
   rectangle.
10. With a block size, my uploads are made of whole blocks, counted from the frame's first pixel in
    memory. Only the frame's own right or bottom edge may cut a block short.
11. With a block size of 1, or none, I get the same list. It needn't match an earlier version's.
12. Two panes of text or noise that scroll cost at most 1.5 times my own list at a capacity of 16,
    whatever stays still between them.
13. Planning with moves takes at most a quarter of a frame's memory, whatever the frames show, if
    they're at least 256 by 256 with pixels of 4 bytes.

## Other rules
- The padding after each row is never compared or written.
- A capacity of 0 is refused when the frames differ.
- The caller gives the prices: one for each step and one for each pixel, for uploads and for copies.
- Applying stays on the caller's thread.
- Sideways scrolling is uploaded like any other change, unless I ask for moves.
- A move is priced as a scroll is. A planned copy that's straight up or down is always a scroll.
- A list has a move only if that makes it strictly cheaper. Otherwise it's exactly the list that I'd
  get without asking, at the same block size.
- A block size is from 1 to 2147483647. Any other is refused as a bad layout, even if the frames are
  identical or empty.
- An upload is priced at the size that the list gives it, in whole blocks, and that price decides
  whether a merge, a scroll or a move pays. Scrolls and moves needn't keep to the blocks. What
  one saves is estimated, so a list may keep one that costs a little more than that.
- A list has its scrolls and moves first, in any mix, and its uploads last. Uploads may overlap each
  other.
- The changes within one 32 by 32 tile are uploaded together, with whatever lies between them.
- One pane may be copied in several parts, if that leaves out enough that's blank or stays still.
- A list has at most 16 scrolls and moves together, and they take at most half of the capacity,
  rounded up.
- A list uses scrolls only if that makes it cheaper than the one found with uploads alone.
- A scroll is noticed only if at least 4 rows moved together, across the full width of some tile. So
  a pane that's narrower than 63 pixels may be uploaded instead.
- If two bands trade places, only one is copied, since it overwrites the other.
- A frame with no width or no height gives an empty list, and needs no buffer.
- No move is looked for if the list without moves writes fewer than 4,096 pixels.
- To keep rule 13, the move of a pattern that repeats itself may be missed.
- With moves, a large striped grid may take 3.6 times as long to plan as its vertical scroll does.
- A list needn't be the cheapest. These dear cases are accepted as known limits.
  - With less than about two steps of capacity for each scrolled pane, scrolls can crowd out the
    uploads. Two panes may then get a full repaint at a capacity of 3, where 56% would do, and one more
    step of capacity can make a list a little dearer.
  - A pane that only repeats itself, such as stripes with no text, may be missed if the same pattern
    is above it. Panes of flat color that scroll side by side may be taken for one. Either can cost up to
    about 6 times the obvious list.
  - A pane that scrolls under a video or a popup that covers half of it may be copied only in part, at
    up to twice the cost of copying it all.
  - A nearly empty area that moves along with a busy one may be copied with it, or neither may be.
  - A list occasionally has a step that could be left out.
  - A pane that's under 63 pixels wide may be uploaded, and not scrolled.
- It's a known limit too that applying aborts for two views that lie side by side in one picture.
