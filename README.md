# repaint

A library for a C program that draws its own window. Give it the previous frame and the current
one, and it returns a short list of copies and rectangles that turns one into the other. It compares
32 by 32 tiles, recognizes bands of rows that only scrolled, and merges the remaining changes by
weighing wasted pixels against the cost of another upload. If you ask, it also finds what moved
sideways, or keeps its uploads to whole blocks. A second call applies the list in place.

## Build it and try it

    stet release repaint.stet --lib c -o out
    cc -O2 -iquote out hosts/c/demo.c out/repaint_rt.c out/librepaint.a -pthread -o out/demo
    out/demo

The demo asks for moves. It ends with a document that scrolls under a caret, beside a sidebar:

    The document scrolls by 48 rows
      copy 650x522 at (150, 30) from row 78
      upload 2x64 at (400, 152)
      upload 650x48 at (150, 552)
    It scrolls right by 24 columns
      move 626x570 at (150, 30) from (174, 30)
      upload 24x570 at (776, 30)
      upload 26x16 at (376, 200)

## Call it

```c
#include "repaint.h"

// Brings `shown` up to date with `drawn`. Both have `height` rows of `width` 32-bit pixels.
bool present(uint8_t *shown, const uint8_t *drawn, int width, int height) {
  repaint_Layout layout = {.width = width, .height = height, .bytes_per_pixel = 4, .stride = width * 4};
  repaint_Costs costs = repaint_default_costs();
  size_t size = (size_t)layout.stride * height;
  repaint_Bytes before = {shown, size}, after = {drawn, size};

  repaint_StepListOrProblem plan = repaint_plan(before, after, &layout, &costs, 16);  // At most 16 steps.
  if (plan.kind != repaint_StepListOrProblem_ok) return false;

  // Pass plan.ok.data[0] to plan.ok.data[plan.ok.size - 1] to your platform here, in order.

  repaint_StepSlice steps = {plan.ok.data, plan.ok.size};
  repaint_NothingOrProblem applied = repaint_apply((repaint_MutableBytes){shown, size}, after, &layout, steps);
  repaint_drop_StepList(&plan.ok);
  return applied.kind == repaint_NothingOrProblem_ok;
}
```

- **Steps.** An `upload` is a rectangle to take from the new frame. A `scroll` is a copy within the
  old one: fill `to` from the rows that start at `from_top`. It may overlap itself, as `memmove`
  may. A `move` is a copy in any direction: fill `to` from the area whose top left corner is
  (`from_left`, `from_top`), as it was before that step. You only get one if you ask, as shown below.
  A rectangle's `right` and `bottom` lie just outside it.
- **Costs.** You set a price for each upload, each uploaded pixel, each scroll and each scrolled
  pixel, in any one unit. A move is priced as a scroll is. The defaults are a guess, so measure your
  platform's.
- **Capacity.** Allow at least two steps for each pane that may scroll, three for one that may pan
  diagonally, and a few more. 16 suits most windows. With too few, the list is still right, but may
  cost much more.
- **Frames.** Both have the same layout, in any pixel format with whole bytes. The stride is in
  bytes, and the padding after each row is never compared or written. After a resize, repaint everything.
- **Bottom-up bitmaps.** A negative stride is refused. So pass the lowest address, where the picture's
  bottom row starts, and the stride without its sign. The steps' rows then count up from the bottom,
  and `repaint_apply` takes them as they are. Counted from the top of the picture, a step covers the
  rows from `height - bottom` up to `height - top`, and the source of a scroll or a move starts at row
  `height - from_top - (bottom - top)`. Columns, and so a move's `from_left`, are as given.
- **Refusals.** No number in a layout or a step stops a call, whatever its value. A refused call
  changes nothing, and returns a `repaint_Problem` that names the first of these that applies:
  1. `bad_layout`: a width, height, pixel size or stride is negative or above `INT32_MAX`, a pixel
     has no bytes, a row is longer than the stride, or a block size isn't from 1 to `INT32_MAX`.
     That holds even if the frame is empty.
  2. `buffer_too_small`: a buffer ends before the frame's last pixel.
  3. `no_capacity`, in planning: the capacity is 0 and the frames differ. Or `step_outside_frame`,
     in applying: some step doesn't fit, so the whole list is refused.
- **Steps that fit.** A step fits if `0 <= left <= right <= width` and `0 <= top <= bottom <= height`.
  A scroll also needs `0 <= from_top <= height - (bottom - top)`, and a move needs that and
  `0 <= from_left <= width - (right - left)`. One that fits and has no pixels, as clipping may leave,
  does nothing. Planning never gives one.
- **What can stop a call.** Overlapping buffers in `repaint_apply`, a step of no known kind, and
  running out of memory abort the process. Buffers overlap if the old one shares any byte with
  another argument, so two views that lie side by side in one picture do. Make the call inside
  `repaint_TRY` to get a status instead, as shown under Memory.

The library keeps no state, so any thread may call it. `repaint_plan` shares a large frame among the
idle cores, on threads that end before it returns, and gives the same list on any number of them.
Call `repaint_limit_threads(1)` to keep it on your own thread, or `repaint_use_helpers` to keep the
threads between frames, until `repaint_end_helpers`. That saves about 0.1 ms a call. `repaint_apply`
always stays on your thread.

## Memory

While it looks for scrolls, `repaint_plan` needs about a tenth of one frame's memory, at 4 bytes a
pixel. That's 3.2 MB at 4K, and its threads' stacks take about 1.5 MB more. The search for moves starts
when that has been freed, so it seldom raises the peak. The bytes are about the same for smaller pixels,
so at 1 byte they're four times the share.

With or without moves, planning allocates at most a quarter of a frame's memory, whatever the frames
show, if they're at least 256 by 256 with pixels of 4 bytes. The most that's been seen is 23% at that
size, 18% at 640 by 480 and 15% at 1080p. A smaller frame can take more than its quarter, even without
moves: up to about 60 KB if both sides are under 256. A narrow one can too, such as 150 KB at 33 by 2000.

A call that runs out of memory inside `repaint_TRY(NULL, ...)` returns a status, but **leaks what it had
allocated.** Give it a heap, and all of that is freed:

```c
repaint_Heap heap = {.limit = size / 4};  // A limit of 0 means none.
repaint_StepListOrProblem plan;
repaint_TryStatus status = repaint_TRY(&heap, plan = repaint_plan_with_moves(before, after, &layout, &costs, 16));
if (status == repaint_RETURNED && plan.kind == repaint_StepListOrProblem_ok) {
  // Use plan.ok here.
}
repaint_free_heap(&heap);  // This frees the list too, so don't drop that.
```

A heap's limit also counts what the heap itself keeps for each thread. Under about 400 by 300, that
now and then takes it over the quarter, so allow more there, or call `repaint_limit_threads(1)`.

## What thin lines cost

The changes within one 32 by 32 tile are uploaded together, with whatever lies between them.

- **Lines that cross** may have each upright one sent as wide as its tiles. Given a step of
  capacity for each line, a grid costs at most 1.5 times that. Against the lines' own thin uploads,
  eight each way across a 1080p frame cost 4 times as much, at the default prices.
- **Two lines in one row of tiles** are sent with all of the rows between them, which can be 32 rows in
  place of 2. Across a 1080p frame, that costs up to 5.4 times their own uploads.

## Ask for moves

Call `repaint_plan_with_moves` in place of `repaint_plan`, in any frame where your platform can copy
sideways. It has the same arguments, refusals and use of threads.

```c
repaint_StepListOrProblem plan = repaint_plan_with_moves(before, after, &layout, &costs, 16);
if (plan.kind != repaint_StepListOrProblem_ok) return false;

for (size_t i = 0; i < plan.ok.size; i++) {
  repaint_Step step = plan.ok.data[i];
  switch (step.kind) {
    case repaint_Step_scroll: scroll_area(step.scroll.to, step.scroll.from_top); break;
    case repaint_Step_move: move_area(step.move.to, step.move.from_left, step.move.from_top); break;
    case repaint_Step_upload: upload_area(step.upload); break;
  }
}
```

The list has a move only if that makes it cheaper, and otherwise it's the one that `repaint_plan`
gives. Its scrolls and moves come first, in any mix, and have to be carried out in order. A copy
that's straight up or down is always a scroll. Code that doesn't ask needs no change, but has to be
compiled again with this header, since a `repaint_Step` is now larger.

It's meant to find a pane or a dialog of at least 256 by 256 pixels, with text, numbers or a
photograph, when at least half of that stays in view. It looks for patches of 64 by 50 pixels that
moved unchanged, and grows those that agree into a pane. So it may miss, or copy only in part:

- A smaller area. It never finds one that keeps less than a patch in view, or any in a window
  that's under 64 pixels wide or 82 high.
- A pattern that only repeats itself, or a grid that's mostly empty, where the lines fit as well at
  other shifts. So may a pane whose only detail is within about 32 pixels of its edges.
- What moves under a popup or a video, and a dialog that's dragged over a pane as that scrolls.
- An area that's less than a few percent of all that changed in the frame.
- Contents that were drawn differently after they moved, as by a fraction of a pixel or a zoom.

A shift straight up or down gets the list that `repaint_plan` gives, even if you ask for moves. That
can cost more than 1.5 times the list that you'd write yourself. A grid in a dialog that was dragged
straight up, over another grid, has cost 1.8 times.

## Give a block size

If your platform takes pixels only in square blocks, call `repaint_plan_in_blocks`. It has the
arguments of `repaint_plan`, and then the side of a block in pixels and whether you want moves.

```c
// At most 16 steps, in blocks of 16 by 16, with no moves.
repaint_StepListOrProblem plan = repaint_plan_in_blocks(before, after, &layout, &costs, 16, 16, false);
if (plan.kind != repaint_StepListOrProblem_ok) return false;
```

If the pixel at (100, 50) changed, that gives one upload of (96, 48, 112, 64). Apply the list as you
would any other.

- **Sizes.** Any from 1 to `INT32_MAX` will do, and any other is refused with `bad_layout`. With 1 you
  get the list of `repaint_plan`, or of `repaint_plan_with_moves`.
- **Uploads.** Each side is a multiple of the block size, counted from the frame's first pixel in
  memory. In a bottom-up bitmap, that's from the picture's bottom row.
- **The frame's edge.** No step leaves the frame. So if its width or height isn't a multiple of the
  block size, an upload that reaches the last blocks stops at the edge: at 1080 rows, the last blocks
  of 16 have only 8. If your encoder can't pad those, pad the frames to a multiple, such as 1088 rows.
- **Copies.** Scrolls and moves still start and end anywhere, and go any distance.
- **Prices.** An upload is priced at its size in the list, and merges and copies are chosen by that.
  So a pane that fills just one block is uploaded, and not scrolled. Uploads can still overlap, as
  where two long ones cross, and a block that's in both is then paid for twice.

## Known limits

A list is always right, but it needn't be the cheapest. These misses are accepted. Each cost is
compared with the list that you'd write yourself, knowing what you drew.

- A pane under 63 pixels wide may be uploaded, and not scrolled. Two scrolled panes cost over 1.5
  times in rare cases, where one is up to about 130 pixels wide.
- With less than about two steps of capacity for each pane, scrolls can crowd out the uploads. Two
  panes may get a full repaint at a capacity of 3, and one more step can make a list a little dearer.
- A popup over a scrolling pane needs spare capacity. It can cost 4.3 times at a capacity of 4, and
  is seldom over 1.5 at 8 or more. If a popup or a video covers half of the pane, the pane may be
  copied only in part, at up to twice the cost.
- A pane that only repeats itself, such as stripes, may be missed if the same pattern is above it.
  Panes of flat color that scroll side by side may be taken for one. Either can cost about 6 times.
- A nearly empty area that moves along with a busy one may be copied with it, or neither may be.
- A list occasionally has a step that could be left out.
- With moves, a large striped grid may take 3.6 times as long to plan as its vertical scroll does.

## Speed

hosts/c/timing/desktop_session.c plans and applies 1,200 successive frames of a desktop window, half at each size.
That takes 3.8 s on four cores of a busy, shared Xeon server, 3.9 s without AVX-512, and 8.1 s on one
core. These are its mean times on four cores, where `memcmp` of two equal 4K frames takes 6 ms. Most of
the time goes on waiting for memory, so it can be nearly twice as fast when the server is quiet.

| What happened | Plan, 1920x1080 | Apply | Plan, 3840x2160 | Apply |
|-|-:|-:|-:|-:|
| Nothing | 0.3 ms | 0 | 1.6 ms | 0 |
| A caret, typing or the status line | 0.4 ms | 0 | 1.8 ms | 0 |
| One pane scrolled | 1.2 ms | 0.6 ms | 4.8 ms | 2.8 ms |
| Two panes scrolled | 1.5 ms | 0.9 ms | 6.2 ms | 3.9 ms |
| A pane jumped to another page | 1.4 ms | 0.8 ms | 4.8 ms | 3.7 ms |
| A video played | 0.6 ms | 0.3 ms | 2.2 ms | 1.4 ms |

hosts/c/timing/editor_frames.c times single frames, and says what each list costs. Scrolling one of two documents
at 4K costs 5% of a full repaint. Its slowest case, with the rows shuffled, takes about 6 ms to plan.

With moves asked for, the same load takes about a fifth longer. These are its mean times from one
session, both ways. Applying a move takes as long as applying a scroll of the same size.

| What happened | Plan, 1920x1080 | With moves | Plan, 3840x2160 | With moves |
|-|-:|-:|-:|-:|
| Nothing | 0.3 ms | 0.3 ms | 1.3 ms | 1.3 ms |
| A caret, typing or the status line | 0.4 ms | 0.4 ms | 1.5 ms | 1.5 ms |
| One pane scrolled | 1.1 ms | 1.7 ms | 4.2 ms | 5.1 ms |
| A pane moved sideways | 0.8 ms | 2.3 ms | 3.2 ms | 6.4 ms |
| A dialog was dragged | 0.6 ms | 1.4 ms | 2.6 ms | 3.8 ms |
| A pane jumped to another page | 1.2 ms | 2.2 ms | 4.3 ms | 5.6 ms |
| A video played | 0.5 ms | 1.5 ms | 2.0 ms | 3.4 ms |

hosts/c/timing/moved_pane.c times single frames of a 3300 by 2000 pane at 4K. Without moves, its vertical scroll
takes about 2.5 ms to plan. With them, a pan or a jump takes 2.3 to 4.3 ms for text or a photograph,
and a diagonal pan costs 10.5% of a full repaint in place of 80%. The slowest is a striped grid of
numbers, at 5.1 ms sideways, 8.4 ms diagonally and 7.7 ms for a jump. About 6 ms of those last two go
on the list without moves, which has to be made first, since the stripes look like scrolls.

With blocks of 16 or 160, the desktop load takes as long as it does without, to within a tenth.
Blocks of 160 or more have added up to two fifths to the planning of one kind of frame, since more
copies are tried. `desktop_session 600 moves 16` times it.

The tables were measured before the planner looked for still parts between panes. Side by side with that
version, a scroll now takes about a tenth to a fifth longer to plan, or up to a third at 4K in blocks.

## What's proved

These rules hold for every frame, price, capacity and block size, with or without moves, and for any
64-bit numbers in a layout or a step. They're proved of the code that C calls. The claims are in
repaint.stet and proved.stet, and src/meaning.stet defines their terms.

- Applying the planned list leaves the new frame's pixels in the old buffer, byte for byte, even
  when a copy overlaps itself. Padding and any bytes after the frame are left alone.
- The list is never longer than the capacity, and never costs more than one upload of the whole
  frame. Each of its steps has at least one pixel, and lies inside the frame.
- The list is empty exactly when the two frames' pixels are identical.
- Scrolls and moves come before the uploads. Together they number at most 16, and take at most half
  of the capacity, rounded up.
- You never get a move unless you ask for moves. If you ask, you get either a strictly cheaper list
  that has one, or exactly the list that you'd get without asking, at the same block size.
- A planned move never goes straight up or down.
- Each side of an upload is a multiple of the block size, or else is the frame's right or bottom
  edge. So in a frame that's a whole number of blocks, all four are multiples.
- A block size of 1 gives the same list as none.
- Applying a move fills its rectangle with what its source held before, however the two overlap, and
  changes no other byte.
- Planning is refused exactly for a bad layout or block size, a short buffer, or a capacity of 0 when
  the frames differ. So a capacity of 1 is always enough.
- Applying any list carries out its steps in order, and an empty one does nothing. It's refused
  exactly for a bad layout, a short buffer or a step that doesn't fit, and then changes nothing.
- A refusal's `repaint_Problem` names the first of those reasons that applies.
- The calls always end and never panic. Applying allocates no memory.

The proofs have these limits.

- They leave out the calls under "What can stop a call". They assume that you pass true buffer
  sizes, and don't draw into a frame during a call.
- They assume enough memory and stack. Leave `repaint_stet_stack` bytes of stack, about 90 KB, since
  a thread with too little crashes.
- They're about the Stet source. They trust the compiler, and that threads and vector instructions
  give the same answers as plain loops would.
- They don't say that a list is any cheaper than a full repaint, how long a call takes, or how much
  memory planning needs.

## What's only tested

- That the list is a good one: that scrolls are found and fitted to their panes, that rectangles are
  tight, and that merges pay. It's a search, and needn't find the cheapest list. A planner that
  answered every change with a full repaint would meet all of the claims.
  tests/thrift.tests compares its cost with the list that the application would write itself: at most
  1.5 times that for one scrolled pane. "Known limits" has the cases where it does worse.
- That two scrolled panes of text or noise cost at most 1.5 times too, whatever stays still between
  them. hosts/c/costs/two_scrolled_panes.c draws panes from 63 pixels a side, side by side or one above the other, and the
  mean is 0.9. By hand, none of 4,000 scenes was over at 1080p. At 640 by 480, 10 of 40,000 were, at up
  to 1.64 times, or 1.86 where steps were free. Each had a pane of at most 130 pixels wide.
- That a grid's lines cost what's said above. By hand, none of 10,000 in hosts/c/costs/grid_lines.c was over.
- That moves are found. A planner that never gave one would meet all of the claims too.
  hosts/c/costs/pans_and_drags.c pans and drags text, numbers and photographs, some with a caret, a scroll bar or a
  second pane, and requires at most 1.5 times the cost of the application's own list. The mean is
  just under 1. slow/moves.sh runs 7,550 such scenes, up to 4K. Of 32,000 in a run by hand, one was
  over, at 1.79: a grid that's mostly empty. hosts/c/costs/two_moved_panes.c requires the same of two panes of text
  that move sideways, and none of 12,000 was over.
- That lists in blocks are good ones, and that each of their copies pays, which the planner only
  estimates. pans_and_drags.c requires the same 1.5 times in blocks of 10, 16 and 64, against the application's
  list with its uploads widened. hosts/c/costs/uploads_in_blocks.c requires it in blocks of 2 to 160, against the list
  without blocks once that's widened. By hand, 1 scene of 24,000 was over, at 1.51: two small panes
  weren't moved where an upload cost ten times the default. In earlier runs by hand, 2 pans of 3,200
  cost 1.7 times in blocks of 160: mostly empty grids, whose moves aren't found. And on the desktop load
  in blocks of 16, about 1 copy in 20 didn't pay, and the worst made its list 7% dearer.
- That the frame's edge cuts an upload short only if something changed beyond the last whole block.
- That planning takes at most a quarter of a frame's memory. hosts/c/tests/memory.c counts it on patterns,
  shuffled rows and other frames that fill the planner's lists, on one thread and on eight. It also
  checks that a call with a heap leaks nothing. Times are only measured.
- That `repaint_plan` gives exactly the lists of its plain version, which is in tests/plain, and so
  does `repaint_plan_in_blocks` without moves. The search for moves has none.
- The built library as C calls it, on random windows from four threads and on frames up to 8K.
- That the built library refuses bad numbers as the source does, outside `repaint_TRY`, in a million
  drawn calls. test/hosts.sh also checks that the header puts no range on any argument.
- That the lists are the same with a limit of 1 to 4 threads, with no limit, and with up to 7
  helpers, which several callers may share. The same test counts threads: a limit of 1 starts none,
  only helpers outlast a call, and applying starts none.
- That a build without AVX-512 passes test/hosts.sh too, with the same lists. The other build
  only runs its AVX-512 code if the testing machine has it. Neither tests the machine code for ARM,
  or for an x86 processor without AVX2, unless it's run on one.

## What's checked at run time

`repaint_apply` checks for overlapping buffers and for a step of no known kind as it begins. Nothing
checks that C passes true buffer sizes, or that it doesn't draw into a frame during a call.
