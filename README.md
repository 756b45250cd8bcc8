# repaint

This is a library for a C program that draws its own window, on a platform where uploading every
pixel is slow. You give it the previous frame and the current one, and it plans a short list of copies
and uploads that turns one into the other. It finds what only scrolled, and covers the remaining
changes with a few rectangles. A second call applies the list to your old frame, in place.

## An example

This program scrolls a document under a title bar. Save it as example.c in this folder.

```c
#include <stdio.h>
#include <string.h>
#include "repaint.h"

enum { WIDTH = 800, HEIGHT = 600, TITLE = 30, CAPACITY = 16 };
static uint32_t shown[HEIGHT][WIDTH], drawn[HEIGHT][WIDTH];

static void draw(uint32_t frame[HEIGHT][WIDTH], uint32_t scrolled) {
  for (uint32_t y = 0; y < HEIGHT; y++) {
    uint32_t row = y < TITLE ? y : y + scrolled;
    for (uint32_t x = 0; x < WIDTH; x++) frame[y][x] = (x + 1) * (row + 1);
  }
}

int main(void) {
  draw(shown, 0);
  draw(drawn, 48);

  repaint_Layout layout = {.width = WIDTH, .height = HEIGHT, .bytes_per_pixel = 4, .stride = WIDTH * 4};
  repaint_Costs costs = repaint_default_costs();
  repaint_Bytes before = {(uint8_t *)shown, sizeof shown}, after = {(uint8_t *)drawn, sizeof drawn};
  repaint_StepListOrProblem plan = repaint_plan(before, after, &layout, &costs, CAPACITY);
  if (plan.kind != repaint_StepListOrProblem_ok) return 1;

  // A real program would pass each step to its platform here, in order.
  for (size_t i = 0; i < plan.ok.size; i++) {
    repaint_Step step = plan.ok.data[i];
    bool is_scroll = step.kind == repaint_Step_scroll;
    repaint_Rect to = is_scroll ? step.scroll.to : step.upload;
    printf("Fill (%d, %d, %d, %d)", (int)to.left, (int)to.top, (int)to.right, (int)to.bottom);
    if (is_scroll) printf(" by scrolling from row %d.\n", (int)step.scroll.from_top);
    else printf(" by uploading.\n");
  }

  repaint_MutableBytes buffer = {(uint8_t *)shown, sizeof shown};
  repaint_StepSlice steps = {plan.ok.data, plan.ok.size};
  repaint_NothingOrProblem applied = repaint_apply(buffer, after, &layout, steps);
  repaint_drop_StepList(&plan.ok);
  if (applied.kind != repaint_NothingOrProblem_ok) return 1;

  puts(memcmp(shown, drawn, sizeof shown) == 0 ? "The frames now match." : "The frames differ.");
}
```

Build the library, and then compile and run the program.

```sh
stet release repaint.stet --lib c -o out
cc -O2 -iquote out example.c out/repaint_rt.c out/librepaint.a -pthread -o out/example
out/example
```

The program prints this.

```text
Fill (0, 30, 800, 552) by scrolling from row 78.
Fill (0, 552, 800, 600) by uploading.
The frames now match.
```

hosts/c/demo.c goes through several frames, with a caret and a sideways move.

## Planning and applying

**Frames.** Both frames have the same layout, in any pixel format with whole bytes, so repaint
everything after a resize. The stride is in bytes, and a row's padding is never compared or written.

**Steps.** An `upload` takes a rectangle from the new frame. A `scroll` copies within the old one: it
fills `to` from the rows that start at `from_top`. A `move` fills `to` from the area whose top left
corner is (`from_left`, `from_top`). Either copy may overlap itself, as `memmove` may, and uploads
may overlap each other. A rectangle's `right` and `bottom` lie just outside it.

**Prices.** You set a price for each upload, uploaded pixel, scroll and scrolled pixel, in any one
unit. A move is priced as a scroll is. The defaults are a guess, so measure your platform's.

**Capacity.** This is the most steps that a list may have, and 16 suits most windows. Allow two for
each pane that may scroll, three for one that may pan diagonally, and a few more.

**Moves.** If your platform can copy sideways, call `repaint_plan_with_moves`, which has the same
arguments as `repaint_plan`. Otherwise, whatever moves sideways is uploaded. It's meant to find a pane
or a dialog of at least 256 by 256 pixels, when at least half of that stays in view.

**Blocks.** If your platform takes pixels only in square blocks, call `repaint_plan_in_blocks`. Its
two further arguments are the side of a block in pixels, and whether you want moves. Each upload is
then made of whole blocks, counted from the frame's first pixel in memory, and is priced at that size.
Copies still start and end anywhere. The frame's right and bottom edges cut the last blocks short, so
if your encoder can't take those, pad the frames to a multiple of the block size.

**Bottom-up bitmaps.** Pass the lowest address, and the stride without its sign. The steps' rows then
count up from the bottom, and `repaint_apply` takes them as they are. Counted from the top of the
picture, a step covers the rows from `height - bottom` up to `height - top`, and a copy's source starts
at row `height - from_top - (bottom - top)`.

## Refusals

A refused call changes nothing. Its result's `failed` field names the first of these that applies.

1. `bad_layout` means that a number in the layout is negative or above `INT32_MAX`, a pixel has no
   bytes, a row is longer than the stride, or a block size isn't from 1 to `INT32_MAX`. That holds
   even if the frames are empty or identical.
2. `buffer_too_small` means that a buffer ends before the frame's last pixel.
3. `no_capacity` means that the frames differ, and the capacity is 0.
4. `step_outside_frame` means that a step to apply has its edges out of order, or reads or writes
   outside the frame. A step that's inside and has no pixels is accepted, and does nothing.

Three things abort the process instead: running out of memory, applying a step of no known kind, and
applying to a buffer that shares any byte with another argument. Two views that lie side by side in
one picture count as sharing. To get a status and not an abort, make the call inside `repaint_TRY`.

## Memory and threads

Planning usually needs about a tenth of one frame's memory. It needs at most a quarter, if the frames
are at least 256 by 256 with pixels of 4 bytes. Smaller pixels need about as many bytes. A smaller or
narrower frame can take more than its quarter, such as 150 KB at 33 by 2000. The calling thread also
needs `repaint_stet_stack` bytes of stack, which is about 90 KB.

A call that runs out of memory inside `repaint_TRY(NULL, ...)` leaks what it had allocated. If you
give it a heap, all of that is freed.

    repaint_Heap heap = {.limit = sizeof shown / 4};  // A limit of 0 means none.
    repaint_StepListOrProblem plan;
    repaint_TryStatus status = repaint_TRY(&heap, plan = repaint_plan(before, after, &layout, &costs, 16));
    if (status == repaint_RETURNED && plan.kind == repaint_StepListOrProblem_ok) {
      // Use plan.ok here.
    }
    repaint_free_heap(&heap);  // This frees the list too, so don't drop that.

A heap's limit also counts what it keeps for each thread. So in frames under about 400 by 300, allow
more than the quarter, or plan on one thread.

The library keeps no state, so any thread may call it. Planning shares a large frame among the idle
cores, on threads that end before it returns. Call `repaint_limit_threads(1)` to keep it on your own
thread, or `repaint_use_helpers` to keep the threads between frames, until `repaint_end_helpers`.
Applying always stays on your thread.

## Known limits

A list is always right, but it needn't be the cheapest. These misses are accepted. Each cost is
compared with the list that you'd write yourself, knowing what you drew.

- The changes within one 32 by 32 tile are uploaded together, with whatever lies between them. So thin
  lines that cross can cost 4 times as much, and two lines in one row of tiles 5.4 times.
- A pane under 63 pixels wide may be uploaded, and not scrolled. Two scrolled panes cost over 1.5
  times in rare cases, where one is up to about 130 pixels wide.
- With less than about two steps of capacity for each pane, scrolls can crowd out the uploads. Two
  panes may get a full repaint at a capacity of 3, and one more step can make a list a little dearer.
- A popup over a scrolling pane needs spare capacity. It can cost 4.3 times at a capacity of 4, and
  is seldom over 1.5 at 8 or more. If a popup or a video covers half of the pane, the pane may be
  copied only in part, at up to twice the cost.
- A pane that only repeats itself, such as stripes, may be missed if the same pattern is above it.
  Panes of flat color that scroll side by side may be taken for one. Either can cost about 6 times.
- A grid that's dragged straight up or down over another can cost 1.8 times, even with moves.
- A move may be missed if its area is small, mostly empty, a repeating pattern, under a popup or a
  video, over a pane that scrolls, or only a few percent of all that changed. It isn't found if the
  contents were drawn differently afterward, as by a zoom.
- A nearly empty area that moves along with a busy one may be copied with it, or neither may be.
- A list occasionally has a step that could be left out, or a copy that costs a little more than it
  saves, especially in blocks.
- With moves, a large striped grid may take 3.6 times as long to plan as its vertical scroll does.

## Speed

These are mean times in milliseconds, from hosts/c/timing/desktop_session.c. Each is the middle one of
three runs on four cores of a shared AMD EPYC server, where runs differed by up to a half.

| What happened | Plan, 1080p | With moves | Apply | Plan, 4K | With moves | Apply |
|-|-:|-:|-:|-:|-:|-:|
| Nothing | 0.8 | 0.7 | 0.0 | 2.3 | 2.4 | 0.0 |
| A caret, typing or the status line | 0.9 | 0.8 | 0.0 | 2.2 | 2.8 | 0.0 |
| One pane scrolled | 2.1 | 2.5 | 0.6 | 5.9 | 8.1 | 2.5 |
| Two panes scrolled | 2.5 | 3.2 | 0.9 | 7.6 | 10.7 | 3.5 |
| A pane jumped to another page | 2.0 | 2.7 | 0.6 | 5.2 | 7.6 | 2.5 |
| A pane moved sideways | 1.3 | 2.9 | 0.5 | 3.6 | 8.6 | 2.0 |
| A dialog was dragged | 1.5 | 1.9 | 0.1 | 3.5 | 5.9 | 0.4 |
| A video played | 1.0 | 1.9 | 0.2 | 2.3 | 5.5 | 1.0 |

## What's proved

These rules are proved for every frame, price, capacity and block size, with or without moves, and for
any 64-bit numbers in a layout or a step. The claims are in repaint.stet and proved.stet, and
src/meaning.stet defines their terms.

- Applying the planned list leaves the new frame's pixels in the old buffer, byte for byte. Padding
  and any bytes after the frame are left alone.
- The list is never longer than the capacity, and never costs more than one upload of the whole
  frame. Each of its steps has at least one pixel, and lies inside the frame.
- The list is empty exactly when the two frames' pixels are identical.
- Scrolls and moves come before the uploads. Together they number at most 16, and take at most half
  of the capacity, rounded up. A planned move never goes straight up or down.
- You never get a move unless you ask for moves. If you ask, you get either a strictly cheaper list
  that has one, or exactly the list that you'd get without asking.
- Each side of an upload is a multiple of the block size, or else is the frame's right or bottom
  edge. A block size of 1 gives the same list as none.
- Applying any list carries out its steps in order. A copy fills its rectangle with what its source
  held before, however the two overlap, and changes no other byte.
- A call is refused exactly for the reasons under "Refusals", and names the first that applies. So a
  capacity of 1 is always enough.
- The calls always end and never panic, apart from the three aborts above. Applying allocates no memory.

The proofs assume that there's enough memory and stack, that you pass true buffer sizes, and that you
don't draw into a frame during a call. They're about the Stet source, so they trust the compiler, and
that threads and vector instructions give the same answers as plain loops would.

## What's only tested

- No proof says that a list is any cheaper than a full repaint. Tests draw thousands of scrolls, pans
  and drags, with and without blocks, and require at most 1.5 times the cost of the application's own
  list. They require the same of grid lines, with each upright one counted as wide as its tiles.
- The frame's edge cuts an upload short only if something changed beyond the last whole block.
- Planning keeps within a quarter of a frame's memory, and a call with a heap leaks nothing.
- Without moves, the lists are exactly those of the plain planner in tests/plain.
- The built library keeps the rules and gives the refusals when C calls it, from several threads at
  once. It starts threads only as described above.
- The lists are the same on any number of threads, and with or without AVX-512. Only the machine code
  that the testing machine can run is tested.

To run the proofs and tests, use `stet prove --thorough` and then `stet test --thorough --scripts`.
AGENTS.md has a map of the code.
