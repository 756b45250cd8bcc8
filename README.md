# repaint

A library for a C program that draws its own window. Give it the previous frame and the current
one, and it returns a short list of copies and rectangles that turns one into the other. It compares
32 by 32 tiles, recognizes bands of rows that only scrolled, and merges the remaining changes by
weighing wasted pixels against the cost of another upload. A second call applies the list in place.

## Build it and try it

    stet release repaint.stet --lib c -o out
    cc -O2 -iquote out hosts/c/demo.c out/repaint_rt.c out/librepaint.a -pthread -o out/demo
    out/demo

The demo ends with a document that scrolls under a caret, beside a sidebar:

    The document scrolls by 48 rows
      copy 650x522 at (150, 30) from row 78
      upload 2x64 at (400, 152)
      upload 650x48 at (150, 552)

## Call it

```c
#include "repaint.h"

// Brings `shown` up to date with `drawn`. Both have `height` rows of `width` 32-bit pixels.
bool present(uint8_t *shown, const uint8_t *drawn, int width, int height) {
  repaint_Layout layout = {.width = width, .height = height, .bytes_per_pixel = 4, .stride = width * 4};
  repaint_Costs costs = repaint_default_costs();
  size_t size = (size_t)layout.stride * height;
  repaint_Bytes before = {shown, size}, after = {drawn, size};

  repaint_StepListOrProblem plan = repaint_plan(before, after, &layout, &costs, 16);  // At most 16 steps.
  if (plan.kind != repaint_StepListOrProblem_ok) return false;

  // Pass plan.ok.data[0] to plan.ok.data[plan.ok.size - 1] to your platform here, in order.

  repaint_StepSlice steps = {plan.ok.data, plan.ok.size};
  repaint_NothingOrProblem applied = repaint_apply((repaint_MutableBytes){shown, size}, after, &layout, steps);
  repaint_drop_StepList(&plan.ok);
  return applied.kind == repaint_NothingOrProblem_ok;
}
```

- **Steps.** An `upload` is a rectangle to take from the new frame. A `scroll` is a copy within the
  old one: fill `to` from the rows that start at `from_top`. It may overlap itself, as `memmove`
  may. A rectangle's `right` and `bottom` lie just outside it.
- **Costs.** You set a price for each upload, each uploaded pixel, each scroll and each scrolled
  pixel, in any one unit. The defaults are a guess, so measure your platform's.
- **Capacity.** Allow at least two steps for each pane that may scroll, and a few more. 16 suits
  most windows. With too few, the list is still right, but may cost much more.
- **Frames.** Both have the same layout, in any pixel format with whole bytes. The stride is in
  bytes. After a resize, repaint everything.
- **Bottom-up bitmaps.** A negative stride is refused. So pass the lowest address, where the picture's
  bottom row starts, and the stride without its sign. The steps' rows then count up from the bottom,
  and `repaint_apply` takes them as they are. Counted from the top of the picture, a step covers the
  rows from `height - bottom` up to `height - top`, and a scroll's source starts at row
  `height - from_top - (bottom - top)`.
- **Refusals.** No number in a layout or a step stops a call, whatever its value. A refused call
  changes nothing, and returns a `repaint_Problem` that names the first of these that applies:
  1. `bad_layout`: a width, height, pixel size or stride is negative or above `INT32_MAX`, a pixel
     has no bytes, or a row is longer than the stride. That holds even if the frame is empty.
  2. `buffer_too_small`: a buffer ends before the frame's last pixel.
  3. `no_capacity`, in planning: the capacity is 0 and the frames differ. Or `step_outside_frame`,
     in applying: some step doesn't fit, so the whole list is refused.
- **Steps that fit.** A step fits if `0 <= left <= right <= width` and `0 <= top <= bottom <= height`.
  A scroll also needs `0 <= from_top <= height - (bottom - top)`. One that fits and has no pixels, as
  clipping may leave, does nothing. Planning never gives one.
- **What can stop a call.** Overlapping buffers in `repaint_apply`, a step of no known kind, and
  running out of memory abort the process. Buffers overlap if the old one shares any byte with
  another argument, so two views that lie side by side in one picture do. Make the call inside
  `repaint_TRY` to get a status instead.

The library keeps no state, so any thread may call it. `repaint_plan` shares a large frame among the
idle cores, on threads that end before it returns, and gives the same list on any number of them.
Call `repaint_limit_threads(1)` to keep it on your own thread, or `repaint_use_helpers` to keep the
threads between frames, until `repaint_end_helpers`. That saves about 0.1 ms a call. `repaint_apply`
always stays on your thread.

While it looks for scrolls, `repaint_plan` needs about a twelfth of one frame's memory, at 4 bytes a
pixel. That's 2.8 MB at 4K, and its threads take about 1.5 MB more. It can reach an eighth if the rows
are shuffled, and a larger share in a small or narrow frame, where each row takes up to about 50 bytes.

## Speed

hosts/c/load.c plans and applies 1,200 successive frames of a desktop window, half at each size.
That takes 3.8 s on four cores of a busy, shared Xeon server, 3.9 s without AVX-512, and 8.1 s on one
core. These are its mean times on four cores, where `memcmp` of two equal 4K frames takes 6 ms. Most of
the time goes on waiting for memory, so it can be nearly twice as fast when the server is quiet.

| What happened | Plan, 1920x1080 | Apply | Plan, 3840x2160 | Apply |
|-|-:|-:|-:|-:|
| Nothing | 0.3 ms | 0 | 1.6 ms | 0 |
| A caret, typing or the status line | 0.4 ms | 0 | 1.8 ms | 0 |
| One pane scrolled | 1.2 ms | 0.6 ms | 4.8 ms | 2.8 ms |
| Two panes scrolled | 1.5 ms | 0.9 ms | 6.2 ms | 3.9 ms |
| A pane jumped to another page | 1.4 ms | 0.8 ms | 4.8 ms | 3.7 ms |
| A video played | 0.6 ms | 0.3 ms | 2.2 ms | 1.4 ms |

hosts/c/bench.c times single frames, and says what each list costs. Scrolling one of two documents
at 4K costs 5% of a full repaint. Its slowest case, with the rows shuffled, takes about 6 ms to plan.

## What's proved

For all frames, prices and capacities, and any 64-bit numbers in a layout or a step, of the tuned
code that C calls. That leaves out only the calls under "What can stop a call". The claims are in
repaint.stet and proved.stet, and src/meaning.stet defines their terms.

- Applying the planned list leaves the new frame's pixels in the old buffer, byte for byte, even
  when a scroll overlaps itself. Padding and any bytes after the frame are left alone.
- The list is never longer than the capacity, and never costs more than one upload of the whole
  frame. Each of its steps has at least one pixel, and lies inside the frame.
- The list is empty exactly when the two frames' pixels are identical.
- Its scrolls come before its uploads. There are at most 16, in at most half of the capacity,
  rounded up.
- Planning is refused exactly for a bad layout, a short buffer, or a capacity of 0 when the frames
  differ. So a capacity of 1 is always enough.
- Applying any list carries out its steps in order, and an empty one does nothing. It's refused
  exactly for a bad layout, a short buffer or a step that doesn't fit, and then changes nothing.
- A refusal's `repaint_Problem` names the first of those reasons that applies.
- Both calls always end and never panic, if there's enough memory. Applying allocates none.

The proofs are about the Stet source. They take a parallel loop to give what its passes would in
order, and vector code to give what it would a lane at a time. They say nothing about how long a
call takes, or how much memory planning needs.

## What's only tested

- That the list is a good one: that scrolls are found and fitted to their panes, that rectangles are
  tight, and that merges pay. It's a search, and needn't find the cheapest list. A planner that
  answered every change with a full repaint would meet all of the claims.
  tests/thrift.tests compares its cost with the list that the application would write itself: at most
  1.5 times that for one scrolled pane, or two of text or noise, and 3 times for lines that meet.
  NOTES.md lists the cases where it's known to do worse.
- That the planner gives exactly the lists of its plain version, which is in tests/plain.
- The built library as C calls it, on random windows from four threads and on frames up to 8K.
- That the built library refuses bad numbers as the source does, outside `repaint_TRY`, in a million
  drawn calls. test/hosts.sh also checks that the header puts no range on any argument.
- That the lists are the same with a limit of 1 to 4 threads, with no limit, and with up to 7
  helpers, which several callers may share. The same test counts threads: a limit of 1 starts none,
  only helpers outlast a call, and applying starts none.
- That a build without AVX-512 passes all of those C tests, with the same lists. The other build
  only runs its AVX-512 code if the testing machine has it. Neither tests the machine code for ARM,
  or for an x86 processor without AVX2, unless it's run on one.

## What's checked at run time

`repaint_apply` checks for overlapping buffers and for a step of no known kind as it begins. Nothing
checks that C passes true buffer sizes, or that it doesn't draw into a frame during a call.
