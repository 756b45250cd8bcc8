# Reviews

## 2027-01-07, of commit f7569e9

I found no wrong pixel, crash or slow call. I found two kinds of frame whose lists cost several times
what they should.

### What I tried
All of it was from C, against the release build.

- 100,000 drawn frames between guard pages, with pixels of 1 to 16 bytes, padding, extreme prices and
  capacities, and block sizes from 1 to `INT32_MAX`. Each list kept the rules, was the same on one
  thread as on four, and was applied as a plain C version applies it.
- Scenes with a known list, in blocks and without: one to three panes, frozen headings, dragged
  dialogs, a pointer or a ruler over a pan, outlines and lines that meet.
- Each block size's list against the list for size 1 widened by hand, and each list with a step left out.
- Checkerboards, stripes, gradients, shuffled rows and scattered pixels, up to 8K, 64 by 100,000 and
  100,000 by 90. None took over 30 ms to plan at a capacity of 16.

### Bugs
A rectangle is (left, top, right, bottom). The frame is 1920 by 1080 with 4 bytes a pixel. The old
frame and whatever is new are random bytes, the prices are the defaults and the capacity is 16.

**1. Two panes that scroll together cost up to 4.7 times too much, if something stays still between
them.** A diff view with a column of notes in the middle does this on every scroll.

- Input: the contents of (0, 0, 800, 1080) and of (1120, 0, 1920, 1080) both shift up by 3. The 320
  columns between them don't change. Call `repaint_plan`.
- Right answer: a scroll and an upload for each pane cost 1,935,040. README.md gives at most 1.5 times
  that for two panes of text or noise, and none of the accepted limits in NOTES.md covers this.
- It gave: a scroll to (0, 0, 1920, 1077), and uploads of (800, 0, 1120, 1077) and
  (0, 1077, 1920, 1080), at 5,694,720. That's 2.9 times. The scroll spoils the columns that hadn't
  changed, and they're then uploaded.
- If the right pane shifts by 4 instead, the list costs 1,922,080. Prose, numbers and photographs
  with prose between them also give 2.9 times, and blocks of 16 with moves give 5,800,320.
- With panes 700 wide and 520 columns between them, it's 8,042,560 against 1,713,640, or 4.7 times.
  With one pane above the other, (0, 0, 1920, 400) and (0, 680, 1920, 1080), it's 4.3 times.

**2. In blocks such as 10, 20 or 24, a merge that doesn't pay can triple a list's cost.**

- Input: every pixel of two thin lines changes, (39, 159, 1839, 161) and (39, 79, 41, 179). Call
  `repaint_plan_in_blocks` with a block size of 24 and no moves.
- Right answer: about 548,480, for uploads of (24, 144, 1848, 168) and (24, 72, 48, 192). Widening
  `repaint_plan`'s own list by hand gives 571,520. The ticket and NOTES.md say that the price in blocks
  decides whether a merge pays, and README.md gives at most 3 times for lines that meet.
- It gave: uploads of (24, 144, 72, 192) and (24, 72, 1848, 168), at 1,856,000. That's 3.4 times. The
  second takes in about 128,000 pixels of unchanged blocks, where an upload is worth 4,096.
- In blocks of 10, the lines (38, 31, 1838, 33) and (38, 1, 40, 41) cost 813,920 against 267,920.
  Under 1% of such drawn pairs were over twice their own cost at 10, 20 and 24, but 11% were at 40.
  At 16, the worst was 1.6 times.
- It happens beside copies too. Set `per_upload` to 400,000, and ask for moves in blocks of 10. Shift
  (380, 200, 700, 690) right by 35 and up by 25, and (1100, 170, 1820, 950) left by 8 and down by 38.
  The list has one move and costs 5,176,264, where two moves and four uploads cost 2,989,749.

### For the owner to decide
README.md or NOTES.md allows each of these, but they could hurt.

- **A part of a block at the frame's edge.** At 1080 rows in blocks of 16, a change at (100, 1079)
  gives an upload of (96, 1072, 112, 1080), with no warning. An encoder that takes only whole blocks
  can't take that. It's the open question in NOTES.md.
- **Blocks are still sent twice, and some uploads aren't needed at all.** Shift (410, 540, 780, 1030)
  right by 11 and up by 17, and ask for moves in blocks of 16. The last upload, (416, 992, 448, 1024),
  can be left out and the frame is still right. It adds 9% to the cost. About 1 diagonal pan in 10
  has a needless step, in blocks of 16 or without, and the worst that I saw added 24%, in blocks of 100.
- **Some scrolls aren't needed either.** On the desktop load at 1080p in blocks of 16, 11 frames of
  600 had one that could be left out with no other change. It added up to 4%.
- **Two lines in one row of tiles are uploaded with all that's between them.** (426, 897, 1848, 898)
  and (426, 926, 1848, 927), as when a list's row gets a top and a bottom border, cost 4.2 times their
  own uploads.
- **A narrow pane is uploaded.** (1, 0, 63, 1080) shifted up by 3 costs 710,560, where a scroll and an
  upload cost 150,554.
- **Two views that lie side by side in one picture abort `repaint_apply`**, even with an empty list,
  though they share no pixel.
- **A thread with a 16 KB stack crashes** when it plans and applies. 32 KB was enough here. The header
  asks for 90 KB, but README.md didn't mention the stack.

## 2027-01-07, a second look, of commit 8ebebb5

I found no wrong pixel, crash or slow call. Planning with moves can take twice the memory that's
allowed, and two more kinds of frame get lists that cost too much. The code hasn't changed since the
review above, so its two bugs are still open.

### What I tried
All of it was from C, against the release build unless it says otherwise.

- The peak of memory, from 256 by 256 to 4K, on text, numbers, photographs and patterns.
- About 22,000 scenes at 1080p with a known list, in 17 kinds of content, such as real source code,
  logs, file lists, chats, maps, charts and hex dumps. They had scrolls, pans and drags with pixels of
  3 to 16 bytes, and also inserted lines, splitters, scroll bars drawn over a pane, a selection, a video
  beside a pane, and two views of one document. Just 10 cost over 1.5 times the application's own list:
  6 with two panes that went opposite ways, as in bug 3, and 4 others at up to 1.7 times.
- Scattered changes, curves and crossing lines, at capacities from 2 to `UINT64_MAX`.
- Times at 4K for those 17 kinds. No pan or jump took over 2.8 times the vertical scroll.
- Failed allocations inside `repaint_TRY`, threads that can't be started, signals during a call, `fork`
  with and without helpers, rows over 4 GB into a buffer, a shared object, and the header in C99 and C++.
- A plain build without AVX-512, which gave the same lists on 1,000 of the scenes.
- The accepted limits for a popup, stripes and flat panes. None cost more than NOTES.md says.

### Bugs
A rectangle is (left, top, right, bottom). Pixels have 4 bytes, the prices are the defaults and the
capacity is 16.

**1. Planning with moves takes over half of a frame's memory when graph paper pans.** An empty sheet or
a drawing canvas looks like that.

- Input: a 640 by 480 frame of `0xffffffff`, with `0xff808080` wherever `x % 20 == 0` or `y % 20 == 0`.
  The new frame has `(x + 3) % 20 == 0` in place of the first. Call `repaint_plan_with_moves`, and
  count its memory by `repaint_use_allocator`.
- Right answer: at most 307,200 bytes. NOTES.md gives a quarter of a frame with no exception, and
  README.md gives "up to 0.3 MB" at this size. The move may be missed, but the limit still applies.
- It took: 675,424 bytes, or 55% of the frame, and about the same on one thread. Without moves it takes
  98,744. Inside `repaint_TRY`, with a heap that's limited to the quarter, the call stops with
  `repaint_OUT_OF_MEMORY`.
- At 1280 by 720, the same input takes 1,356,048 bytes against 921,600. Another grid took 105% of a
  400 by 300 frame, and a drawn sheet of numbers 28% at 640 by 480. I saw none over at 1080p or 4K.

**2. A table's grid lines cost up to 8.5 times their own uploads**, as when they're turned on or change
color. It needs no blocks, so a fix would change today's lists, against rule 11 in NOTES.md.

- Input: a 1920 by 1080 frame of random bytes. For each `i` from 0 to 7, every pixel of
  (130i, 0, 130i + 1, 1080) and of (0, 80i, 1920, 80i + 1) changes. Call `repaint_plan`.
- Right answer: an upload for each line costs 895,360. README.md gives at most 3 times that for lines
  that meet, and no accepted limit covers this. The rule that a tile's changes go together explains only
  a part: with each upright line widened to its tiles, the 16 uploads cost 3,573,760.
- It gave: an upload of (0, 0, 928, 576), and 15 more that send most of the lines inside it again, at
  7,587,440. With a capacity of 32 it's 3,593,600.

**3. When two panes of code move sideways toward each other, one is sometimes uploaded whole.** It was
2 of 500 drawn pairs of code panes, and none of 1,500 with prose, numbers or photographs.

- Input: a 1920 by 1080 frame, drawn by `draw` in hosts/c/documents.h, with two documents of
  `{CODE, .paper = 0xffffff, .letter = 7, .line = 16}`. One has a seed of 140 and fills
  (0, 0, 1300, 1080), from its point (8, 0) and then from (0, 0). The other has a seed of 7917 and fills
  (1300, 0, 1920, 1080), from (0, 0) and then from (8, 0). Call `repaint_plan_with_moves`.
- Right answer: two moves and two uploads cost 2,392,960. README.md gives at most 1.5 times that, also
  with a second pane, and this is none of the things that it says may be missed. If only one pane
  moves, the lists cost 918,245 and 821,284.
- It gave: a move of the left pane and 15 uploads, at 6,782,478. That's 2.8 times.

### For the owner to decide
- **Crossing lines often cost 3.5 to 4 times their own uploads, because a tile's changes go together.**
  Eight upright lines at `x = 100 + 200i` and eight level ones at `y = 100 + 120i`, across a 1080p frame,
  cost 3,573,760 against 895,360. Each upright line is sent 32 pixels wide, and a capacity of 1,000 still
  gives 3.8 times. Either that rule or README.md's 3 times has to give way.
- **A call that runs out of memory inside `repaint_TRY(NULL, …)` leaks what it had allocated.** With a
  `repaint_Heap`, nothing leaked. repaint_rt.h says so, but README.md recommends `repaint_TRY` without
  mentioning a heap.
- **The accepted limit at a capacity of 3 is common.** Two panes of noise that fill a 1080p frame, and
  scroll by different distances, got a full repaint in 218 of 500 drawn frames.
