#!/bin/sh
# Runs the demo, tests and timing programs in hosts/c against the built library, and checks the hashes
# of its lists. It may be given a folder to build in, and then --no-avx512.
set -eu

out=${1:-dist/native}
[ $# -eq 0 ] || shift
hosts/c/build.sh "$out" "$@" hosts/c/demo.c hosts/c/tests/random_windows.c hosts/c/tests/refusals.c \
  hosts/c/tests/threads.c hosts/c/costs/pans_and_drags.c hosts/c/timing/*.c

# A `where` or a `require` on an export's argument is tested before the call begins, and aborts the
# process. The claims say nothing about such a call, so the exports may have neither.
if grep -E '; +// (\w+ )?where ' "$out/c/repaint.h"; then exit 1; fi
if grep -o '"requires":\[[^]].*' "$out/c/repaint.json"; then exit 1; fi

"$out/demo" > "$out/demo.txt"
diff - "$out/demo.txt" <<END
The first frame
  upload 800x600 at (0, 0)
Nothing changes
The caret appears
  upload 2x16 at (400, 200)
The document scrolls by 48 rows
  copy 650x522 at (150, 30) from row 78
  upload 2x64 at (400, 152)
  upload 650x48 at (150, 552)
It scrolls right by 24 columns
  move 626x570 at (150, 30) from (174, 30)
  upload 24x570 at (776, 30)
  upload 26x16 at (376, 200)
END

"$out/refusals"

"$out/pans_and_drags" 640 480 0 399
"$out/pans_and_drags" 1920 1080 0 19
for block_size in 10 16 64; do "$out/pans_and_drags" 640 480 0 99 $block_size; done

# Each of these scenes once cost too much.
for scene in 1215 8340; do "$out/pans_and_drags" 640 480 $scene $scene; done
"$out/pans_and_drags" 400 330 10323 10323
"$out/pans_and_drags" 1000 700 1783 1783

"$out/editor_frames" 1920 1080 1
"$out/editor_frames" 7680 4320 1
"$out/moved_pane" 1920 1080 1650 1000 1

# These are hashes of the lists that the plain version gives, when it's built as the library.
"$out/random_windows" > "$out/checks.txt"
grep -x 'lists b8b20da7' "$out/checks.txt"
"$out/random_windows" 60 2000 > "$out/large.txt"
grep -x 'lists c2bb96d6' "$out/large.txt"
"$out/desktop_session" 100 > "$out/load.txt"
grep -x 'lists 0774d779' "$out/load.txt"
"$out/threads" > "$out/threads.txt"
grep -x 'lists 08693496' "$out/threads.txt"

# The search for moves has no plain version, so these only show that each build gives the same lists.
"$out/random_windows" 400 1000 moves > "$out/checks.txt"
grep -x 'lists a61575ba' "$out/checks.txt"
"$out/desktop_session" 100 moves > "$out/load.txt"
grep -x 'lists 384a85c4' "$out/load.txt"
"$out/threads" moves > "$out/threads.txt"
grep -x 'lists f585fc66' "$out/threads.txt"

# The same for blocks, whose plain version is compared in tests/blocks.tests.
"$out/random_windows" 1500 260 no-moves blocks > "$out/checks.txt"
grep -x 'lists 74e2e783' "$out/checks.txt"
"$out/random_windows" 400 1000 moves blocks > "$out/checks.txt"
grep -x 'lists 31087907' "$out/checks.txt"
"$out/desktop_session" 100 moves 16 > "$out/load.txt"
grep -x 'lists 70a0268d' "$out/load.txt"
