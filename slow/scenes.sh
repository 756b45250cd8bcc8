#!/bin/sh
# Runs the tests of costs and memory on many more scenes than the gate has time for. It takes a few
# minutes. Run it from the project's top after a change to the searches or to merging.
set -eu

out=dist/slow
hosts/c/build.sh "$out" hosts/c/costs/*.c hosts/c/tests/memory.c

"$out/two_scrolled_panes" 1920 1080 0 1999
"$out/two_scrolled_panes" 3840 2160 0 99
"$out/grid_lines" 1920 1080 0 4999
"$out/grid_lines" 3840 2160 0 499 24
"$out/uploads_in_blocks" 1920 1080 0 1999
"$out/two_moved_panes" 1920 1080 0 999
"$out/memory" 257 257 0 4999
"$out/memory" 3840 2160 0 39
"$out/memory" 256 30000 0 19
"$out/memory" 30000 256 0 19
