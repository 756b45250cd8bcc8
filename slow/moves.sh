#!/bin/sh
# Tries many more pans and drags than test/hosts.sh has time for, and times moves in large frames. It
# takes a few minutes. Run it from the project's top after a change to the search for moves.
set -eu

out=dist/slow
hosts/c/build.sh "$out" hosts/c/costs/pans_and_drags.c hosts/c/timing/moved_pane.c

"$out/pans_and_drags" 640 480 0 4999
"$out/pans_and_drags" 1000 700 0 1999
"$out/pans_and_drags" 1920 1080 0 499
"$out/pans_and_drags" 3840 2160 0 49
for block_size in 10 16 64; do
  "$out/pans_and_drags" 640 480 0 2999 $block_size
  "$out/pans_and_drags" 1920 1080 0 199 $block_size
done
"$out/moved_pane" 3840 2160 3300 2000 25
"$out/moved_pane" 7680 4320 7680 4320 1
