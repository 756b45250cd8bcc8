#!/bin/sh
# Runs pans.c on many more scenes than test/hosts.sh has time for, and moves.c on large frames. It
# takes a few minutes. Run it from the project's top after a change to the search for moves.
set -eu

out=dist/slow
stet build --lib c repaint.stet -o "$out/c"
for program in pans moves; do
  cc -O2 -iquote "$out/c" "hosts/c/$program.c" "$out/c/repaint_rt.c" "$out/c/librepaint.a" -pthread \
    -o "$out/$program"
done

"$out/pans" 640 480 0 4999
"$out/pans" 1000 700 0 1999
"$out/pans" 1920 1080 0 499
"$out/pans" 3840 2160 0 49
for block_size in 10 16 64; do
  "$out/pans" 640 480 0 2999 $block_size
  "$out/pans" 1920 1080 0 199 $block_size
done
"$out/moves" 3840 2160 3300 2000 25
"$out/moves" 7680 4320 7680 4320 1
