#!/bin/sh
# Checks that the built library plans within a quarter of a frame's memory.
set -eu

out=dist/memory
stet build --lib c repaint.stet -o "$out/c"
cc -O2 -Wall -Wextra -Werror -iquote "$out/c" hosts/c/memory.c "$out/c/repaint_rt.c" \
  "$out/c/librepaint.a" -pthread -o "$out/memory"

for size in '256 256' '257 257' '640 480'; do "$out/memory" $size 0 499; done
for size in '1280 720' '1920 1080' '257 2050' '2050 257'; do "$out/memory" $size 0 59; done
