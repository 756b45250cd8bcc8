#!/bin/sh
# Runs the tests of costs and memory on many more scenes than the gate has time for. It takes a few
# minutes. Run it from the project's top after a change to the searches or to merging.
set -eu

out=dist/slow
stet build --lib c repaint.stet -o "$out/c"
for program in gaps grids merges pairs memory; do
  cc -O2 -iquote "$out/c" "hosts/c/$program.c" "$out/c/repaint_rt.c" "$out/c/librepaint.a" -pthread \
    -o "$out/$program"
done

"$out/gaps" 1920 1080 0 1999
"$out/gaps" 3840 2160 0 99
"$out/grids" 1920 1080 0 4999
"$out/grids" 3840 2160 0 499 24
"$out/merges" 1920 1080 0 1999
"$out/pairs" 1920 1080 0 999
"$out/memory" 257 257 0 4999
"$out/memory" 3840 2160 0 39
"$out/memory" 256 30000 0 19
"$out/memory" 30000 256 0 19
