#!/bin/sh
# Compares the built library's lists with the application's own, for two panes, grid lines and blocks.
set -eu

out=dist/scenes
stet build --lib c repaint.stet -o "$out/c"
for program in gaps grids merges pairs; do
  cc -O2 -Wall -Wextra -Werror -iquote "$out/c" "hosts/c/$program.c" "$out/c/repaint_rt.c" \
    "$out/c/librepaint.a" -pthread -o "$out/$program"
done

"$out/gaps" 640 480 0 999
"$out/gaps" 1920 1080 0 99
"$out/gaps" 640 480 0 199 16

# Each of these once lost its second pane.
for scene in 385 1600; do "$out/gaps" 1920 1080 $scene $scene; done
"$out/gaps" 640 480 2785 2785

"$out/grids" 640 480 0 999
"$out/grids" 1920 1080 0 399
"$out/merges" 1920 1080 0 399
"$out/pairs" 1920 1080 0 149
"$out/pairs" 640 480 0 499
