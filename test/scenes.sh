#!/bin/sh
# Compares the built library's lists with the application's own, for two panes, grid lines and blocks.
set -eu

out=dist/scenes
hosts/c/build.sh "$out" hosts/c/costs/*.c

"$out/two_scrolled_panes" 640 480 0 999
"$out/two_scrolled_panes" 1920 1080 0 99
"$out/two_scrolled_panes" 640 480 0 199 16

# Each of these once lost its second pane.
for scene in 385 1600; do "$out/two_scrolled_panes" 1920 1080 $scene $scene; done
"$out/two_scrolled_panes" 640 480 2785 2785

"$out/grid_lines" 640 480 0 999
"$out/grid_lines" 1920 1080 0 399
"$out/uploads_in_blocks" 1920 1080 0 399
"$out/two_moved_panes" 1920 1080 0 149
"$out/two_moved_panes" 640 480 0 499
