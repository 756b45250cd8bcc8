#!/bin/sh
# Checks that the built library plans within a quarter of a frame's memory.
set -eu

out=dist/memory
hosts/c/build.sh "$out" hosts/c/tests/memory.c

for size in '256 256' '257 257' '640 480'; do "$out/memory" $size 0 499; done
for size in '1280 720' '1920 1080' '257 2050' '2050 257'; do "$out/memory" $size 0 59; done
