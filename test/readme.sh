#!/bin/sh
# Checks that the example in README.md compiles, and prints what README.md says that it does.
set -eu

fenced() { sed -n '/^```'"$1"'$/,/^```$/p' README.md | sed '1d;$d'; }

out=dist/readme
mkdir -p "$out"
fenced c > "$out/example.c"
hosts/c/build.sh "$out" "$out/example.c"
"$out/example" > "$out/example.txt"
fenced text | diff - "$out/example.txt"
