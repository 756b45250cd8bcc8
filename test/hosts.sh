#!/bin/sh
# Builds the library for C, and runs the programs in hosts/c against it.
set -eu

stet build --lib c repaint.stet -o dist/c

compile() {
  program=$1
  shift
  cc -O2 -Wall -Wextra -Werror -iquote dist/c "hosts/c/$program.c" dist/c/repaint_rt.c \
    dist/c/librepaint.a -pthread -o "dist/$program" "$@"
}

for program in demo checks bench load; do compile "$program"; done
compile threads -Wl,--wrap=pthread_create,--wrap=pthread_join

dist/demo > dist/demo.txt
diff - dist/demo.txt <<END
The first frame
  upload 800x600 at (0, 0)
Nothing changes
The caret appears
  upload 2x16 at (400, 200)
The document scrolls by 48 rows
  copy 650x522 at (150, 30) from row 78
  upload 2x64 at (400, 152)
  upload 650x48 at (150, 552)
END

dist/bench 1920 1080 1
dist/bench 7680 4320 1

# These are hashes of the lists that the plain version gave, when it was the library.
dist/checks > dist/checks.txt
grep -x 'lists 66423502' dist/checks.txt
dist/checks 60 2000 > dist/large.txt
grep -x 'lists db971d0a' dist/large.txt
dist/load 100 > dist/load.txt
grep -x 'lists 312992c0' dist/load.txt
dist/threads > dist/threads.txt
grep -x 'lists bd5f193b' dist/threads.txt
