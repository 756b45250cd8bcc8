#!/bin/sh
# Builds the library in FOLDER/c, and compiles each NAME.c against it as FOLDER/NAME. Run it from the
# project's top.
#
#   hosts/c/build.sh FOLDER [--no-avx512] NAME.c...
set -eu

out=$1
shift
option=
if [ "${1:-}" = --no-avx512 ]; then option=$1; shift; fi
stet build --lib c repaint.stet -o "$out/c" $option

for source in "$@"; do
  name=$(basename "$source" .c)

  # threads.c counts the threads that the library starts and joins.
  wraps=
  if [ "$name" = threads ]; then wraps=-Wl,--wrap=pthread_create,--wrap=pthread_join; fi

  cc -O2 -Wall -Wextra -Werror -iquote "$out/c" "$source" "$out/c/repaint_rt.c" "$out/c/librepaint.a" \
    -pthread $wraps -o "$out/$name"
done
