#!/bin/sh
# Runs the same programs on the code that a processor without AVX-512 gets, and requires the same
# lists. On a processor that has it, hosts.sh alone would never reach that code.
set -eu

test/hosts.sh dist/no-avx512 --no-avx512

# No instruction may use a 64-byte register, or this would only have repeated hosts.sh.
objdump -d dist/no-avx512/c/librepaint.a > dist/no-avx512/code.txt
if grep -m 1 '%zmm' dist/no-avx512/code.txt; then exit 1; fi
