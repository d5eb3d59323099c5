#!/bin/sh
# Releases the library for C, and runs the callers in hosts/c. It runs in the package's folder.
set -eu

stet release pipework.stet --lib c -o dist/c

# The header is where a C programmer reads what's proved.
grep -q 'Only the plant program can say where a valve is' dist/c/pipework.h
if grep -A 1 -e 'and not proved' -e 'claims are weak' dist/c/pipework.h; then exit 1; fi

compile() {
  cc -O2 -Wall -Wextra -Werror -iquote dist/c "hosts/c/$1.c" dist/c/libpipework.a -pthread -o "dist/$1"
}

compile still_house
dist/still_house > dist/still_house.txt
diff -u hosts/c/still_house.expected dist/still_house.txt

compile tests
dist/tests
