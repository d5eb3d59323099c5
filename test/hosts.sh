#!/bin/sh
# Builds the library for C, and runs the callers in hosts/c. It runs in the package's folder.
set -eu

stet build --lib c pipework.stet -o dist/c
compile() {
  cc -O2 -Wall -Wextra -Werror -iquote dist/c "hosts/c/$1.c" dist/c/libpipework.a -pthread -o "dist/$1"
}

compile still_house
dist/still_house > dist/still_house.txt
diff -u hosts/c/still_house.expected dist/still_house.txt

compile tests
dist/tests
