#!/bin/sh
# Releases the library for C, and runs the callers in hosts/c. It runs in the package's folder.
set -eu

stet release pipework.stet --lib c -o dist/c

# The header is where a C programmer reads what's proved.
grep -q 'Only the plant program can say where a valve is' dist/c/pipework.h
if grep -A 1 -e 'and not proved' -e 'claims are weak' dist/c/pipework.h; then exit 1; fi

# README.md and the header each say after which calls to fetch orders. That has to be every call
# that may change the plant, unless it's proved to change only the books.
calls=$(awk '
  /^\/\/ - `identical\(self, Plant \{ \.\.old self, books: @books \}\)`/ { is_only_books = 1 }
  /^static inline .*;$/ {
    if (!is_only_books) print
    is_only_books = 0
  }' dist/c/pipework.h | sed -n 's/.* pipework_Plant_\(.*\)(pipework_Plant \*self.*/\1/p' | grep -vx next_order)
in_readme=$(grep '^| `next_order` |' README.md)
in_header=$(sed -n '/^\/\/ Returns the next thing for the plant to do/,/^\/\/$/p' dist/c/pipework.h)
for call in $calls; do
  for instructions in "$in_readme" "$in_header"; do
    if ! echo "$instructions" | grep -qw "$call"; then
      echo "This doesn't say to fetch orders after $call: $instructions"
      exit 1
    fi
  done
done

compile() {
  cc -O2 -Wall -Wextra -Werror -iquote dist/c "hosts/c/$1.c" dist/c/libpipework.a -pthread -o "dist/$1"
}

# Prints the block of README.md that's marked with this language.
shown() { sed -n "/^\`\`\`$1\$/,/^\`\`\`\$/p" README.md | sed '1d;$d'; }

# README.md's example has to run as it's shown, and print what's shown.
shown c | diff -u hosts/c/one_transfer.c -
compile one_transfer
rm dist/one_transfer
shown sh | sh -e > dist/one_transfer.txt
test "$(tail -n 1 dist/one_transfer.txt)" = "$(shown text)"

compile still_house
dist/still_house > dist/still_house.txt
diff -u hosts/c/still_house.expected dist/still_house.txt

compile tests
dist/tests
