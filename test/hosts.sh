#!/bin/sh
# Builds the library for C, and runs its callers. It runs in the package's folder.
set -e

stet build --lib c phonetree.stet -o dist/c

compile() {
  cc -O2 -Wall -Wextra -Werror -iquote dist/c "hosts/c/$1.c" dist/c/phonetree_rt.c dist/c/libphonetree.a \
    -pthread -o "dist/$1"
}

# Prints the code block in README.md that's in this language.
readme_block() {
  awk -v start='```'"$1" '/^```/ { inside = ($0 == start); next } inside' README.md
}

readme_block c | diff - hosts/c/first.c
compile first
dist/first > dist/first.txt
readme_block text | diff - dist/first.txt

compile demo
dist/demo > dist/demo.txt
diff hosts/c/demo.txt dist/demo.txt

compile mistakes
dist/mistakes

compile large_storm
dist/large_storm 2000

compile restart
dist/restart 5000
