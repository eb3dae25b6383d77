#!/bin/sh
# Builds the library for C, and runs its callers. It runs in the package's folder.
set -e

stet build --lib c phonetree.stet -o dist/c

compile() {
  cc -O2 -Wall -Wextra -Werror -iquote dist/c "hosts/c/$1.c" dist/c/phonetree_rt.c dist/c/libphonetree.a \
    -pthread -o "dist/$1"
}

compile demo
dist/demo > dist/demo.txt
diff hosts/c/demo.txt dist/demo.txt

compile mistakes
dist/mistakes

compile large_storm
dist/large_storm 2000

compile restart
dist/restart 5000
