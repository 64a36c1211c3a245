#!/bin/sh
# Builds the library for C, and tests it from there. It runs in the package's folder.
set -eu

stet build --lib c contest.stet -o dist/c

build() {
  cc -O2 -Wall -Wextra -Werror -iquote dist/c "hosts/c/$1.c" dist/c/libcontest.a -pthread -o "dist/$1"
}

build rank
sh hosts/c/rank_test.sh dist/rank

build library_test
dist/library_test
