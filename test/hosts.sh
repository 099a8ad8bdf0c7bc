#!/bin/sh
# Builds the library for C, and runs the C programs with checks for leaks and bad memory use.
set -eu

stet build --lib c barge.stet -o dist/c

# Its source is in hosts/c/, unless a second argument names another folder.
compile() {
  cc -O1 -Wall -Wextra -Werror -fsanitize=address,undefined -fno-sanitize-recover=all \
    -iquote dist/c "${2:-hosts/c}/$1.c" dist/c/barge_rt.c dist/c/libbarge.a -pthread -lm -o "dist/$1"
}

compile ranges
tr -d , < dist/c/barge.h | dist/ranges

compile tests
dist/tests

compile planner
dist/planner > dist/planner.txt
diff hosts/c/planner.expected dist/planner.txt

from_readme() { sed -n '/^```'"$1"'$/,/^```$/p' README.md | grep -v '^```'; }

from_readme c > dist/example.c
compile example dist
dist/example > dist/example.txt
from_readme text | diff - dist/example.txt

compile large
dist/large
