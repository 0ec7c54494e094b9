#!/bin/sh
# Builds the library for C, and runs the C programs against it. It runs in the package's folder.
set -eu

stet build --lib c homecall.stet -o dist/c

compile() {
  cc -O2 -Wall -Wextra -Werror -Idist/c "$1" dist/c/homecall_rt.c dist/c/homecall_try.c \
    dist/c/libhomecall.a -pthread -o "dist/$(basename "$1" .c)"
}

# Prints the README's block of code in the given language.
from_readme() {
  awk -v fence='```' -v language="$1" \
    '$0 == fence { inside = 0 } inside; $0 == fence language { inside = 1 }' README.md
}

compile hosts/c/tests.c
dist/tests

from_readme c > dist/example.c
compile dist/example.c
dist/example > dist/example.txt
from_readme text | diff - dist/example.txt

compile hosts/c/planner.c
dist/planner > dist/planner.txt
diff hosts/c/planner.expected dist/planner.txt

compile hosts/c/planner_gave_up.c
dist/planner_gave_up > dist/planner_gave_up.txt
diff - dist/planner_gave_up.txt <<'END'
The search gave up on these requests, so check them by hand:
  request 0, from Amara to Honolulu
  request 2, from Lucia to Houston
END

compile hosts/c/large.c
dist/large

compile hosts/c/long_schedule.c
dist/long_schedule
