#!/bin/sh
# Builds the library for C, and runs the C programs against it. It runs in the package's folder.
set -eu

stet build --lib c homecall.stet -o dist/c

compile() {
  cc -O2 -Wall -Wextra -Werror -Idist/c "hosts/c/$1.c" \
    dist/c/homecall_rt.c dist/c/homecall_try.c dist/c/libhomecall.a -pthread -o "dist/$1"
}

compile tests
dist/tests

compile planner
dist/planner > dist/planner.txt
diff hosts/c/planner.expected dist/planner.txt

compile large
dist/large
