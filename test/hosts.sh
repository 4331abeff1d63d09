#!/bin/sh
# Builds the library for C++, and runs the C++ tests. It runs in the package's folder.
set -eu

stet build --lib c crack.stet -o dist/c
compile() {
  name=$1
  shift
  c++ -std=c++20 -O2 -Wall -Wextra -Werror -isystem dist/c "$@" "hosts/cpp/$name.cpp" dist/c/libcrack.a -pthread -o "dist/$name"
}

compile tests
dist/tests

# The demo has to write its table and pictures, and to say so when it can't.
compile lab
results=$(mktemp -d)
trap 'rm -rf "$results"' EXIT
for test in stretch bend; do
  dist/lab $test "$results/$test" 2 2
  test "$(wc -l < "$results/$test/panels.csv")" -eq 3
  grep -q "polyline stroke='#c1121f'" "$results/$test/panel-2.svg"
done

expect_exit() {
  expected=$1
  shift
  status=0
  "$@" 2> "$results/errors" || status=$?
  test $status -eq "$expected"
}

expect_exit 2 dist/lab twist "$results"
expect_exit 1 dist/lab bend "$results" 1 0.001
grep -q "the spacing needs more lattice points than max_points allows" "$results/errors"
