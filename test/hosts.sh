#!/bin/sh
# Builds the library once, and runs the tests in hosts/cpp/tests side by side. To run just some, name
# their files. It runs in the package's folder.
set -eu

build=dist/hosts
. test/build.inc

run_test() {
  name=$(basename "$1" .cpp)
  compile "$1" "$name"
  "$build/$name"
}

[ $# -gt 0 ] || set -- hosts/cpp/tests/*_tests.cpp
started=
for file in "$@"; do
  run_test "$file" &
  started="$started $!:$file"
done

status=0
for job in $started; do
  if ! wait "${job%%:*}"; then
    echo "${job#*:} failed" >&2
    status=1
  fi
done
exit $status
