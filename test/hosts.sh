#!/bin/sh
# Builds the library once, and runs the tests in hosts/cpp/tests side by side. To run just some, name
# their files. It runs in the package's folder.
set -eu

compile() {
  c++ -std=c++20 -O2 -Wall -Wextra -Werror -isystem dist/c -Ihosts/cpp "$1" dist/c/libcrack.a -pthread -o "$2"
}

# A test is a C++ program, or a script that can call `compile`.
run_test() {
  case $1 in
    *.sh) . "$1" ;;
    *)
      program=dist/$(basename "$1" .cpp)
      compile "$1" "$program"
      "$program"
      ;;
  esac
}

stet build --lib c crack.stet -o dist/c
[ $# -gt 0 ] || set -- hosts/cpp/tests/*_tests.*
started=
for file in "$@"; do
  run_test "$file" &
  started="$started $!:$file"
done

status=0
for job in $started; do
  if ! wait "${job%%:*}"; then
    echo "${job#*:} failed" >&2
    status=1
  fi
done
exit $status
