#!/bin/sh
# Builds the library for C++, and runs the C++ tests. It runs in the package's folder.
set -eu

stet build --lib c crack.stet -o dist/c
compile() {
  name=$1
  shift
  c++ -std=c++20 -O2 -Wall -Wextra -Werror -isystem dist/c "$@" "hosts/cpp/$name.cpp" dist/c/libcrack.a -pthread -o "dist/$name"
}

compile tests
dist/tests
