#!/bin/sh
# Runs the C++ tests of long lists. It has a build of its own, since it runs beside hosts.sh.
set -eu

build=dist/long_lists
stet build --lib c crack.stet -o $build
c++ -std=c++20 -O2 -Wall -Wextra -Werror -isystem $build hosts/cpp/long_list_tests.cpp $build/libcrack.a -pthread -o $build/tests
$build/tests
