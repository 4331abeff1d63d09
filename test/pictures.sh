#!/bin/sh
# Runs the C++ tests of pictures. It has a build of its own, since it runs beside hosts.sh.
set -eu

build=dist/pictures
stet build --lib c crack.stet -o $build
c++ -std=c++20 -O2 -Wall -Wextra -Werror -isystem $build hosts/cpp/picture_tests.cpp $build/libcrack.a -pthread -o $build/tests
$build/tests
