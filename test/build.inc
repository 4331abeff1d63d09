# Builds the library in the folder $build, for a script that has set that. The scripts run at the same
# time, so each has its own.
stet build --lib c crack.stet -o "$build"

# Builds the C++ file $1 as the program $build/$2.
compile() {
  c++ -std=c++20 -O2 -Wall -Wextra -Werror -isystem "$build" -Ihosts/cpp "$1" "$build/libcrack.a" -pthread -o "$build/$2"
}
