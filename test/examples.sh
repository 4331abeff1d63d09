#!/bin/sh
# Runs what a user starts from: the demo, and README.md's examples. It runs in the package's folder.
set -eu

build=dist/examples
. test/build.inc

# The demo has to write its table and pictures, and to say so when it can't.
compile hosts/cpp/lab.cpp lab
results=$(mktemp -d)
trap 'rm -rf "$results"' EXIT
for test in stretch bend; do
  $build/lab $test "$results/$test" 2 2 > "$results/printed"
  test "$(wc -l < "$results/$test/panels.csv")" -eq 3

  # Each row has what was printed for its panel, and no peak is below its first failure.
  awk -F, 'NR == 1 { unit = substr($3, 6) } NR > 1 && $2 <= $3 {
    printf "panel %d: first failure at (%.1f, %.1f) under %.0f %s, peak %.0f %s, fragments: %d\n",
      $1, $4, $5, $2, unit, $3, unit, $8
  }' "$results/$test/panels.csv" > "$results/rows"
  grep '^panel' "$results/printed" | diff - "$results/rows"
  grep -q "polyline stroke='#c1121f'" "$results/$test/panel-2.svg"
done

diff - "$results/printed" <<'END'
panel 1: first failure at (69.5, 4.0) under 2296 Nmm, peak 2296 Nmm, fragments: 1
panel 2: first failure at (57.5, 4.0) under 2162 Nmm, peak 2261 Nmm, fragments: 1
peaks: least 2261, median 2278, most 2296 Nmm
END

# Each origin is on a long edge, and its depth gives the load on the panel's 30 square millimetres,
# once the 1.8 MPa that's left of the edge's compression is overcome.
$build/lab finish "$results/finish" 2 2 > "$results/printed"
test "$(cut -d, -f1 "$results/finish/panels.csv" | tr '\n' ' ')" = "finish ground ground polished polished "
awk -F, 'NR > 1 && ($5 == 0 || $5 == 60) {
  share = ($3 / 30 - 1.8) / (0.75 / (1.12 * sqrt(3.14159 * $6 / 1000)))
  if (share < 0.95 || share > 1.05) next
  printf "panel %d, %s: failed under %.0f N, from a flaw %.1f microns deep at (%.1f, %.1f)\n",
    $2, $1, $3, 1000 * $6, $4, $5
}' "$results/finish/panels.csv" > "$results/rows"
grep '^panel' "$results/printed" | diff - "$results/rows"
grep -q "polyline stroke='#c1121f'" "$results/finish/panel-4.svg"

expect_exit() {
  expected=$1
  shift
  status=0
  "$@" 2> "$results/errors" || status=$?
  test $status -eq "$expected"
}

expect_exit 2 $build/lab twist "$results"
expect_exit 1 $build/lab bend "$results" 1 0.001
grep -q "the spacing needs more lattice points than max_points allows" "$results/errors"

# The peaks' summary is only printed, so losing it is a failure too.
if [ -w /dev/full ]; then
  expect_exit 1 $build/lab bend "$results" 1 2 > /dev/full
  grep -q "can't write the summary" "$results/errors"
fi

# Prints README.md's block of this kind and number.
block() {
  awk -v fence="\`\`\`$1" -v number="$2" '/^```/ { is_in = $0 == fence && ++count == number; next } is_in' README.md
}

block cpp 1 > "$results/1.cpp"
block cpp 2 > "$results/2.cpp"

# The third goes into the first, just before it makes the sheet.
block cpp 3 > "$results/lines"
sed "/Stage pull = /r $results/lines" "$results/1.cpp" > "$results/3.cpp"

# Each has to print what README.md shows.
for example in 1 2 3; do
  compile "$results/$example.cpp" example
  (cd "$results" && "$OLDPWD/$build/example" > printed)
  block text $example | diff - "$results/printed"
done

# Each of the film's pictures is different.
test "$(cksum "$results"/frame-*.svg | cut -d' ' -f1 | sort -u | wc -l)" -eq 10
