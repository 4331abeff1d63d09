# README.md's examples have to print what it shows. test/hosts.sh runs this.

results=$(mktemp -d)
trap 'rm -rf "$results"' EXIT

# Prints README.md's block of this kind and number.
block() {
  awk -v fence="\`\`\`$1" -v number="$2" '/^```/ { is_in = $0 == fence && ++count == number; next } is_in' README.md
}

block cpp 1 > "$results/1.cpp"
block cpp 2 > "$results/2.cpp"

# The third goes into the first, just before it makes the sheet.
block cpp 3 > "$results/lines"
sed "/Stage pull = /r $results/lines" "$results/1.cpp" > "$results/3.cpp"

for example in 1 2 3; do
  compile "$results/$example.cpp" "$results/example"
  (cd "$results" && ./example > printed)
  block text $example | diff - "$results/printed"
done

# Each of the film's pictures is different.
test "$(cksum "$results"/frame-*.svg | cut -d' ' -f1 | sort -u | wc -l)" -eq 10
