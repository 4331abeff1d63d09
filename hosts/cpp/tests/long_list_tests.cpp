// Tests that long lists of zones and flaws load quickly, in the built library.
#include <ctime>
#include <memory>

#include "turned.hpp"

// It has 101,773 points.
static Panel large_panel() {
  Panel panel = tough_strip(0.32);
  panel.outline = rectangle(0, 0, 150, 60);
  panel.glass.strength = 3000;
  return panel;
}

// It counts the processor's time, which other work on the machine hardly changes.
static std::unique_ptr<Sheet> made_within(double most_seconds, const Panel &panel) {
  std::clock_t start = std::clock();
  std::unique_ptr<Sheet> sheet(new Sheet(panel, {}, {}));
  double seconds = double(std::clock() - start) / CLOCKS_PER_SEC;
  if (seconds >= most_seconds) std::fprintf(stderr, "making the sheet took %.1f s\n", seconds);
  EXPECT(seconds < most_seconds);
  return sheet;
}

static void a_map_of_squares_loads_quickly_and_acts_as_bands_do() {
  Panel mapped = large_panel(), banded = mapped;
  for (double y = 0; y < 60; y += 0.5) {
    crack_Stress stress = {5 * std::cos(std::numbers::pi * (y + 0.25) / 30), 0, 0};
    banded.built_in.push_back({rectangle(0, y, 150, y + 0.5), stress});
    for (double x = 0; x < 150; x += 0.5) mapped.built_in.push_back({rectangle(x, y, x + 0.5, y + 0.5), stress});
  }
  auto sheet = made_within(5, mapped), expected = made_within(5, banded);
  EXPECT(sheet->points().size() == 101'773 && sheet->run() && sheet->breaks().empty() && expected->run());
  EXPECT(sheet->stresses() == expected->stresses() && is_near(std::ranges::max(sheet->stresses()), 5.05, 1e-3));
}

// The figures are from trying every scratch on every bond.
static void ten_thousand_scratches_load_quickly() {
  Panel panel = large_panel();
  for (int i = 0; i < 100; i++) {
    for (int j = 0; j < 100; j++) {
      panel.flaws.push_back({{{0.75 + 1.48 * i, 1 + 0.58 * j}, {1.35 + 1.48 * i, 1.8 + 0.58 * j}}, 0.9});
    }
  }
  int64_t number = 0, scratched = 0, sum_of_numbers = 0;
  for (const crack_Bond &bond : made_within(5, panel)->bonds()) {
    int64_t scratches = std::lround(std::log(bond.strength / 3000) / std::log(0.9));
    EXPECT(is_near(bond.strength, 3000 * std::pow(0.9, scratches), 1e-15));
    scratched += scratches;
    sum_of_numbers += scratches * number++;
  }
  EXPECT(scratched == 66'491 && sum_of_numbers == 10'156'477'231);
}

// Each item should cost about as much as the bonds around it, whatever its shape and place.
static void any_long_list_of_small_zones_and_flaws_loads_quickly() {
  for (Point size : {Point{150, 60}, {900, 10}, {10, 900}}) {
    Panel panel = large_panel();
    panel.outline = rectangle(0, 0, size.x, size.y);
    for (int item = 0; item < 10'000; item++) {
      Point at = {between(0.5, size.x - 0.5), between(0.5, size.y - 0.5)};
      Point arm = turned({between(0.4, 2), 0}, between(0, 360));
      double strength_left = item % 4 ? between(0, 1) : 0;
      panel.flaws.push_back({{{at.x - arm.x, at.y - arm.y}, {at.x + arm.x, at.y + arm.y}}, strength_left});
      panel.built_in.push_back({circle(at, between(0.4, 1.5), 3 + item % 14), {between(-5, 5), 0, between(-5, 5)}});
    }
    made_within(5, panel);
  }
}

int main() {
  a_map_of_squares_loads_quickly_and_acts_as_bands_do();
  ten_thousand_scratches_load_quickly();
  any_long_list_of_small_zones_and_flaws_loads_quickly();
}
