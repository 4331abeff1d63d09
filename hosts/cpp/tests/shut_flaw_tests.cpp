// Tests fine flaws that are pressed shut, in the built library.
#include "cover_glass.hpp"
#include "turned.hpp"

// Its flaw opens at 37.8 MPa, or an eightieth of what the glass bears.
static Panel deeply_flawed_strip() {
  Panel panel = finely_flawed_strip(0.5, 0.1);
  panel.glass.strength = 3000;
  return panel;
}

static void compressed_skins_hold_a_flaw_shut_until_a_pull_overcomes_them() {
  Panel panel = deeply_flawed_strip();
  panel.built_in = compressed_edges(2, 700);
  Sheet untouched = turned_test(panel, 90, {}, {});
  EXPECT(untouched.run() && untouched.breaks().empty());
  EXPECT(is_near(opening_force(panel, 90, strip_clamps, 0.6), 6210, 0.01));
  EXPECT(is_near(opening_force(panel, 0, strip_clamps, 0.6), 5884, 0.01));
}

static void a_push_opens_no_flaw_at_any_slope() {
  Panel panel = deeply_flawed_strip();
  for (double ratio : {0.22, 0.0}) {
    panel.glass.poissons_ratio = ratio;
    for (double degrees : {90, 3, 15, 30, 45}) {
      Sheet sheet = turned_test(panel, degrees, {-0.4});
      EXPECT(sheet.run() && sheet.breaks().empty());
    }
  }
}

static void a_flaw_that_was_pressed_shut_still_opens_at_its_tension() {
  Sheet sheet = turned_test(deeply_flawed_strip(), 90, {-0.4, 0.2});
  Break first = first_failure(sheet);
  EXPECT(is_near(first.load, 1.70, 0.003) && is_near(pull_at(first, 90), 378, 0.03) && first.fine_flaw == 0);
}

// Returns an upright strip's first failure under a push, which its fine flaw must have no part in.
static Break crushing_of(Panel panel) {
  Sheet flawed = turned_test(panel, 90, {-20});
  panel.fine_flaws.clear();
  Sheet sound = turned_test(panel, 90, {-20});
  Break first = first_failure(flawed), expected = first_failure(sound);
  EXPECT(first.bond == expected.bond && first.load == expected.load && !first.fine_flaw);
  return first;
}

static void a_strip_is_crushed_as_it_is_with_no_fine_flaw() {
  Break first = crushing_of(deeply_flawed_strip());
  EXPECT(is_near(pull_at(first, 90), -72'900, 0.01) && std::abs(first.at.y - 20) > 18);
}

static void a_scratched_bond_is_crushed_as_it_is_with_no_fine_flaw() {
  Panel panel = deeply_flawed_strip();
  panel.flaws = {{{{20, -1}, {20, 0.4}}, 0.1}};
  Break first = crushing_of(panel);
  EXPECT(is_near(pull_at(first, 90), -60'600, 0.01) && distance(first.at, {-0.25, 20}) < 0.01);
  EXPECT(first.bond == turned_test(panel, 90, {}).fine_flaws()[0].bond);
  EXPECT(is_near(opening_force(panel, 90), 378, 0.03));
}

static void a_ground_cover_glass_with_a_compressed_rim_stays_whole() {
  Panel panel = {.outline = rounded_outline(6), .glass = deeply_flawed_strip().glass, .spacing = 1};
  Polygon core;
  for (auto [x, y] : rounded_outline(4)) core.push_back({x + (x < length / 2 ? 2 : -2), y + (y < width / 2 ? 2 : -2)});
  panel.built_in = compressed_rim(panel.outline, core, 900);
  panel.finishes = {{.region = panel.outline, .flaws_per_mm = 5, .median_depth = 0.025, .spread = 0.35}};
  for (int seed = 1; seed <= 20; seed++) {
    panel.glass.seed = seed;
    Sheet sheet(panel, {}, {});
    EXPECT(sheet.run() && sheet.breaks().empty());
  }
}

// Runs it, and returns the most tension that a flaw feels if it's at least `clearance` from these places.
static double most_tension(Sheet &sheet, const Polygon &places = {}, double clearance = 0) {
  EXPECT(sheet.run());
  std::vector<double> felt = felt_tensions(sheet);
  std::vector<PlacedFlaw> flaws = sheet.fine_flaws();
  double most = 0;
  for (size_t flaw = 0; flaw < flaws.size(); flaw++) {
    auto is_close = [&](Point place) { return distance(place, flaws[flaw].at) < clearance; };
    if (std::ranges::none_of(places, is_close)) most = std::max(most, felt[flaw]);
  }
  return most;
}

// ACCURACY.md gives these limits. The compression is 1,000 MPa.
static void compression_only_pulls_on_flaws_near_corners_cracks_and_shallow_grips() {
  for (double ratio : {0.0, 0.22, 0.33}) {
    for (double degrees = 0; degrees <= 30; degrees += 2.5) {
      Panel plain = unbreakable(rectangle(0, 0, 40, 20), ratio);
      plain.finishes = {{.region = rectangle(-99, -99, 99, 99), .flaws_per_mm = 8, .median_depth = 0.01, .spread = 0}};
      Panel rimmed = plain, cracked = plain;
      rimmed.built_in = compressed_rim(plain.outline, rectangle(2, 2, 38, 18), 1000);
      Sheet at_rest = turned_test(rimmed, degrees, {}, {});
      Polygon corners = turned_polygon(plain.outline, degrees);
      EXPECT(most_tension(at_rest) < (ratio < 0.3 ? 45 : 135) && most_tension(at_rest, corners, 3) < 0.01);

      double push = -38 * 1000 / 72'000.0;
      std::vector<Grip> deep_clamps = strip_clamps;
      deep_clamps[0].region = rectangle(-1, -1, 2, 21);
      deep_clamps[1].region = rectangle(38, -1, 41, 21);
      Sheet shallow = turned_test(plain, degrees, {push}), deep = turned_test(plain, degrees, {push}, deep_clamps);
      EXPECT(most_tension(shallow) < (ratio < 0.3 ? 375 : 705) && most_tension(deep) < 0.01);

      cracked.flaws = {{{{20, -1}, {20, 1}}, 0}};
      Sheet pushed = turned_test(cracked, degrees, {push * 36 / 38}, deep_clamps);
      EXPECT(most_tension(pushed) < 450 && most_tension(pushed, {turned({20, 0}, degrees)}, 3) < 0.01);
    }
  }
}

int main() {
  compressed_skins_hold_a_flaw_shut_until_a_pull_overcomes_them();
  a_push_opens_no_flaw_at_any_slope();
  a_flaw_that_was_pressed_shut_still_opens_at_its_tension();
  a_strip_is_crushed_as_it_is_with_no_fine_flaw();
  a_scratched_bond_is_crushed_as_it_is_with_no_fine_flaw();
  a_ground_cover_glass_with_a_compressed_rim_stays_whole();
  compression_only_pulls_on_flaws_near_corners_cracks_and_shallow_grips();
}
