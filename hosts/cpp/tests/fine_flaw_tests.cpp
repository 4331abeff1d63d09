// Tests toughness and fine flaws in the built library.
#include "turned.hpp"

static int64_t breaks_naming_flaws(const Sheet &sheet) {
  return std::ranges::count_if(sheet.breaks(), [](const Break &entry) { return entry.fine_flaw.has_value(); });
}

static void a_flawless_tough_strip_holds() {
  Sheet sheet(tough_strip(), strip_clamps, {pull(0.2)});
  EXPECT(sheet.run() && sheet.breaks().empty() && std::abs(sheet.grips()[1].force_x - 3750) <= 1);
  for (const crack_Bond &bond : sheet.bonds()) EXPECT(bond.strength == 1000 && is_near(bond.tip_strength, 23.29, 2e-4));
}

static void an_open_flaw_runs_at_the_toughness() {
  Panel panel = tough_strip();
  panel.flaws = {{{{20, -1}, {20, 3}}, 0}};
  Sheet sheet(panel, strip_clamps, {pull(0.2)});
  EXPECT(sheet.run() && first_fails_at_tip(sheet, 0.018638, 66.8) && sheet.breaks().size() == 78);
  auto pieces = sheet.fragments().pieces;
  EXPECT(pieces.size() == 2 && pieces[0].point_count == 1840 && pieces[1].point_count == 1840);

  panel.flaws = {{{{20.1, -1}, {20.1, 3}}, 0}};
  Sheet moved(panel, strip_clamps, {pull(0.2)});
  EXPECT(moved.run());
  std::vector<double> forces;
  for (const Break &entry : moved.breaks()) forces.push_back(entry.grips[1].force_x);
  EXPECT(is_near(forces.at(0), 44.7, 0.001) && is_near(std::ranges::max(forces), 62.5, 0.001));
  EXPECT(breaks_naming_flaws(sheet) == 0 && breaks_naming_flaws(moved) == 0);
}

static Break first_failure_of_strip(const Panel &panel) {
  Sheet sheet(panel, strip_clamps, {pull(0.2)});
  return first_failure(sheet);
}

static void a_fine_flaw_opens_at_its_tension_at_any_spacing() {
  for (double spacing : {1.0, 0.5, 0.25}) {
    Panel panel = finely_flawed_strip(spacing);
    Sheet sheet(panel, strip_clamps, {pull(0.2)});
    EXPECT(sheet.run() && sheet.fine_flaws().size() == 1 && is_near(sheet.fine_flaws()[0].opening_tension, 119.5, 4e-4));
    Break first = sheet.first_failure().value();
    EXPECT(is_near(first.grips[1].force_x, 1195, 0.03) && first.fine_flaw == 0 && first.bond == sheet.fine_flaws()[0].bond);
    EXPECT(breaks_naming_flaws(sheet) == 1 && sheet.fragments().pieces.size() == 2);

    panel.glass.weibull_modulus = 15;
    EXPECT(are_same(first_failure_of_strip(panel), first));
    EXPECT(is_near(first_failure_of_strip(finely_flawed_strip(spacing, 0.04)).grips[1].force_x, 597, 0.03));
  }
}

static void a_fine_flaw_opens_at_its_tension_in_a_turned_strip() {
  for (double spacing : {1.0, 0.5}) {
    EXPECT(is_near(opening_force(finely_flawed_strip(spacing), 90), 1195, 0.03));
    for (double degrees : {3, 15, 45}) EXPECT(is_near(opening_force(finely_flawed_strip(spacing), degrees), 1195, 0.15));
  }
}

// The lattice repeats every 60 degrees, and is its own mirror image.
static void a_fine_flaw_opens_at_its_tension_at_any_slope_in_any_glass() {
  Panel panel = finely_flawed_strip(1);
  for (double ratio : {0.0, 0.22, 0.33}) {
    panel.glass.poissons_ratio = ratio;
    for (double x = 17; x < 23; x += 0.9) {
      panel.fine_flaws[0].at.x = x;
      for (double degrees : {0, 90, 180, 270}) EXPECT(is_near(opening_force(panel, degrees), 1195, 0.03));
      for (double degrees = 0.5; degrees < 30; degrees += 2) EXPECT(is_near(opening_force(panel, degrees), 1195, 0.15));
    }
  }
}

static void the_deepest_fine_flaw_is_the_origin() {
  Panel panel = tough_strip();
  panel.fine_flaws = {{{15, 0}, 0.01}, {{25, 20}, 0.015}, {{25, 20}, 0.02}, {{25, 20}, 0.02}};
  Sheet sheet(panel, strip_clamps, {pull(0.2)});
  EXPECT(sheet.run() && sheet.fine_flaws().size() == 4 && breaks_naming_flaws(sheet) == 1);
  EXPECT(is_near(sheet.first_failure()->grips[1].force_x, 845, 0.03) && sheet.first_failure()->fine_flaw == 2);
}

static void built_in_compression_holds_a_fine_flaw_shut() {
  Panel panel = finely_flawed_strip();
  panel.built_in = compressed_edges(4, 100);
  EXPECT(is_near(opening_force(panel, 0), 1800, 0.03));
}

static bool is_refused(const Panel &panel, const std::string &reason) {
  try {
    Sheet sheet(panel, strip_clamps, {pull(0.2)});
    return false;
  } catch (const Refused &refused) {
    return refused.what() == reason;
  }
}

static void a_bad_fine_flaw_is_refused() {
  Panel panel = finely_flawed_strip();
  panel.glass.toughness = 0;
  EXPECT(is_refused(panel, "fine flaw 0 needs the glass to have a toughness"));
  panel.glass.toughness = -1;
  EXPECT(is_refused(panel, "the glass has a number that's out of range"));
  EXPECT(is_refused(finely_flawed_strip(0.5, 0.6), "fine flaw 0 has a number that's out of range"));

  panel = finely_flawed_strip();
  panel.fine_flaws[0].at = {20, 10};
  EXPECT(is_refused(panel, "fine flaw 0 misses the glass's edge"));
  panel.fine_flaws[0].at = {20, -0.3};
  EXPECT(distance(Sheet(panel, {}, {}).fine_flaws().at(0).at, {20, 0}) == 0);
}

static Panel finished_strip(int64_t seed, double spacing = 0.5) {
  Panel panel = tough_strip(spacing);
  panel.glass.seed = seed;
  panel.finishes = {{.region = rectangle(15, -1, 25, 1), .flaws_per_mm = 10, .median_depth = 0.01, .spread = 0.4}};
  return panel;
}

static double median(std::vector<double> values) {
  std::ranges::sort(values);
  return (values[(values.size() - 1) / 2] + values[values.size() / 2]) / 2;
}

static void strips_with_one_finish_fail_at_their_deepest_flaws() {
  std::vector<double> counts, depths, forces;
  for (int seed = 1; seed <= 200; seed++) {
    Sheet sheet(finished_strip(seed), strip_clamps, {pull(0.2)});
    double least = INFINITY;
    for (const PlacedFlaw &flaw : sheet.fine_flaws()) {
      EXPECT(flaw.at.y == 0 && 15 <= flaw.at.x && flaw.at.x <= 25 && flaw.finish == 0);
      depths.push_back(flaw.depth);
      least = std::min(least, flaw.opening_tension);
    }
    counts.push_back(sheet.fine_flaws().size());
    Break first = first_failure(sheet);
    EXPECT(first.fine_flaw && is_near(first.grips[1].force_x, 10 * least, 0.03));
    forces.push_back(first.grips[1].force_x);
  }

  double mean = 0, variance = 0;
  for (double depth : depths) mean += std::log(depth) / depths.size();
  for (double depth : depths) variance += std::pow(std::log(depth) - mean, 2) / depths.size();
  EXPECT(std::ranges::min(counts) < std::ranges::max(counts) && is_near(depths.size() / 200.0, 100, 0.03));
  EXPECT(is_near(median(depths), 0.01, 0.02) && is_near(std::sqrt(variance), 0.4, 0.025));
  EXPECT(is_near(median(forces), 730, 0.05));
}

static bool are_same(const std::vector<PlacedFlaw> &a, const std::vector<PlacedFlaw> &b) {
  return std::ranges::equal(a, b, [](auto &x, auto &y) { return distance(x.at, y.at) == 0 && x.depth == y.depth; });
}

static void a_seeds_flaws_outlast_the_spacing_the_grips_and_a_notch() {
  auto flaws = Sheet(finished_strip(1), strip_clamps, {pull(0.2)}).fine_flaws();
  for (double spacing : {1.0, 0.5, 0.25}) {
    EXPECT(are_same(Sheet(finished_strip(1, spacing), {}, {}).fine_flaws(), flaws));
  }

  Panel panel = finished_strip(1);
  panel.holes = {circle({20, 0}, 2)};
  auto notched = Sheet(panel, {}, {}).fine_flaws();
  auto is_at_notch = [](const PlacedFlaw &flaw) { return 18 <= flaw.at.x && flaw.at.x <= 22; };
  for (const PlacedFlaw &flaw : notched) {
    if (is_at_notch(flaw)) EXPECT(is_near(distance(flaw.at, {20, 0}), 2, 0.002) && 0 < flaw.at.y && flaw.at.y < 1);
  }
  EXPECT(std::erase_if(flaws, is_at_notch) > 0 && std::erase_if(notched, is_at_notch) > 0);
  EXPECT(!flaws.empty() && are_same(notched, flaws));

  panel.finishes[0].spread = 0;
  for (const PlacedFlaw &flaw : Sheet(panel, {}, {}).fine_flaws()) EXPECT(flaw.depth == 0.01);
}

static void a_bad_finish_is_refused() {
  Panel inland = finished_strip(1), dense = inland, deep = inland;
  inland.finishes[0].region = rectangle(15, 5, 25, 15);
  dense.finishes[0].flaws_per_mm = 200'000;
  deep.finishes[0].median_depth = 0.5;
  EXPECT(is_refused(inland, "finish 0 misses the glass's edge"));
  EXPECT(is_refused(dense, "finish 0 brings the expected number of flaws beyond max_points"));
  EXPECT(is_refused(deep, "finish 0 draws a flaw whose depth is zero or beyond the spacing"));
}

// A tenth of the compression relaxes away.
static void compression_that_is_two_spacings_deep_counts_at_any_slope() {
  Panel panel = finely_flawed_strip();
  panel.built_in = compressed_edges(1, 100);
  for (double degrees : {0, 3, 15, 27, 90}) EXPECT(is_near(opening_force(panel, degrees), 1195 + 900, 0.03));
}

// ACCURACY.md gives these means. Its ranges are wider, since they're from a larger sweep that no
// test repeats. The tension at the side of a hole in a wide plate is three times the pull.
static void a_fine_flaw_in_a_round_hole_opens_late() {
  struct Case {
    double radius, least, mean, most;
  };
  for (auto [radius, least, mean, most] : {Case{2, -0.11, 0.51, 0.95}, Case{4, -0.11, 0.34, 0.62}, Case{8, -0.20, 0.21, 0.43}}) {
    double height = 16 * radius + 20, width = 1.5 * height, total = 0;
    for (int degrees = 0; degrees <= 30; degrees += 6) {
      Panel panel = tough_strip(1);
      Point center = {width / 2 + 0.037 * degrees, height / 2 + 0.071 * degrees};
      panel.outline = rectangle(0, 0, width, height);
      panel.holes = {circle(center, radius)};
      panel.fine_flaws = {{{center.x, center.y + radius}, 0.01}};
      double force = opening_force(panel, degrees, end_grips(width, height, crack_Hold_clamp), 1);
      double error = 3 * force / (0.5 * height) / 119.5 - 1;
      EXPECT(least <= error && error <= most);
      total += error;
    }
    EXPECT(is_near(1 + total / 6, 1 + mean, 0.1));
  }
}

static void a_large_panel_places_ten_thousand_flaws() {
  Panel panel = tough_strip(0.096);
  panel.finishes = {{.region = panel.outline, .flaws_per_mm = 90, .median_depth = 0.005, .spread = 0.3}};
  Sheet sheet(panel, {}, {});
  EXPECT(sheet.points().size() > 100'000 && sheet.fine_flaws().size() > 10'000);
  for (const PlacedFlaw &flaw : sheet.fine_flaws()) EXPECT(flaw.bond.has_value());
}

static void a_shattered_panel_is_still_one_fragment() {
  Panel panel = tough_strip();
  panel.glass.strength = 3000;
  panel.built_in = {{rectangle(2, 2, 38, 18), {200, 200, 0}}};
  panel.flaws = {{{{20, 8}, {20, 12}}, 0}};
  Sheet sheet(panel, {}, {});
  EXPECT(sheet.run() && sheet.breaks().size() == 1116 && sheet.breaks().back().load == 0);
  auto pieces = sheet.fragments().pieces;
  EXPECT(pieces.size() == 1 && pieces[0].point_count == 3680);
}

static void a_sharp_notch_that_is_a_hole_ignores_the_toughness() {
  Panel notched = tough_strip(), cut = notched;
  notched.holes = {{{19.99, -1}, {20.01, -1}, {20, 3}}};
  cut.flaws = {{{{20, -1}, {20, 3}}, 0}};
  for (auto [panel, force] : {std::pair{notched, 2867.0}, {cut, 66.8}}) {
    Sheet sheet(panel, strip_clamps, {pull(0.2)});
    EXPECT(sheet.run() && sheet.breaks().size() == 78);
    Break first = sheet.first_failure().value();
    EXPECT(distance(first.at, {20.125, 3.288}) < 1e-3 && is_near(first.grips[1].force_x, force, 7e-4));
    auto pieces = sheet.fragments().pieces;
    EXPECT(pieces.size() == 2 && pieces[0].point_count == 1840 && pieces[1].point_count == 1840);
  }
}

static void a_rough_edge_changes_when_a_fine_flaw_opens() {
  auto opening_at = [](double x, double roughness) {
    Panel panel = tough_strip();
    Polygon teeth;
    for (int i = 1; i < 2000; i++) teeth.push_back({i / 50.0, i % 2 * roughness});
    panel.outline.insert(panel.outline.begin() + 1, teeth.begin(), teeth.end());
    panel.fine_flaws = {{{x, roughness / 2}, 0.01}};
    return std::lround(opening_force(panel, 0, strip_clamps, 0.4));
  };
  EXPECT(opening_at(20.01, 0.005) == 1223 && opening_at(20.03, 0.005) == 1599);
  EXPECT(opening_at(20.01, 0) == 1199 && opening_at(20.03, 0) == 1199);
}

static void of_several_mistakes_the_first_is_named() {
  Panel panel = tough_strip();
  panel.holes = {circle({100, 10}, 2)};
  panel.glass.toughness = -1;
  panel.fine_flaws = {{{20, 10}, 0.01}};
  std::vector<Grip> grips = strip_clamps;
  grips[1].region = rectangle(50, 0, 51, 20);
  auto is_refused_for = [&](crack_Part part, int64_t index) {
    try {
      Sheet sheet(panel, grips, {Stage{Pose{}}});
      return false;
    } catch (const Refused &refused) {
      return refused.problem.part == part && refused.problem.index == index;
    }
  };
  EXPECT(is_refused_for(crack_Part_hole, 0));
  panel.holes = {};
  EXPECT(is_refused_for(crack_Part_glass, 0));
  panel.glass.toughness = 0.75;
  EXPECT(is_refused_for(crack_Part_fine_flaw, 0));
  panel.fine_flaws[0].at = {20, 0};
  EXPECT(is_refused_for(crack_Part_grip, 1));
  grips = strip_clamps;
  EXPECT(is_refused_for(crack_Part_stage, 0));
}

int main() {
  a_flawless_tough_strip_holds();
  an_open_flaw_runs_at_the_toughness();
  a_fine_flaw_opens_at_its_tension_at_any_spacing();
  a_fine_flaw_opens_at_its_tension_in_a_turned_strip();
  a_fine_flaw_opens_at_its_tension_at_any_slope_in_any_glass();
  the_deepest_fine_flaw_is_the_origin();
  built_in_compression_holds_a_fine_flaw_shut();
  a_bad_fine_flaw_is_refused();
  strips_with_one_finish_fail_at_their_deepest_flaws();
  a_seeds_flaws_outlast_the_spacing_the_grips_and_a_notch();
  a_bad_finish_is_refused();
  compression_that_is_two_spacings_deep_counts_at_any_slope();
  a_fine_flaw_in_a_round_hole_opens_late();
  a_large_panel_places_ten_thousand_flaws();
  a_shattered_panel_is_still_one_fragment();
  a_sharp_notch_that_is_a_hole_ignores_the_toughness();
  a_rough_edge_changes_when_a_fine_flaw_opens();
  of_several_mistakes_the_first_is_named();
}
