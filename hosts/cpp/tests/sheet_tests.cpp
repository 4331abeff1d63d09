// Tests the built library as a C++ program sees it, at sizes where theory applies.
#include <algorithm>
#include <future>

#include "cover_glass.hpp"
#include "turned.hpp"

static Panel plate(double width, double height, double weibull_modulus = INFINITY, int64_t seed = 0) {
  return {.outline = rectangle(0, 0, width, height),
          .glass = {.thickness = 0.5, .youngs_modulus = 70'000, .poissons_ratio = 0.22, .strength = 100,
                    .weibull_modulus = weibull_modulus, .seed = seed},
          .spacing = 1};
}

static void a_flawed_plate_parts_in_two() {
  Panel panel = plate(40, 20);
  panel.flaws = {{{{20, -1}, {20, 4}}, 0}};
  Sheet sheet(panel, end_grips(40, 20, crack_Hold_clamp), {pull(1)});
  EXPECT(!sheet.first_failure() && sheet.fragments().pieces.size() == 1);
  EXPECT(sheet.run() && sheet.is_settled() && sheet.load() == 1);

  Break first = *sheet.first_failure();
  EXPECT(std::hypot(first.at.x - 20, first.at.y - 4) < 1);
  EXPECT(sheet.bonds()[first.bond].state == crack_BondState_broken);
  EXPECT(sheet.cracks().size() == 1 && sheet.cracks()[0].paths[0].back().y > 19.5);

  Fragments fragments = sheet.fragments();
  EXPECT(fragments.pieces.size() == 2 && fragments.of_point.size() == sheet.points().size());
  EXPECT(is_near(fragments.pieces[0].area + fragments.pieces[1].area, 800, 0.01));
  EXPECT(is_near(sheet.displacements().back().x, 1, 1e-9) && std::abs(sheet.grips()[1].force_x) < 1e-3);
  EXPECT(std::ranges::max(sheet.stresses()) < 1e-3);
}

static void each_hole_takes_its_own_points() {
  Panel panel = plate(10, 7);
  panel.holes = {rectangle(1, 2, 4, 5), rectangle(6, 2, 8, 5)};
  EXPECT(Sheet(panel, {}, {}).points().size() == 10 * 8 - 3 * 4 - 2 * 4);
}

static void each_zone_stresses_its_own_bonds() {
  Panel panel = plate(10, 6);
  panel.spacing = 0.4;
  panel.built_in = {{rectangle(0, 0, 10, 2), {.xx = 30, .yy = 0, .xy = 0}},
                    {rectangle(0, 4, 10, 6), {.xx = 50, .yy = 20, .xy = 10}}};
  Sheet sheet(panel, {}, {});
  EXPECT(!sheet.is_settled());

  // A bond along x is stretched by xx - 0.22 yy, and sheared by (1 - 3 * 0.22) xy.
  double half = (50 - 0.22 * 20) / 2, upper = half + std::hypot(half, 0.34 * 10);
  auto bonds = sheet.bonds();
  auto points = sheet.points();
  auto stresses = sheet.stresses();
  for (size_t bond = 0; bond < bonds.size(); bond++) {
    if (bonds[bond].link.direction != crack_Direction_east) continue;
    double y = points[bonds[bond].link.from].y;
    EXPECT(std::abs(stresses[bond] - (y < 2 ? 30 : y < 4 ? 0 : upper)) < 1e-9);
  }
  EXPECT(sheet.step() == crack_Step_relaxed && sheet.is_settled());
}

static void each_grip_follows_its_own_poses() {
  Panel panel = plate(10, 6);
  panel.spacing = 0.4;
  Grip roller = {rectangle(-1, -1, 1, 7), crack_Hold_y_only, {0, 0}};
  Grip clamp = {rectangle(9, -1, 11, 7), crack_Hold_clamp, {12, 1}};
  Sheet sheet(panel, {roller, clamp}, {pull(1e-3), {{0, 1e-4, 0}, {2e-3, 3e-4, 5e-5}}});
  EXPECT(sheet.step() == crack_Step_loaded && sheet.load() == 1 && sheet.grips()[1].pose.x == 1e-3);
  EXPECT(sheet.run() && sheet.load() == 2 && sheet.breaks().empty());

  auto points = sheet.points();
  auto moved = sheet.displacements();
  for (size_t point = 0; point < points.size(); point++) {
    auto [x, y] = points[point];
    if (x > 9) EXPECT(distance(moved[point], {2e-3 - 5e-5 * (y - 1), 3e-4 + 5e-5 * (x - 12)}) < 1e-15);
    if (x < 1) EXPECT(is_near(moved[point].y, 1e-4, 1e-12) && moved[point].x > 1e-3);
  }
}

// It breaks in its second stage, from both tips of one flaw and at a scratch elsewhere.
static Panel scarred_plate() {
  Panel panel = plate(16, 8, 8, 3);
  panel.spacing = 0.4;
  panel.flaws = {{{{9, 3}, {9, 5}}, 0}, {{{3, 3.9}, {3, 4.1}}, 0.01}};
  return panel;
}

static void each_break_records_the_sheet_as_it_was() {
  Sheet sheet(scarred_plate(), end_grips(16, 8, crack_Hold_clamp), {pull(0), {{0, 0, 0}, {1, 0.2, 0.01}}});
  auto bonds = sheet.bonds();
  auto points = sheet.points();
  std::vector<Break> expected;
  while (true) {
    double load = sheet.load();
    auto stresses = sheet.stresses();
    auto grips = sheet.grips();
    crack_Step step = sheet.step();
    EXPECT(step != crack_Step_unsettled);
    if (step == crack_Step_finished) break;
    if (step != crack_Step_broke) continue;

    int64_t bond = sheet.breaks().back().bond;
    EXPECT(1 < load && load < 2 && stresses[bond] > bonds[bond].strength);
    EXPECT(sheet.bonds()[bond].state == crack_BondState_broken);
    Point from = points[bonds[bond].link.from], to = points[bonds[bond].link.to];
    Point middle = {(from.x + to.x) / 2, (from.y + to.y) / 2};
    expected.push_back({.bond = bond, .at = middle, .load = load, .stress = stresses[bond], .grips = grips});
  }

  auto breaks = sheet.breaks();
  EXPECT(expected.size() > 20 && breaks.size() == expected.size());
  for (size_t index = 0; index < breaks.size(); index++) EXPECT(are_same(breaks[index], expected[index]));
  EXPECT(are_same(*sheet.first_failure(), expected[0]));
}

static void cracks_and_fragments_measure_what_they_list() {
  Sheet sheet(scarred_plate(), end_grips(16, 8, crack_Hold_clamp), {pull(1)});
  EXPECT(sheet.run());
  auto breaks = sheet.breaks();
  auto cracks = sheet.cracks();
  EXPECT(cracks.size() >= 2 && cracks[0].breaks[0] == 0 && cracks[1].paths.size() >= 2);
  size_t listed = 0;
  for (const Crack &crack : cracks) {
    double length = 0;
    for (const auto &path : crack.paths) {
      for (size_t end = 1; end < path.size(); end++) {
        length += distance(path[end - 1], path[end]);
        Point middle = {(path[end - 1].x + path[end].x) / 2, (path[end - 1].y + path[end].y) / 2};
        auto is_here = [&](int64_t index) { return distance(breaks[index].at, middle) < 1e-9; };
        EXPECT(std::ranges::count_if(crack.breaks, is_here) == 1);
      }
    }
    EXPECT(is_near(crack.length, length, 1e-12));
    listed += crack.breaks.size();
  }
  EXPECT(listed == breaks.size());

  auto points = sheet.points();
  Fragments fragments = sheet.fragments();
  EXPECT(fragments.pieces.size() >= 2);
  double area = 0;
  for (int64_t index = 0; const crack_Piece &piece : fragments.pieces) {
    EXPECT(std::ranges::count(fragments.of_point, index) == piece.point_count);
    Point center = {0, 0};
    for (size_t point = 0; point < points.size(); point++) {
      if (fragments.of_point[point] != index) continue;
      center.x += points[point].x / piece.point_count;
      center.y += points[point].y / piece.point_count;
    }
    EXPECT(distance(center, piece.center) < 1e-9);
    area += piece.area;
    index++;
  }
  EXPECT(is_near(area, 16 * 8, 0.01));
}

// The stress intensity of an edge crack, for each MPa of pull (Tada, Paris and Irwin).
static double intensity(double depth, double width) {
  double x = depth / width;
  return std::sqrt(std::numbers::pi * depth) * (1.12 + x * (-0.231 + x * (10.55 + x * (-21.72 + x * 30.39))));
}

// The stress intensity at which a flaw of this many rows first fails, over the strength and the root
// of the spacing. It goes `beyond` more rows, which is too little to reach the next row of points.
static double first_toughness(double rows, double beyond) {
  const double row = std::sqrt(3.0) / 2, height = 100 * row;
  Panel panel = plate(200, height);
  panel.flaws = {{{{100, -1}, {100, (rows + beyond) * row}}, 0}};

  // A pin at each end lets the plate turn, as the formula assumes.
  std::vector<Grip> pins;
  for (double x : {10, 190}) pins.push_back({circle({x, height / 2}, 1), crack_Hold_x_only, {x, height / 2}});
  Sheet sheet(panel, pins, {pull(1e-3)});
  EXPECT(sheet.run());

  // The pins would tear out first, so scale the load by the stress at the flaw's tip.
  double tip_stress = 0;
  auto bonds = sheet.bonds();
  auto points = sheet.points();
  auto stresses = sheet.stresses();
  for (size_t bond = 0; bond < bonds.size(); bond++) {
    if (std::abs(points[bonds[bond].link.from].x - 100) < 5) tip_stress = std::max(tip_stress, stresses[bond]);
  }
  return sheet.grips()[1].force_x / (height * 0.5) / tip_stress * intensity(rows * row, height);
}

// ACCURACY.md gives the numbers in this test and the next five. The second flaw also cuts the slanted
// bond that shares the load at the first one's tip.
static void each_kind_of_tip_first_fails_at_its_own_stress_intensity() {
  for (double rows : {8, 16, 32}) {
    EXPECT(is_near(first_toughness(rows, 0), 1.44, 0.02));
    EXPECT(is_near(first_toughness(rows, 0.3), 0.97, 0.02));
  }
}

struct Forces {
  double first, peak;
};

// Pulls apart a strip with an open flaw in its lower edge. The whole test is turned against the
// lattice by `degrees`.
static Forces break_strip(double x, double depth, double degrees = 0, double ratio = 0.22) {
  Panel panel = strip();
  panel.flaws[0].line = {{x, -1}, {x, depth}};
  panel.glass.poissons_ratio = ratio;
  Sheet sheet = turned_test(panel, degrees, {0.2});
  EXPECT(sheet.run() && distance(sheet.first_failure().value().at, turned({x, depth}, degrees)) < 0.75);

  std::vector<double> forces;
  for (const Break &entry : sheet.breaks()) forces.push_back(pull_at(entry, degrees));
  return {forces[0], std::ranges::max(forces)};
}

static void moving_a_flaw_a_little_can_take_a_third_off_its_first_failure() {
  Forces middle = break_strip(20.0, 3), moved = break_strip(20.1, 3);
  EXPECT(is_near(middle.first, 66.8, 0.002) && middle.peak == middle.first);
  EXPECT(is_near(moved.first, 44.7, 0.002) && is_near(moved.peak, 62.5, 0.002));
}

// The tips cover one repeat of the lattice, in x and in depth.
static void the_peak_depends_little_on_where_a_tip_lies() {
  double reference = break_strip(20.0, 3).peak * intensity(3, 20);
  int held = 0, ran = 0;
  for (double x : {20.0, 20.1, 20.2, 20.3, 20.4}) {
    for (double depth : {2.7, 2.9, 3.1, 3.3, 3.5}) {
      Forces forces = break_strip(x, depth);
      EXPECT(is_near(forces.peak * intensity(depth, 20), reference, 0.1));
      EXPECT(forces.first == forces.peak || is_near(forces.first / forces.peak, 0.715, 0.02));
      (forces.first == forces.peak ? ran : held)++;
    }
  }
  EXPECT(held >= 8 && ran >= 8);
}

// At 30 and 90 degrees the flaw runs along bonds, and at 60 it crosses them squarely again.
static void a_flaw_that_runs_along_bonds_bears_a_quarter_less() {
  auto mean_peak = [](double degrees) {
    double total = 0;
    for (double depth : {5.8, 6.0, 6.2}) total += break_strip(14 + depth, depth, degrees).peak;
    return total / 3;
  };
  double across = mean_peak(0);
  EXPECT(is_near(mean_peak(15) / across, 0.86, 0.02) && is_near(mean_peak(60) / across, 1, 0.001));
  for (double degrees : {30, 90}) EXPECT(is_near(mean_peak(degrees) / across, 0.74, 0.02));
}

static void the_toughness_only_holds_for_the_usual_poissons_ratios() {
  auto peak = [](double ratio) { return break_strip(20.0, 3, 0, ratio).peak; };
  for (double ratio : {0.2, 0.25, 0.3}) EXPECT(is_near(peak(ratio), 66.8, 0.025));
  EXPECT(is_near(peak(0.17), 0.95 * 66.8, 0.01) && is_near(peak(0.1), 0.85 * 66.8, 0.01));
}

static void a_scratch_in_the_left_edge_bears_half_as_much_again() {
  Panel level = plate(80, 40), upright = plate(40, 80);
  level.flaws = {{{{40, -1}, {40, 0.6}}, 0.5}};
  upright.flaws = {{{{-1, 40.2}, {0.8, 40.2}}, 0.5}};
  std::vector<Grip> grips = {{rectangle(-1, -1, 41, 1), crack_Hold_y_only, {20, 0}},
                             {rectangle(-1, 79, 41, 81), crack_Hold_y_only, {20, 80}}};
  Sheet along_x(level, end_grips(80, 40, crack_Hold_x_only), {pull(1)});
  Sheet along_y(upright, grips, {{{0, 0, 0}, {0, 1, 0}}});
  Break bottom = first_failure(along_x), left = first_failure(along_y);
  EXPECT(distance(bottom.at, {40, 0}) < 1 && distance(left.at, {0, 40}) < 1);
  EXPECT(is_near(left.grips[1].force_y / bottom.grips[1].force_x, 1.48, 0.01));
}

static void a_strip_comes_to_rest_before_it_is_gripped() {
  struct Case {
    double tension, top, load, force;
  };
  for (auto [tension, top, load, force] : {Case{0, 21, 0.018636, 66.8}, Case{30, 21, 0.018636, 66.8},
                                           Case{8, 5, 0.010860, 38.9}, Case{-8, 5, 0.026413, 94.6}}) {
    Sheet sheet(strip(tension, top), strip_clamps, {pull(0.2)});
    EXPECT(sheet.run() && first_fails_at_tip(sheet, load, force));
  }
}

static void built_in_stress_breaks_the_same_bonds_with_clamps_as_without() {
  Sheet clamped(strip(20, 5), strip_clamps, {}), loose(strip(20, 5), {}, {});
  EXPECT(clamped.run() && loose.run());
  EXPECT(clamped.breaks().size() == 13 && clamped.fragments().pieces.size() == 1);
  EXPECT(std::ranges::equal(clamped.breaks(), loose.breaks(), {}, &Break::bond, &Break::bond));
  for (const Break &entry : clamped.breaks()) {
    EXPECT(entry.load == 0 && are_same(entry.grips[0], {}) && are_same(entry.grips[1], {}));
  }
}

static void clamps_that_stay_where_they_closed_bear_no_force() {
  Sheet sheet(strip(8, 5), strip_clamps, {pull(0), pull(0.2)});
  EXPECT(sheet.step() == crack_Step_relaxed && sheet.step() == crack_Step_loaded && sheet.load() == 1);
  for (const Reading &grip : sheet.grips()) {
    EXPECT(std::hypot(grip.force_x, grip.force_y) < 1e-6 && std::abs(grip.moment) < 1e-5);
  }
  EXPECT(sheet.run() && first_fails_at_tip(sheet, 0.010860, 38.9, 1));
}

static void a_long_pull_fails_the_same_at_a_tight_tolerance() {
  crack_Limits limits = crack_Limits_standard();
  limits.tolerance = 1e-12;
  Sheet sheet(strip(), strip_clamps, {pull(1)}, limits);
  EXPECT(sheet.run() && first_fails_at_tip(sheet, 0.0037273, 66.8) && sheet.breaks().size() == 78);
  auto pieces = sheet.fragments().pieces;
  EXPECT(pieces.size() == 2 && pieces[0].point_count == 1840 && pieces[1].point_count == 1840);
}

// Once the strip has parted, it may or may not settle at the stage's end.
static void a_pull_of_any_length_fails_the_same() {
  for (double far : {1e5, 1e20, 1e300}) {
    Sheet sheet(strip(), strip_clamps, {pull(far)});
    EXPECT(sheet.run() == (sheet.load() == 1));
    EXPECT(first_fails_at_tip(sheet, 0.0037273 / far, 66.8) && sheet.breaks().size() == 78);
    EXPECT(sheet.fragments().pieces.size() == 2);
  }
}

static void an_untouched_triangle_is_one_piece() {
  Panel panel = {.outline = {{9, 8}, {40, 3}, {20, 18}}, .glass = strip().glass, .spacing = 0.5};
  Sheet sheet(panel, {}, {});
  EXPECT(sheet.run() && sheet.points().size() == 842 && sheet.fragments().pieces.size() == 1);
}

static void a_point_that_flaws_cut_loose_is_a_fragment() {
  Panel panel = strip();
  Polygon square = rectangle(19.9, 9.9, 20.4, 10.4);
  panel.flaws.clear();
  for (int side = 0; side < 4; side++) panel.flaws.push_back({{square[side], square[(side + 1) % 4]}, 0});
  Sheet sheet(panel, strip_clamps, {});
  EXPECT(sheet.run());
  auto pieces = sheet.fragments().pieces;
  EXPECT(pieces.size() == 2 && pieces[0].point_count == 3679 && pieces[1].point_count == 1);
}

static void a_drilled_plate_fails_at_the_side_of_its_hole() {
  Panel panel = plate(100, 80);
  panel.holes = {circle({50, 40}, 12)};
  Sheet sheet(panel, end_grips(100, 80, crack_Hold_x_only), {pull(1)});
  Break first = first_failure(sheet);
  EXPECT(std::abs(first.at.x - 50) < 4 && is_near(std::abs(first.at.y - 40), 12, 0.1));
}

// The hole's edge is stepped, so the lattice only matches Kirsch's solution some spacings away from it.
static void the_strain_beside_a_hole_is_kirschs() {
  Panel panel = plate(400, 320);
  panel.holes = {circle({200, 160}, 24)};
  Sheet sheet(panel, end_grips(400, 320, crack_Hold_x_only), {pull(0.01)});
  EXPECT(sheet.run());
  double pull_stress = sheet.grips()[1].force_x / (320 * 0.5);
  auto points = sheet.points();
  auto moved = sheet.displacements();
  int compared = 0;
  for (const crack_Bond &bond : sheet.bonds()) {
    Point from = points[bond.link.from];
    double radius = from.y - 160, square = 24 * 24 / (radius * radius);
    bool is_above_hole = from.x > 199 && from.x < 200 && radius > 30 && radius < 60;
    if (!is_above_hole || bond.link.direction != crack_Direction_east) continue;
    double along = 1 + square / 2 + 1.5 * square * square, across = 1.5 * (square - square * square);
    double strain = moved[bond.link.to].x - moved[bond.link.from].x;

    // The solution is for an endless plate, and one of this width has about 2.5% more.
    EXPECT(is_near(70'000 * strain / pull_stress, 1.025 * (along - 0.22 * across), 0.02));
    compared++;
  }
  EXPECT(compared > 30);
}

static std::vector<int64_t> broken_bonds(int64_t seed) {
  Panel panel = plate(30, 15, 5, seed);
  panel.built_in = {{rectangle(0, 5, 30, 10), {20, 0, 0}}};
  Sheet sheet(panel, end_grips(30, 15, crack_Hold_clamp), {pull(1)});
  EXPECT(sheet.run());
  std::vector<int64_t> bonds;
  for (const Break &entry : sheet.breaks()) bonds.push_back(entry.bond);
  return bonds;
}

static void a_seed_gives_the_same_cracks_on_any_thread() {
  std::vector<std::future<std::vector<int64_t>>> runs;
  for (int seed = 0; seed < 4; seed++) runs.push_back(std::async(std::launch::async, broken_bonds, seed));
  for (int seed = 0; seed < 4; seed++) EXPECT(runs[seed].get() == broken_bonds(seed));
  EXPECT(broken_bonds(0) != broken_bonds(1));
}

static void a_bad_panel_is_refused_with_its_reason() {
  Panel panel = plate(10, 10);
  panel.flaws = {{{{5, -1}, {5, 2}}, 0}, {{{5, -1}, {5, 2}}, NAN}};
  try {
    Sheet sheet(panel, {}, {});
    EXPECT(!"it was accepted");
  } catch (const Refused &refused) {
    EXPECT(refused.problem.part == crack_Part_flaw && refused.problem.index == 1);
    EXPECT(std::string(refused.what()) == "flaw 1 has a number that's out of range");
  }
}

static void an_unsettled_sheet_says_so() {
  crack_Limits limits = crack_Limits_standard();
  limits.tolerance = 1e-30;
  Sheet sheet(plate(10, 10), end_grips(10, 10, crack_Hold_clamp), {pull(1)}, limits);
  EXPECT(!sheet.run() && sheet.load() == 0 && sheet.breaks().empty());
}

static void the_demos_straight_edges_are_level_and_upright() {
  Polygon outline = cover_glass(1, 1).outline;
  auto has_edge = [&](Point from, Point to) {
    for (size_t corner = 0; corner < outline.size(); corner++) {
      if (distance(outline[corner], from) == 0) return distance(outline[(corner + 1) % outline.size()], to) == 0;
    }
    return false;
  };
  EXPECT(has_edge({6, 0}, {144, 0}) && has_edge({150, 6}, {150, 54}));
  EXPECT(has_edge({144, 60}, {6, 60}) && has_edge({0, 54}, {0, 6}));
}

// Each corner of the outline is on one of the four arcs, and no part of an arc is missing.
static void the_demos_corners_are_whole_quarter_circles() {
  Polygon outline = cover_glass(1, 1).outline;
  auto center_of = [](Point at) { return Point{at.x < 75 ? 6.0 : 144.0, at.y < 30 ? 6.0 : 54.0}; };
  double curved = 0;
  for (size_t corner = 0; corner < outline.size(); corner++) {
    Point at = outline[corner], next = outline[(corner + 1) % outline.size()];
    EXPECT(is_near(distance(at, center_of(at)), 6, 1e-12) && std::abs(at.x - 75) >= 69 && std::abs(at.y - 30) >= 24);
    if (distance(center_of(at), center_of(next)) == 0) curved += distance(at, next);
  }
  EXPECT(is_near(curved, 2 * std::numbers::pi * 6, 1e-3));
}

int main() {
  a_flawed_plate_parts_in_two();
  each_hole_takes_its_own_points();
  each_zone_stresses_its_own_bonds();
  each_grip_follows_its_own_poses();
  each_break_records_the_sheet_as_it_was();
  cracks_and_fragments_measure_what_they_list();
  each_kind_of_tip_first_fails_at_its_own_stress_intensity();
  moving_a_flaw_a_little_can_take_a_third_off_its_first_failure();
  the_peak_depends_little_on_where_a_tip_lies();
  a_flaw_that_runs_along_bonds_bears_a_quarter_less();
  the_toughness_only_holds_for_the_usual_poissons_ratios();
  a_scratch_in_the_left_edge_bears_half_as_much_again();
  a_strip_comes_to_rest_before_it_is_gripped();
  built_in_stress_breaks_the_same_bonds_with_clamps_as_without();
  clamps_that_stay_where_they_closed_bear_no_force();
  a_long_pull_fails_the_same_at_a_tight_tolerance();
  a_pull_of_any_length_fails_the_same();
  an_untouched_triangle_is_one_piece();
  a_point_that_flaws_cut_loose_is_a_fragment();
  a_drilled_plate_fails_at_the_side_of_its_hole();
  the_strain_beside_a_hole_is_kirschs();
  a_seed_gives_the_same_cracks_on_any_thread();
  a_bad_panel_is_refused_with_its_reason();
  an_unsettled_sheet_says_so();
  the_demos_corners_are_whole_quarter_circles();
  the_demos_straight_edges_are_level_and_upright();
}
