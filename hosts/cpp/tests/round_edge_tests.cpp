// Tests fine flaws on curved edges, in the built library.
#include "turned.hpp"

// Its flaws open at 119.5 MPa. By Lamé's solution, the tension all round its edge is 0.195 times
// the compression in its middle.
static Panel disc(double radius, double compression, const Polygon &flaws, int corners = 64) {
  Panel panel = {.outline = circle({0, 0}, radius, corners),
                 .built_in = {{circle({0, 0}, radius / 2), {-compression, -compression, 0}}},
                 .glass = tough_strip().glass,
                 .spacing = 0.5};
  panel.glass.strength = 3000;
  for (Point at : flaws) panel.fine_flaws.push_back({at, 0.01});
  return panel;
}

static void a_flaw_in_a_disc_opens_beyond_its_tension() {
  for (const Panel &panel : {disc(10, 800, {{-8.66, -5}}), disc(20, 800, {{-16.87, 10.75}})}) {
    Sheet sheet(panel, {}, {});
    Break first = first_failure(sheet);
    EXPECT(first.load == 0 && first.fine_flaw == 0);
  }
}

static void a_flaw_in_a_disc_holds_short_of_its_tension() {
  Sheet sheet(disc(20, 430, {{19.18, -5.68}}), {}, {});
  EXPECT(sheet.run() && sheet.breaks().empty());
}

// A flaw changes no stress until it opens, so one sheet can try them all.
static void so_does_a_flaw_at_any_half_degree() {
  for (double radius : {10, 20, 40}) {
    for (int corners : {64, 1024}) {
      Sheet holding(disc(radius, 430, circle({0, 0}, radius, 720), corners), {}, {});
      EXPECT(holding.run() && holding.breaks().empty());

      Sheet opening(disc(radius, 800, circle({0, 0}, radius, 720), corners), {}, {});
      EXPECT(opening.step() == crack_Step_relaxed);
      std::vector<double> stresses = opening.stresses();
      for (const PlacedFlaw &flaw : opening.fine_flaws()) EXPECT(stresses[flaw.bond.value()] > flaw.bond_strength);
    }
  }
}

// The draws take the extremes of Poisson's ratio in turn.
static double ratio_of(int draw) { return draw % 3 == 0 ? 0 : draw % 3 == 1 ? 0.22 : 0.33; }

// It's about the origin, has both of its ends, and has 64 corners to the circle or more. They may be
// uneven, and any may be repeated.
static Polygon arc(double radius, double from, double to) {
  double most = 360 / (between(0, 1) < 0.5 ? 64 : between(64, 256)), least = between(0, 1) < 0.7 ? most : 0;
  Polygon corners;
  for (double degrees = from; degrees < to; degrees += between(least, most)) {
    corners.insert(corners.end(), between(0, 1) < 0.05 ? 2 : 1, turned({radius, 0}, degrees));
  }
  corners.push_back(turned({radius, 0}, to));
  return corners;
}

static Polygon any_circle(double radius) {
  double start = between(0, 360);
  Polygon corners = arc(radius, start, start + 360);
  if (between(0, 1) < 0.5) std::ranges::reverse(corners);
  return corners;
}

static void add_flaws(Panel &panel, double radius, double from, double to) {
  for (double degrees = from; degrees < to; degrees += 20 / radius) {
    panel.fine_flaws.push_back({turned({radius, 0}, degrees), 0.01});
  }
}

// Every flaw that's under tension opens within `errors` of it, and no other feels any.
struct Errors {
  double early, late;

  bool allow(double tension, double felt) const {
    bool is_right = tension > 0 ? early <= tension / felt - 1 && tension / felt - 1 <= late : felt < -1e-6 * tension;
    if (!is_right) std::fprintf(stderr, "a flaw under %g MPa feels %g\n", tension, felt);
    return is_right;
  }

  void expect(const Sheet &sheet, auto tension_at_radius) const {
    std::vector<double> felt = felt_tensions(sheet);
    std::vector<PlacedFlaw> flaws = sheet.fine_flaws();
    for (size_t flaw = 0; flaw < flaws.size(); flaw++) {
      EXPECT(allow(tension_at_radius(distance(flaws[flaw].at, {0, 0})), felt[flaw]));
    }
  }
};

// It has a hole unless `inner` is 0. By Lamé's solution, the tension at an edge is 1 - Poisson's
// ratio times what the built-in stress there has over its mean.
static void expect_of_ring(double inner, double outer, int draw, Errors errors) {
  Panel panel = unbreakable(any_circle(outer), ratio_of(draw));
  add_flaws(panel, outer, 0, 360);
  if (inner > 0) {
    panel.holes = {any_circle(inner)};
    add_flaws(panel, inner, 0, 360);
  }

  double middle = (inner + outer) / 2, share = (middle * middle - inner * inner) / (outer * outer - inner * inner);
  for (double stress : {-800, 800}) {
    panel.built_in = {{circle({0, 0}, middle, 256), {stress, stress, 0}}};
    Sheet sheet(panel, {}, {});
    EXPECT(sheet.run());
    errors.expect(sheet, [&](double radius) {
      return (1 - panel.glass.poissons_ratio) * stress * ((radius < middle) - share);
    });
  }
}

// Half of a ring stands on rollers, which bend it one way and then the other. The tension is Golovin's.
static void expect_of_arch(double inner, double outer, int draw, Errors errors) {
  Panel panel = unbreakable(arc(inner, 0, 180), ratio_of(draw));
  Polygon outside = arc(outer, 0, 180);
  panel.outline.insert(panel.outline.end(), outside.rbegin(), outside.rend());
  for (double radius : {inner, outer}) add_flaws(panel, radius, 45, 135);
  std::vector<Grip> rollers = {{rectangle(0, -1, outer + 1, 1), crack_Hold_y_only, {0, 0}},
                               {rectangle(-outer - 1, -1, 0, 1), crack_Hold_y_only, {0, 0}}};
  Sheet sheet(panel, rollers, {{{0, 0, 1e-3}, {0, 0, -1e-3}}, {{0, 0, -1e-3}, {0, 0, 1e-3}}});
  for (double load : {1, 2}) {
    EXPECT(sheet.run_to(load));
    double moment = sheet.grips()[0].moment / panel.glass.thickness, log = std::log(outer / inner);
    double span = outer * outer - inner * inner, norm = span * span - std::pow(2 * inner * outer * log, 2);
    errors.expect(sheet, [&](double radius) {
      return 4 * moment / norm * (2 * std::pow(radius < (inner + outer) / 2 ? outer : inner, 2) * log - span);
    });
  }
}

// ACCURACY.md gives the errors in this test, and those of tighter curves and round corners.
static void a_flaw_on_any_wide_curve_opens_near_its_tension_and_never_under_compression() {
  Errors errors = {-0.09, 0.15};
  for (int draw = 0; draw < 6; draw++) {
    double radius = 20 * std::pow(4, std::pow(between(0, 1), 2));
    expect_of_ring(0, radius, draw, errors);
    expect_of_ring(radius, radius + between(20, 30), draw, errors);
    expect_of_arch(radius, radius + between(40, 50), draw, errors);
  }
}

static void a_tighter_curve_has_larger_errors() {
  struct Case {
    double radius;
    Errors disc, bend;
  };
  for (auto [radius, disc, bend] : {Case{4, {-0.41, 0.82}, {-0.16, 0.08}}, Case{8, {-0.21, 0.27}, {-0.09, 0.08}},
                                    Case{16, {-0.09, 0.09}, {-0.09, 0.08}}}) {
    for (int draw = 0; draw < 3; draw++) {
      expect_of_ring(0, radius * between(1, 1.1), draw, disc);
      expect_of_arch(radius, radius + between(40, 50), draw, bend);
    }
  }
}

static void a_compressed_rim_of_two_spacings_holds_every_flaw_on_a_curve_shut() {
  for (int draw = 0; draw < 9; draw++) {
    double inner = draw < 6 ? 0 : between(18, 25), outer = inner > 0 ? inner + 15 : between(4, 30);
    Panel panel = unbreakable(any_circle(outer), ratio_of(draw));
    panel.built_in = compressed_rim(panel.outline, circle({0, 0}, outer - 2), 900);
    add_flaws(panel, outer, 0, 360);
    if (inner > 0) {
      panel.holes = {any_circle(inner)};
      panel.built_in.push_back({circle({0, 0}, inner + 2), {-900, -900, 0}});
      add_flaws(panel, inner, 0, 360);
    }
    Sheet sheet(panel, {}, {});
    EXPECT(sheet.run() && std::ranges::max(felt_tensions(sheet)) < 0.01);
  }
}

// It's 3 by 2.6 radii, and its middle is in compression. It has a flaw in each side of its corners.
static std::vector<double> tensions_at_round_corners(double spacings_in_radius, double degrees) {
  Panel panel = unbreakable({}, 0.22);
  panel.spacing = 1 / spacings_in_radius;
  panel.built_in = {{{}, {-800, -800, 0}}};
  for (int quarter = 0; quarter < 4; quarter++) {
    for (int step = 0; step <= 16; step++) {
      auto [x, y] = turned({1, 0}, 90 * (quarter + step / 16.0));
      Point at = turned({x + (quarter % 3 ? -0.5 : 0.5), y + (quarter < 2 ? 0.3 : -0.3)}, degrees);
      Point last = step ? panel.outline.back() : at;
      if (step) panel.fine_flaws.push_back({{(last.x + at.x) / 2, (last.y + at.y) / 2}, 0.001});
      panel.outline.push_back(at);
      panel.built_in[0].region.push_back({at.x / 2, at.y / 2});
    }
  }
  Sheet sheet(panel, {}, {});
  EXPECT(sheet.run());
  return felt_tensions(sheet);
}

static void a_round_corner_has_about_the_tension_that_a_finer_lattice_finds() {
  std::vector<double> fine = tensions_at_round_corners(70, 0);
  for (auto [radius, errors] : {std::pair{4, Errors{-0.47, 0.79}}, {8, {-0.30, 0.43}}, {16, {-0.19, 0.22}}, {20, {-0.18, 0.22}}}) {
    for (double degrees : {0, 7, 16, 26}) {
      std::vector<double> felt = tensions_at_round_corners(radius, degrees);
      for (size_t flaw = 0; flaw < felt.size(); flaw++) EXPECT(errors.allow(fine[flaw], felt[flaw]));
    }
  }
}

static void a_finished_disc_breaks_at_rest_from_one_of_its_flaws() {
  Panel panel = disc(10, 450, {});
  panel.glass.seed = 1;
  panel.finishes = {{.region = rectangle(-11, -11, 11, 11), .flaws_per_mm = 5, .median_depth = 0.01, .spread = 0.4}};
  Sheet sheet(panel, {}, {});
  Break first = first_failure(sheet);
  EXPECT(sheet.fine_flaws().size() == 302 && first.load == 0 && first.fine_flaw == 123);
  PlacedFlaw origin = sheet.fine_flaws()[123];
  EXPECT(is_near(origin.depth, 0.02796, 2e-4) && distance(origin.at, {-8.446, 5.336}) < 1e-3);
}

int main() {
  a_flaw_in_a_disc_opens_beyond_its_tension();
  a_flaw_in_a_disc_holds_short_of_its_tension();
  so_does_a_flaw_at_any_half_degree();
  a_flaw_on_any_wide_curve_opens_near_its_tension_and_never_under_compression();
  a_tighter_curve_has_larger_errors();
  a_compressed_rim_of_two_spacings_holds_every_flaw_on_a_curve_shut();
  a_round_corner_has_about_the_tension_that_a_finer_lattice_finds();
  a_finished_disc_breaks_at_rest_from_one_of_its_flaws();
}
