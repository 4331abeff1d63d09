// What the C++ tests of fine flaws share.
#pragma once

#include "testing.hpp"

// The strip in sound glass, whose tip strength is 23.29.
inline Panel tough_strip(double spacing = 0.5) {
  Panel panel = {.outline = rectangle(0, 0, 40, 20), .glass = strip().glass, .spacing = spacing};
  panel.glass.strength = 1000;
  panel.glass.toughness = 0.75;
  return panel;
}

inline Panel finely_flawed_strip(double spacing = 0.5, double depth = 0.01) {
  Panel panel = tough_strip(spacing);
  panel.fine_flaws = {{{20, 0}, depth}};
  return panel;
}

inline Point turned(Point point, double degrees) {
  double cos = std::cos(degrees * std::numbers::pi / 180), sin = std::sin(degrees * std::numbers::pi / 180);
  return {point.x * cos - point.y * sin, point.x * sin + point.y * cos};
}

// Turns a whole test against the lattice. Each stage moves the second grip along what was x.
inline Sheet turned_test(Panel panel, double degrees, const std::vector<double> &moves,
                         std::vector<Grip> grips = strip_clamps) {
  auto turn = [&](Polygon &polygon) {
    for (Point &corner : polygon) corner = turned(corner, degrees);
  };
  turn(panel.outline);
  for (Polygon &hole : panel.holes) turn(hole);
  for (StressZone &zone : panel.built_in) {
    turn(zone.region);
    auto [x, y] = turned({1, 0}, degrees);
    zone.stress = {zone.stress.xx * x * x, zone.stress.xx * y * y, zone.stress.xx * x * y};
  }
  for (Grip &grip : grips) turn(grip.region);
  for (Flaw &flaw : panel.flaws) flaw.line = {turned(flaw.line.from, degrees), turned(flaw.line.to, degrees)};
  for (FineFlaw &flaw : panel.fine_flaws) flaw.at = turned(flaw.at, degrees);
  std::vector<Stage> schedule;
  for (double move : moves) {
    auto [x, y] = turned({move, 0}, degrees);
    schedule.push_back({{0, 0, 0}, {x, y, 0}});
  }
  return Sheet(panel, grips, schedule);
}

inline double pull_at(const Break &entry, double degrees) {
  return turned({entry.grips[1].force_x, entry.grips[1].force_y}, -degrees).x;
}

// Returns the pull at which a turned test's one fine flaw opens.
inline double opening_force(const Panel &panel, double degrees, const std::vector<Grip> &grips = strip_clamps,
                            double far = 0.2) {
  Sheet sheet = turned_test(panel, degrees, {far}, grips);
  Break first = first_failure(sheet);
  EXPECT(first.fine_flaw == 0 && first.load > 0);
  return pull_at(first, degrees);
}
