// Turns a test against the lattice, counterclockwise about the origin.
#pragma once

#include "samples.hpp"

inline Point turned(Point point, double degrees) {
  double cos = std::cos(degrees * std::numbers::pi / 180), sin = std::sin(degrees * std::numbers::pi / 180);
  return {point.x * cos - point.y * sin, point.x * sin + point.y * cos};
}

inline Polygon turned_polygon(Polygon polygon, double degrees) {
  for (Point &corner : polygon) corner = turned(corner, degrees);
  return polygon;
}

inline crack_Stress turned_stress(crack_Stress stress, double degrees) {
  auto [cos, sin] = turned({1, 0}, degrees);
  auto [xx, yy, xy] = stress;
  return {xx * cos * cos + yy * sin * sin - 2 * xy * cos * sin, xx * sin * sin + yy * cos * cos + 2 * xy * cos * sin,
          (xx - yy) * cos * sin + xy * (cos * cos - sin * sin)};
}

inline Panel turned_panel(Panel panel, double degrees) {
  panel.outline = turned_polygon(panel.outline, degrees);
  for (Polygon &hole : panel.holes) hole = turned_polygon(hole, degrees);
  for (Flaw &flaw : panel.flaws) flaw.line = {turned(flaw.line.from, degrees), turned(flaw.line.to, degrees)};
  for (StressZone &zone : panel.built_in) zone = {turned_polygon(zone.region, degrees), turned_stress(zone.stress, degrees)};
  for (FineFlaw &flaw : panel.fine_flaws) flaw.at = turned(flaw.at, degrees);
  for (Finish &finish : panel.finishes) finish.region = turned_polygon(finish.region, degrees);
  return panel;
}

// Each stage moves the second grip along what was x. Rollers only run along x or y, so the grips
// have to be clamps.
inline Sheet turned_test(const Panel &panel, double degrees, const std::vector<double> &moves,
                         std::vector<Grip> grips = strip_clamps) {
  for (Grip &grip : grips) {
    EXPECT(grip.hold == crack_Hold_clamp);
    grip = {turned_polygon(grip.region, degrees), grip.hold, turned(grip.pivot, degrees)};
  }
  std::vector<Stage> schedule;
  for (double move : moves) {
    auto [x, y] = turned({move, 0}, degrees);
    schedule.push_back({{0, 0, 0}, {x, y, 0}});
  }
  return Sheet(turned_panel(panel, degrees), grips, schedule);
}

inline double pull_at(const Break &entry, double degrees) {
  return turned({entry.grips[1].force_x, entry.grips[1].force_y}, -degrees).x;
}

// Returns the pull at which a turned test's one fine flaw opens.
inline double opening_force(const Panel &panel, double degrees, const std::vector<Grip> &grips = strip_clamps,
                            double far = 0.2) {
  Sheet sheet = turned_test(panel, degrees, {far}, grips);
  Break first = first_failure(sheet);
  EXPECT(first.fine_flaw == 0 && first.load > 0);
  return pull_at(first, degrees);
}
