// How the C++ tests check things, and read a sheet.
#pragma once

#include <algorithm>
#include <cstdio>
#include <cstdlib>
#include <random>

#include "crack.hpp"

using namespace crack;

#define EXPECT(condition) ((condition) ? void() : fail(__FILE__, __LINE__, #condition))

[[noreturn]] inline void fail(const char *file, int line, const char *condition) {
  std::fprintf(stderr, "%s:%d: failed: %s\n", file, line, condition);
  std::exit(1);
}

inline bool is_near(double value, double expected, double share) {
  bool is_near = std::abs(value / expected - 1) <= share;
  if (!is_near) std::fprintf(stderr, "%g isn't near %g\n", value, expected);
  return is_near;
}

// Each program draws the same numbers on every run.
inline double between(double low, double high) {
  static std::mt19937 random(1);
  return low + (high - low) * random() / random.max();
}

inline Break first_failure(Sheet &sheet) {
  while (!sheet.first_failure()) {
    crack_Step step = sheet.step();
    EXPECT(step != crack_Step_finished && step != crack_Step_unsettled);
  }
  return *sheet.first_failure();
}

inline double distance(Point a, Point b) { return std::hypot(a.x - b.x, a.y - b.y); }

inline bool are_same(const Reading &a, const Reading &b) {
  return a.pose.x == b.pose.x && a.pose.y == b.pose.y && a.pose.turn == b.pose.turn && a.force_x == b.force_x &&
         a.force_y == b.force_y && a.moment == b.moment;
}

inline bool are_same(const Break &a, const Break &b) {
  return a.bond == b.bond && distance(a.at, b.at) < 1e-12 && a.load == b.load && a.stress == b.stress &&
         std::ranges::equal(a.grips, b.grips, [](const Reading &x, const Reading &y) { return are_same(x, y); });
}

// The tension along the edge that each fine flaw acts as if it were under.
inline std::vector<double> felt_tensions(const Sheet &sheet) {
  EXPECT(sheet.is_settled() && sheet.breaks().empty());
  std::vector<double> stresses = sheet.stresses(), felt;
  for (const PlacedFlaw &flaw : sheet.fine_flaws()) {
    felt.push_back(stresses[flaw.bond.value()] / flaw.bond_strength * flaw.opening_tension);
  }
  return felt;
}
