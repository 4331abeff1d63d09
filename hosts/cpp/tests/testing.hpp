// What the C++ tests share.
#pragma once

#include <algorithm>
#include <cstdio>
#include <cstdlib>

#include "crack.hpp"

using namespace crack;

#define EXPECT(condition) ((condition) ? void() : fail(__FILE__, __LINE__, #condition))

[[noreturn]] inline void fail(const char *file, int line, const char *condition) {
  std::fprintf(stderr, "%s:%d: failed: %s\n", file, line, condition);
  std::exit(1);
}

inline bool is_near(double value, double expected, double share) {
  bool is_near = std::abs(value / expected - 1) <= share;
  if (!is_near) std::fprintf(stderr, "%g isn't near %g\n", value, expected);
  return is_near;
}

inline std::vector<Grip> end_grips(double width, double height, crack_Hold hold) {
  return {{rectangle(-1, -1, 1, height + 1), hold, {0, height / 2}},
          {rectangle(width - 1, -1, width + 1, height + 1), hold, {width, height / 2}}};
}

inline Stage pull(double distance) { return {{0, 0, 0}, {distance, 0, 0}}; }

inline Break first_failure(Sheet &sheet) {
  while (!sheet.first_failure()) {
    crack_Step step = sheet.step();
    EXPECT(step != crack_Step_finished && step != crack_Step_unsettled);
  }
  return *sheet.first_failure();
}

inline double distance(Point a, Point b) { return std::hypot(a.x - b.x, a.y - b.y); }

inline bool are_same(const Reading &a, const Reading &b) {
  return a.pose.x == b.pose.x && a.pose.y == b.pose.y && a.pose.turn == b.pose.turn && a.force_x == b.force_x &&
         a.force_y == b.force_y && a.moment == b.moment;
}

inline bool are_same(const Break &a, const Break &b) {
  return a.bond == b.bond && distance(a.at, b.at) < 1e-12 && a.load == b.load && a.stress == b.stress &&
         std::ranges::equal(a.grips, b.grips, [](const Reading &x, const Reading &y) { return are_same(x, y); });
}

// README.md's strip, with an open flaw in its lower edge and tension along x below `top`.
inline Panel strip(double tension = 0, double top = 21) {
  return {.outline = rectangle(0, 0, 40, 20),
          .flaws = {{{{20, -1}, {20, 3}}, 0}},
          .built_in = {{rectangle(-1, -1, 41, top), {tension, 0, 0}}},
          .glass = {.thickness = 0.5, .youngs_modulus = 72'000, .poissons_ratio = 0.22, .strength = 23.29,
                    .weibull_modulus = INFINITY, .seed = 0},
          .spacing = 0.5};
}

inline const std::vector<Grip> strip_clamps = end_grips(40, 20, crack_Hold_clamp);

// The load counts from `start`, so that it's compared to five figures in any stage.
inline bool first_fails_at_tip(const Sheet &sheet, double load, double force, double start = 0) {
  std::optional<Break> first = sheet.first_failure();
  return first && distance(first->at, {20.125, 3.288}) < 1e-3 && is_near(first->load - start, load, 5e-5) &&
         is_near(first->grips[1].force_x, force, 0.05 / force);
}
