// The panel that the demo breaks.
#pragma once

#include <random>

#include "crack.hpp"

constexpr double length = 150, width = 60;

// Each arc has both of its ends. They use only sines, which are exactly 0 and 1 there, so that the
// edges between them are exactly level and upright.
inline crack::Polygon rounded_outline(double radius) {
  constexpr int steps = 16;
  auto rise = [&](int step) { return radius * std::sin(std::numbers::pi / 2 * step / steps); };
  crack::Point centers[] = {
      {length - radius, width - radius}, {radius, width - radius}, {radius, radius}, {length - radius, radius}};
  crack::Polygon outline;
  for (int quarter = 0; quarter < 4; quarter++) {
    for (int step = 0; step <= steps; step++) {
      crack::Point arm = {rise(steps - step), rise(step)};
      for (int turn = 0; turn < quarter; turn++) arm = {-arm.y, arm.x};
      outline.push_back({centers[quarter].x + arm.x, centers[quarter].y + arm.y});
    }
  }
  return outline;
}

// A panel with round corners, a hole for a camera, and an edge that's held in compression. Every
// one has three chips on each long edge, but their places and depths vary.
inline crack::Panel cover_glass(int seed, double spacing) {
  using namespace crack;

  // At any spacing, this has an upright flaw run at a toughness of 0.75 MPa m^1/2. Its first bond
  // may break a third sooner, by where its tip lies, so the panels are compared by their peaks.
  double strength = 0.75 * std::sqrt(1000.0) / (1.44 * std::sqrt(spacing));
  Panel panel = {.outline = rounded_outline(6),
                 .holes = {circle({100, 40}, 2)},
                 .glass = {.thickness = 0.5, .youngs_modulus = 72'000, .poissons_ratio = 0.22,
                           .strength = strength, .weibull_modulus = 15, .seed = seed},
                 .spacing = spacing};
  panel.built_in = {{rectangle(0, 0, length, 3), {-2, 0, 0}}, {rectangle(0, width - 3, length, width), {-2, 0, 0}}};

  std::mt19937 random(seed);
  auto between = [&](double low, double high) { return low + (high - low) * random() / random.max(); };
  for (int chip = 0; chip < 6; chip++) {
    double x = between(45, length - 45), depth = between(2, 4), lean = between(-1, 1);
    bool is_on_top = chip % 2;
    panel.flaws.push_back({{{x, is_on_top ? width : 0}, {x + lean, is_on_top ? width - depth : depth}}, 0});
  }
  return panel;
}

struct EdgeFinish {
  const char *name;
  double flaws_per_mm, median_depth, spread;
};

constexpr EdgeFinish edge_finishes[] = {{"ground", 5, 0.025, 0.35}, {"polished", 5, 0.006, 0.25}};

// The same panel in sound glass, with a finish in place of the chips. That's on the long edges, and
// stops short of the clamps, which stress the glass unevenly.
inline crack::Panel finished_glass(int seed, double spacing, const EdgeFinish &finish) {
  crack::Panel panel = cover_glass(seed, spacing);
  panel.flaws.clear();
  panel.glass.strength = 3000;
  panel.glass.toughness = 0.75;
  for (double y : {0.0, width}) {
    panel.finishes.push_back(
        {crack::rectangle(20, y - 1, length - 20, y + 1), finish.flaws_per_mm, finish.median_depth, finish.spread});
  }
  return panel;
}
