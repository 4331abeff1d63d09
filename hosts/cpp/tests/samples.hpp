// The panels, grips and stages that the C++ tests start from.
#pragma once

#include "testing.hpp"

inline std::vector<Grip> end_grips(double width, double height, crack_Hold hold) {
  return {{rectangle(-1, -1, 1, height + 1), hold, {0, height / 2}},
          {rectangle(width - 1, -1, width + 1, height + 1), hold, {width, height / 2}}};
}

inline Stage pull(double distance) { return {{0, 0, 0}, {distance, 0, 0}}; }

// A strip of 40 by 20, with an open flaw in its lower edge and tension along x below `top`.
inline Panel strip(double tension = 0, double top = 21) {
  return {.outline = rectangle(0, 0, 40, 20),
          .flaws = {{{{20, -1}, {20, 3}}, 0}},
          .built_in = {{rectangle(-1, -1, 41, top), {tension, 0, 0}}},
          .glass = {.thickness = 0.5, .youngs_modulus = 72'000, .poissons_ratio = 0.22, .strength = 23.29,
                    .weibull_modulus = INFINITY, .seed = 0},
          .spacing = 0.5};
}

inline const std::vector<Grip> strip_clamps = end_grips(40, 20, crack_Hold_clamp);

// The load counts from `start`, so that it's compared to five figures in any stage.
inline bool first_fails_at_tip(const Sheet &sheet, double load, double force, double start = 0) {
  std::optional<Break> first = sheet.first_failure();
  return first && distance(first->at, {20.125, 3.288}) < 1e-3 && is_near(first->load - start, load, 5e-5) &&
         is_near(first->grips[1].force_x, force, 0.05 / force);
}

// The strip in sound glass, whose tip strength is 23.29.
inline Panel tough_strip(double spacing = 0.5) {
  Panel panel = {.outline = rectangle(0, 0, 40, 20), .glass = strip().glass, .spacing = spacing};
  panel.glass.strength = 1000;
  panel.glass.toughness = 0.75;
  return panel;
}

inline Panel finely_flawed_strip(double spacing = 0.5, double depth = 0.01) {
  Panel panel = tough_strip(spacing);
  panel.fine_flaws = {{{20, 0}, depth}};
  return panel;
}

// It has a spacing of 1, and is too tough to break.
inline Panel unbreakable(const Polygon &outline, double poissons_ratio) {
  Panel panel = {.outline = outline, .glass = tough_strip().glass, .spacing = 1};
  panel.glass.poissons_ratio = poissons_ratio;
  panel.glass.strength = 1e15;
  panel.glass.toughness = 1e4;
  return panel;
}

// Zones that compress the strip's two long edges along x.
inline std::vector<StressZone> compressed_edges(double depth, double compression) {
  return {{rectangle(-1, -1, 41, depth), {-compression, 0, 0}}, {rectangle(-1, 20 - depth, 41, 21), {-compression, 0, 0}}};
}

// Zones that compress all the glass between an outline and its core, both ways.
inline std::vector<StressZone> compressed_rim(const Polygon &outline, const Polygon &core, double compression) {
  return {{outline, {-compression, -compression, 0}}, {core, {compression, compression, 0}}};
}
