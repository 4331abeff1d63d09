// The library in C++'s terms: vectors, destructors and exceptions. crack.h documents each field.
#pragma once

#include <cmath>
#include <numbers>
#include <optional>
#include <span>
#include <stdexcept>
#include <string>
#include <vector>

// Without this its structs are hidden, and GCC warns about every class that holds one.
#ifndef STET_HIDES_NOTHING
#define STET_HIDES_NOTHING
#endif
#include "crack.h"

namespace crack {

using Point = crack_Point;
using Flaw = crack_Flaw;
using FineFlaw = crack_FineFlaw;
using Pose = crack_Pose;
using Reading = crack_Reading;
using Polygon = std::vector<Point>;
using Stage = std::vector<Pose>;  // One pose for each grip.

// Unlike crack_Glass, this lets a caller leave the toughness out with no warning.
struct Glass {
  double thickness;
  double youngs_modulus;
  double poissons_ratio;
  double strength;
  double weibull_modulus;
  int64_t seed;
  double toughness = 0;

  operator crack_Glass() const {
    return {.thickness = thickness, .youngs_modulus = youngs_modulus, .poissons_ratio = poissons_ratio,
            .strength = strength, .weibull_modulus = weibull_modulus, .seed = seed, .toughness = toughness};
  }
};

struct StressZone {
  Polygon region;
  crack_Stress stress;
};

struct Finish {
  Polygon region;
  double flaws_per_mm;
  double median_depth;
  double spread;
};

struct Panel {
  Polygon outline;
  std::vector<Polygon> holes = {};
  std::vector<Flaw> flaws = {};
  std::vector<StressZone> built_in = {};
  Glass glass;
  double spacing;
  std::vector<FineFlaw> fine_flaws = {};
  std::vector<Finish> finishes = {};
};

struct Grip {
  Polygon region;
  crack_Hold hold;
  Point pivot;
};

struct Break {
  int64_t bond;
  Point at;
  double load;
  double stress;
  std::vector<Reading> grips;
  std::optional<int64_t> fine_flaw = {};
};

struct PlacedFlaw {
  Point at;
  double depth;
  double opening_tension;
  std::optional<int64_t> bond;
  double bond_strength;
  std::optional<int64_t> finish;
};

struct Crack {
  std::vector<int64_t> breaks;
  std::vector<std::vector<Point>> paths;
  double length;
};

struct Fragments {
  std::vector<int64_t> of_point;
  std::vector<crack_Piece> pieces;
};

inline Polygon rectangle(double left, double bottom, double right, double top) {
  return {{left, bottom}, {right, bottom}, {right, top}, {left, top}};
}

inline Polygon circle(Point center, double radius, int corners = 64) {
  Polygon polygon;
  for (int corner = 0; corner < corners; corner++) {
    double angle = 2 * std::numbers::pi * corner / corners;
    polygon.push_back({center.x + radius * std::cos(angle), center.y + radius * std::sin(angle)});
  }
  return polygon;
}

namespace detail {

// With a capacity of 0, the library only reads the items.
template <class List, class Item>
List lend(const std::vector<Item> &items) {
  return {const_cast<Item *>(items.data()), items.size(), 0};
}

inline crack_Polygon lend(const Polygon &polygon) { return {lend<crack_PointList>(polygon)}; }

template <class List>
auto view(const List &list) {
  return std::span(list.data, list.size);
}

template <class List>
auto copy(const List &list) {
  return std::vector(list.data, list.data + list.size);
}

// Frees a result, even if copying it throws.
template <class Value>
struct Owned {
  Value value;
  void (*drop)(Value *);
  Owned(Value value, void (*drop)(Value *)) : value(value), drop(drop) {}
  Owned(const Owned &) = delete;
  ~Owned() { drop(&value); }
};

inline std::optional<int64_t> copy_index(crack_IntOrNone index) {
  return index.is_some ? std::optional(index.value) : std::nullopt;
}

inline Break copy_break(const crack_Break &entry) {
  return {entry.bond, entry.at, entry.load, entry.stress, copy(entry.grips), copy_index(entry.fine_flaw)};
}

inline std::string describe(const crack_Problem &problem) {
  Owned text(crack_describe(&problem), crack_drop_Text);
  return {text.value.data, text.value.size};
}

}  // namespace detail

struct Refused : std::invalid_argument {
  crack_Problem problem;
  explicit Refused(crack_Problem problem) : invalid_argument(detail::describe(problem)), problem(problem) {}
};

// Sheets share nothing, so each thread may run its own.
class Sheet {
 public:
  // Throws Refused if the description is wrong. It keeps no reference to its arguments.
  Sheet(const Panel &panel, const std::vector<Grip> &grips, const std::vector<Stage> &schedule,
        crack_Limits limits = crack_Limits_standard()) {
    using detail::lend;
    std::vector<crack_Polygon> holes;
    for (const Polygon &hole : panel.holes) holes.push_back(lend(hole));
    std::vector<crack_StressZone> zones;
    for (const StressZone &zone : panel.built_in) zones.push_back({lend(zone.region), zone.stress});
    std::vector<crack_Finish> finishes;
    for (const Finish &finish : panel.finishes) {
      finishes.push_back({lend(finish.region), finish.flaws_per_mm, finish.median_depth, finish.spread});
    }
    std::vector<crack_Grip> lent_grips;
    for (const Grip &grip : grips) lent_grips.push_back({lend(grip.region), grip.hold, grip.pivot});
    std::vector<crack_Stage> stages;
    for (const Stage &stage : schedule) stages.push_back({lend<crack_PoseList>(stage)});

    crack_Panel lent_panel = {.outline = lend(panel.outline),
                              .holes = lend<crack_PolygonList>(holes),
                              .flaws = lend<crack_FlawList>(panel.flaws),
                              .built_in = lend<crack_StressZoneList>(zones),
                              .glass = panel.glass,
                              .spacing = panel.spacing,
                              .fine_flaws = lend<crack_FineFlawList>(panel.fine_flaws),
                              .finishes = lend<crack_FinishList>(finishes)};
    crack_SheetOrProblem made = crack_Sheet_new(&lent_panel, {lent_grips.data(), lent_grips.size()},
                                                {stages.data(), stages.size()}, &limits);
    if (made.kind == crack_SheetOrProblem_failed) throw Refused(made.failed);
    sheet_ = made.ok;
  }

  Sheet(const Sheet &) = delete;
  Sheet &operator=(const Sheet &) = delete;
  ~Sheet() { crack_drop_Sheet(&sheet_); }

  crack_Step step() { return crack_Sheet_step(&sheet_); }

  // Returns false if the lattice wouldn't settle, so that the schedule wasn't finished.
  [[nodiscard]] bool run() { return crack_run(&sheet_); }

  // Returns whether the sheet has settled at this load. It can't go back, or outside the schedule, and
  // it declines a load where waiting could change the breaks.
  [[nodiscard]] bool run_to(double load) { return crack_run_to(&sheet_, load); }

  // Whether the lattice has failed to settle, so that the load will go no further.
  bool is_stuck() const { return crack_Sheet_is_stuck(&sheet_); }

  bool is_settled() const { return crack_Sheet_is_settled(&sheet_); }
  double load() const { return crack_Sheet_load(&sheet_); }
  std::vector<crack_Bond> bonds() const { return detail::copy(crack_Sheet_bonds(&sheet_)); }
  std::vector<Reading> grips() const { return list(crack_Sheet_grips, crack_drop_ReadingList); }
  std::vector<Point> points() const { return list(crack_Sheet_points, crack_drop_PointList); }
  std::vector<Point> displacements() const { return list(crack_Sheet_displacements, crack_drop_PointList); }
  std::vector<double> stresses() const { return list(crack_Sheet_stresses, crack_drop_F64List); }

  std::optional<Break> first_failure() const {
    detail::Owned first(crack_Sheet_first_failure(&sheet_), crack_drop_BreakOrNone);
    if (!first.value.is_some) return std::nullopt;
    return detail::copy_break(first.value.value);
  }

  std::vector<Break> breaks() const {
    std::vector<Break> breaks;
    for (const crack_Break &entry : detail::view(crack_Sheet_breaks(&sheet_))) {
      breaks.push_back(detail::copy_break(entry));
    }
    return breaks;
  }

  std::vector<PlacedFlaw> fine_flaws() const {
    std::vector<PlacedFlaw> flaws;
    for (const crack_PlacedFlaw &flaw : detail::view(crack_Sheet_fine_flaws(&sheet_))) {
      flaws.push_back({flaw.at, flaw.depth, flaw.opening_tension, detail::copy_index(flaw.bond), flaw.bond_strength,
                       detail::copy_index(flaw.finish)});
    }
    return flaws;
  }

  std::vector<Crack> cracks() const {
    detail::Owned found(crack_Sheet_cracks(&sheet_), crack_drop_CrackList);
    std::vector<Crack> cracks;
    for (const crack_Crack &crack : detail::view(found.value)) {
      cracks.push_back({detail::copy(crack.breaks), {}, crack.length});
      for (const crack_CrackPath &path : detail::view(crack.paths)) {
        cracks.back().paths.push_back(detail::copy(path.points));
      }
    }
    return cracks;
  }

  Fragments fragments() const {
    detail::Owned found(crack_Sheet_fragments(&sheet_), crack_drop_Fragments);
    return {detail::copy(found.value.of_point), detail::copy(found.value.pieces)};
  }

 private:
  template <class List>
  auto list(List (*read)(const crack_Sheet *), void (*drop)(List *)) const
      -> decltype(detail::copy(std::declval<List>())) {
    return detail::copy(detail::Owned(read(&sheet_), drop).value);
  }

  crack_Sheet sheet_;
};

}  // namespace crack
