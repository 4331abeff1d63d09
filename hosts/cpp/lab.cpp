// Breaks a batch of cover glasses whose edges look alike, and keeps a picture and a line of
// statistics for each.
#include <algorithm>
#include <charconv>
#include <cstdio>
#include <filesystem>
#include <fstream>
#include <string_view>

#include "cover_glass.hpp"
#include "crack.hpp"
#include "picture.hpp"

using namespace crack;

struct Test {
  Stage stage;
  double Reading::*load;
  const char *unit;
};

static const Test stretch = {{{0, 0, 0}, {0.2, 0, 0}}, &Reading::force_x, "N"};
static const Test bend = {{{0, 0, -0.0012}, {0, 0, 0.0012}}, &Reading::moment, "Nmm"};

// It turns about a point near the top, so that bending stretches most of the panel.
static Grip clamp_at(double x) {
  return {rectangle(x - 4, -1, x + 4, width + 1), crack_Hold_clamp, {x, 0.8 * width}};
}

static const std::vector<Grip> clamps = {clamp_at(3), clamp_at(length - 3)};

static std::ofstream create(const std::filesystem::path &path) {
  std::ofstream file(path);
  if (!file) throw std::runtime_error("can't write " + path.string());
  file.exceptions(std::ios::failbit | std::ios::badbit);
  return file;
}

// Runs the sheet, and returns its first failure.
static Break break_panel(Sheet &sheet, int seed) {
  if (!sheet.run()) throw std::runtime_error("panel " + std::to_string(seed) + " didn't settle");
  std::optional<Break> first = sheet.first_failure();
  if (!first) throw std::runtime_error("panel " + std::to_string(seed) + " didn't break");
  return *first;
}

static void save_picture(const std::filesystem::path &path, const Panel &panel, const Sheet &sheet) {
  std::ofstream picture = create(path);
  draw(picture, panel, sheet);
  picture.close();
}

static void summarize(const char *title, std::vector<double> loads, const char *unit) {
  std::ranges::sort(loads);
  double median = (loads[(loads.size() - 1) / 2] + loads[loads.size() / 2]) / 2;
  std::printf("%s: least %.0f, median %.0f, most %.0f %s\n", title, loads.front(), median, loads.back(), unit);
  if (std::fflush(stdout) != 0 || std::ferror(stdout)) throw std::runtime_error("can't write the summary");
}

static void test_batch(const Test &test, const std::filesystem::path &folder, int count, double spacing) {
  std::ofstream table = create(folder / "panels.csv");
  table << "panel,first_failure_" << test.unit << ",peak_" << test.unit << ",x_mm,y_mm,breaks,cracks,fragments\n";

  auto load_of = [&](const Break &entry) { return entry.grips[1].*test.load; };
  std::vector<double> peaks;
  for (int seed = 1; seed <= count; seed++) {
    Panel panel = cover_glass(seed, spacing);
    Sheet sheet(panel, clamps, {test.stage});
    Break first = break_panel(sheet, seed);

    std::vector<Break> breaks = sheet.breaks();
    size_t pieces = sheet.fragments().pieces.size();
    peaks.push_back(load_of(std::ranges::max(breaks, {}, load_of)));
    table << seed << ',' << load_of(first) << ',' << peaks.back() << ',' << first.at.x << ',' << first.at.y
          << ',' << breaks.size() << ',' << sheet.cracks().size() << ',' << pieces << std::endl;
    save_picture(folder / ("panel-" + std::to_string(seed) + ".svg"), panel, sheet);
    std::printf("panel %d: first failure at (%.1f, %.1f) under %.0f %s, peak %.0f %s, fragments: %zu\n", seed,
                first.at.x, first.at.y, load_of(first), test.unit, peaks.back(), test.unit, pieces);
  }
  summarize("peaks", peaks, test.unit);
}

// Stretches a batch in each finish, and tables the flaw that each panel broke from.
static void compare_finishes(const std::filesystem::path &folder, int count, double spacing) {
  std::ofstream table = create(folder / "panels.csv");
  table << "finish,panel,failure_N,origin_x_mm,origin_y_mm,origin_depth_mm\n";

  // Each panel has a seed of its own, or the batches would have their flaws in the same places.
  int seed = 0;
  for (const EdgeFinish &finish : edge_finishes) {
    std::vector<double> loads;
    while (std::ssize(loads) < count) {
      Panel panel = finished_glass(++seed, spacing, finish);
      Sheet sheet(panel, clamps, {{{0, 0, 0}, {0.5, 0, 0}}});
      Break first = break_panel(sheet, seed);
      if (!first.fine_flaw) throw std::runtime_error("panel " + std::to_string(seed) + " broke in sound glass");

      PlacedFlaw origin = sheet.fine_flaws()[*first.fine_flaw];
      loads.push_back(first.grips[1].force_x);
      table << finish.name << ',' << seed << ',' << loads.back() << ',' << origin.at.x << ',' << origin.at.y << ','
            << origin.depth << std::endl;
      save_picture(folder / ("panel-" + std::to_string(seed) + ".svg"), panel, sheet);
      std::printf("panel %d, %s: failed under %.0f N, from a flaw %.1f microns deep at (%.1f, %.1f)\n", seed,
                  finish.name, loads.back(), 1000 * origin.depth, origin.at.x, origin.at.y);
    }
    summarize(finish.name, loads, "N");
  }
}

template <class Number>
static bool parse(std::string_view text, Number &number) {
  auto [end, error] = std::from_chars(text.begin(), text.end(), number);
  return error == std::errc() && end == text.end() && number > 0;
}

int main(int argc, char **argv) {
  std::vector<std::string_view> args(argv + 1, argv + argc);
  int count = 8;
  double spacing = 1;
  if (args.size() < 2 || args.size() > 4 || (args[0] != "stretch" && args[0] != "bend" && args[0] != "finish") ||
      (args.size() > 2 && !parse(args[2], count)) || (args.size() > 3 && !parse(args[3], spacing))) {
    std::fputs("usage: lab stretch|bend|finish FOLDER [PANELS [SPACING_MM]]\n", stderr);
    return 2;
  }

  try {
    std::filesystem::create_directories(args[1]);
    if (args[0] == "finish") {
      compare_finishes(args[1], count, spacing);
    } else {
      test_batch(args[0] == "bend" ? bend : stretch, args[1], count, spacing);
    }
  } catch (const std::exception &error) {
    std::fprintf(stderr, "lab: %s\n", error.what());
    return 1;
  }
}
