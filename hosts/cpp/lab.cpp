// Breaks a batch of cover glasses whose edges look alike, and keeps a picture and a line of
// statistics for each.
#include <algorithm>
#include <charconv>
#include <cstdio>
#include <filesystem>
#include <fstream>
#include <string_view>

#include "cover_glass.hpp"
#include "crack.hpp"
#include "picture.hpp"

using namespace crack;

struct Test {
  Stage stage;
  double Reading::*load;
  const char *unit;
};

static const Test stretch = {{{0, 0, 0}, {0.2, 0, 0}}, &Reading::force_x, "N"};
static const Test bend = {{{0, 0, -0.0012}, {0, 0, 0.0012}}, &Reading::moment, "Nmm"};

// It turns about a point near the top, so that bending stretches most of the panel.
static Grip clamp_at(double x) {
  return {rectangle(x - 4, -1, x + 4, width + 1), crack_Hold_clamp, {x, 0.8 * width}};
}

static void test_batch(const Test &test, const std::filesystem::path &folder, int count, double spacing) {
  std::filesystem::create_directories(folder);
  auto open = [&](const std::string &name) {
    std::ofstream file(folder / name);
    if (!file) throw std::runtime_error("can't write " + (folder / name).string());
    file.exceptions(std::ios::failbit | std::ios::badbit);
    return file;
  };
  std::ofstream table = open("panels.csv");
  table << "panel,first_failure_" << test.unit << ",peak_" << test.unit << ",x_mm,y_mm,breaks,cracks,fragments\n";

  auto load_of = [&](const Break &entry) { return entry.grips[1].*test.load; };
  std::vector<double> peaks;
  for (int seed = 1; seed <= count; seed++) {
    Panel panel = cover_glass(seed, spacing);
    Sheet sheet(panel, {clamp_at(3), clamp_at(length - 3)}, {test.stage});
    if (!sheet.run()) throw std::runtime_error("panel " + std::to_string(seed) + " didn't settle");
    std::optional<Break> first = sheet.first_failure();
    if (!first) throw std::runtime_error("panel " + std::to_string(seed) + " didn't break");

    std::vector<Break> breaks = sheet.breaks();
    size_t pieces = sheet.fragments().pieces.size();
    peaks.push_back(load_of(std::ranges::max(breaks, {}, load_of)));
    table << seed << ',' << load_of(*first) << ',' << peaks.back() << ',' << first->at.x << ',' << first->at.y
          << ',' << breaks.size() << ',' << sheet.cracks().size() << ',' << pieces << std::endl;
    std::ofstream picture = open("panel-" + std::to_string(seed) + ".svg");
    draw(picture, panel, sheet);
    picture.close();
    std::printf("panel %d: first failure at (%.1f, %.1f) under %.0f %s, peak %.0f %s, fragments: %zu\n", seed,
                first->at.x, first->at.y, load_of(*first), test.unit, peaks.back(), test.unit, pieces);
  }

  std::ranges::sort(peaks);
  double median = (peaks[(count - 1) / 2] + peaks[count / 2]) / 2;
  std::printf("peaks: least %.0f, median %.0f, most %.0f %s\n", peaks.front(), median, peaks.back(), test.unit);
  if (std::fflush(stdout) != 0 || std::ferror(stdout)) throw std::runtime_error("can't write the summary");
}

template <class Number>
static bool parse(std::string_view text, Number &number) {
  auto [end, error] = std::from_chars(text.begin(), text.end(), number);
  return error == std::errc() && end == text.end() && number > 0;
}

int main(int argc, char **argv) {
  std::vector<std::string_view> args(argv + 1, argv + argc);
  int count = 8;
  double spacing = 1;
  if (args.size() < 2 || args.size() > 4 || (args[0] != "stretch" && args[0] != "bend") ||
      (args.size() > 2 && !parse(args[2], count)) || (args.size() > 3 && !parse(args[3], spacing))) {
    std::fputs("usage: lab stretch|bend FOLDER [PANELS [SPACING_MM]]\n", stderr);
    return 2;
  }

  try {
    test_batch(args[0] == "bend" ? bend : stretch, args[1], count, spacing);
  } catch (const std::exception &error) {
    std::fprintf(stderr, "lab: %s\n", error.what());
    return 1;
  }
}
