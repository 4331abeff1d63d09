// Reads back what picture.hpp draws.
#include <sstream>

#include "picture.hpp"
#include "samples.hpp"

// Returns the numbers in each value that follows this text.
static std::vector<std::vector<double>> values_after(const std::string &svg, const std::string &text) {
  std::vector<std::vector<double>> values;
  for (size_t at = svg.find(text); at != svg.npos; at = svg.find(text, at)) {
    at += text.size();
    std::string value = svg.substr(at, svg.find('\'', at) - at);
    std::ranges::replace(value, ',', ' ');
    std::istringstream numbers(value);
    values.emplace_back(std::istream_iterator<double>(numbers), std::istream_iterator<double>());
  }
  return values;
}

static void expect_lines(const std::string &svg, const std::string &color, const std::vector<Polygon> &lines,
                         double slack) {
  auto drawn = values_after(svg, "stroke='" + color + "' points='");
  EXPECT(!lines.empty() && drawn.size() == lines.size());
  for (size_t line = 0; line < lines.size(); line++) {
    EXPECT(drawn[line].size() == 2 * lines[line].size());
    for (size_t at = 0; at < lines[line].size(); at++) {
      EXPECT(distance({drawn[line][2 * at], drawn[line][2 * at + 1]}, lines[line][at]) < slack);
    }
  }
}

// The panel is a rectangle with one flaw. Its lines are a 400th of its width, as the strip's are,
// and every place is within a tenth of a spacing.
static void expect_true_picture(const Panel &panel, const Sheet &sheet) {
  std::ostringstream out;
  draw(out, panel, sheet);
  std::string svg = out.str();
  Point low = panel.outline[0], high = panel.outline[2];
  double width = high.x - low.x, slack = panel.spacing / 10;
  EXPECT(is_near(values_after(svg, "stroke-width='").at(0).at(0), width / 400, 0.01));

  std::vector<double> view = values_after(svg, "viewBox='").at(0);
  EXPECT(distance({view.at(0), view.at(1)}, {low.x - width / 40, -high.y - width / 40}) < slack);
  EXPECT(distance({view.at(2), view.at(3)}, {width + width / 20, high.y - low.y + width / 20}) < slack);

  expect_lines(svg, "#000000", {{panel.flaws[0].line.from, panel.flaws[0].line.to}}, slack);
  expect_lines(svg, "#003049", {circle(sheet.first_failure().value().at, 0.015 * width, 24)}, slack);
  std::vector<Polygon> paths;
  for (const Crack &crack : sheet.cracks()) paths.insert(paths.end(), crack.paths.begin(), crack.paths.end());
  expect_lines(svg, "#c1121f", paths, slack);

  // Each rectangle covers a run of points, and leaves no gap below the next row.
  auto xs = values_after(svg, " x='"), ys = values_after(svg, " y='");
  auto widths = values_after(svg, " width='"), heights = values_after(svg, " height='");
  std::vector<Point> points = sheet.points();
  double row_height = panel.spacing * std::sqrt(3.0) / 2;
  size_t point = 0;
  for (size_t run = 0; run < xs.size(); run++) {
    EXPECT(distance({xs[run][0] + panel.spacing / 2, ys[run][0] + row_height / 2}, points.at(point)) < slack);
    point += std::lround(widths[run][0] / panel.spacing);
    EXPECT(std::abs(xs[run][0] + widths[run][0] - panel.spacing / 2 - points.at(point - 1).x) < slack);
    EXPECT(row_height < heights[run][0] && heights[run][0] < row_height + slack);
  }
  EXPECT(point == points.size());
}

static void a_very_small_panel_shows_its_crack() {
  Panel panel = tough_strip(0.001);
  panel.outline = rectangle(0, 0, 0.1, 0.05);
  panel.glass.strength = 10'000;
  panel.flaws = {{{{0.05, -1}, {0.05, 0.01}}, 0}};
  std::vector<Grip> clamps = {{rectangle(-1, -1, 0.004, 1), crack_Hold_clamp, {0, 0.025}},
                              {rectangle(0.096, -1, 1, 1), crack_Hold_clamp, {0.1, 0.025}}};
  Sheet sheet(panel, clamps, {pull(0.001)});
  EXPECT(sheet.run() && sheet.breaks().size() == 92);
  expect_true_picture(panel, sheet);
}

// The long panel has more than 400 spacings in its width, so its lines are thicker than a spacing.
static void a_picture_shows_the_same_at_any_scale_and_place() {
  for (double unit = 1.3e-12; unit < 1e9; unit *= 7) {
    for (Point size : {Point{12, 8}, {8, 30}, {900, 4}}) {
      Point low = {size.y == 8 ? 0 : -1e5 * unit, size.y == 30 ? 3e4 * unit : 0};
      auto at = [&](double x, double y) { return Point{low.x + x * unit, low.y + y * unit}; };
      auto band = [&](double left, double right, double bottom, double top) {
        return Polygon{at(left, bottom), at(right, bottom), at(right, top), at(left, top)};
      };
      Panel panel = {.outline = band(0, size.x, 0, size.y),
                     .flaws = {{{at(size.x / 2 + 0.1, -1), at(size.x / 2 + 0.3, 1.5)}, 0}},
                     .glass = strip().glass,
                     .spacing = unit};
      std::vector<Grip> clamps = {{band(-1, 1, -1, 99), crack_Hold_clamp, low},
                                  {band(size.x - 1, size.x + 1, -1, 99), crack_Hold_clamp, low}};
      Sheet sheet(panel, clamps, {pull(size.x * unit / 1000)});
      first_failure(sheet);
      expect_true_picture(panel, sheet);
    }
  }
}

static void a_picture_shows_the_sheet_at_its_present_load() {
  Panel panel = finely_flawed_strip();
  Sheet sheet(panel, strip_clamps, {pull(0.2)});
  std::string svg;
  auto draw_at = [&](double load) {
    EXPECT(sheet.run_to(load));
    std::ostringstream out;
    draw(out, panel, sheet);
    svg = out.str();
  };
  auto count = [&](const std::string &text) { return values_after(svg, text).size(); };
  draw_at(0.3);
  EXPECT(count("<rect") == 46 && count("fill='#a9d6e5") == 46 && count("<polyline") == 0);
  draw_at(0.5);
  EXPECT(count("<rect") == 92 && count("fill='#a9d6e5") == 46 && count("fill='#f4d58d") == 46);
  EXPECT(count("<polyline") == 2 && count("stroke='#c1121f") == 1 && count("stroke='#003049") == 1);
}

int main() {
  a_very_small_panel_shows_its_crack();
  a_picture_shows_the_same_at_any_scale_and_place();
  a_picture_shows_the_sheet_at_its_present_load();
}
