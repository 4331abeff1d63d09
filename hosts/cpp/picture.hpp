// Draws a sheet as an SVG: each fragment in its own color, flaws in black and cracks in red.
#pragma once

#include <algorithm>
#include <iomanip>
#include <iterator>
#include <ostream>

#include "crack.hpp"

inline void draw_line(std::ostream &out, const std::vector<crack::Point> &points, const char *color) {
  out << "<polyline stroke='" << color << "' points='";
  for (crack::Point point : points) out << point.x << ',' << point.y << ' ';
  out << "'/>\n";
}

// A row's neighboring points in one fragment are drawn as one rectangle, which keeps the file small.
inline void draw_fragments(std::ostream &out, const crack::Sheet &sheet, double spacing) {
  static const char *colors[] = {"#a9d6e5", "#f4d58d", "#b7e4c7", "#cdb4db", "#ffb997", "#8fa6cb", "#d9ed92"};
  std::vector<crack::Point> points = sheet.points();
  std::vector<int64_t> piece = sheet.fragments().of_point;
  double row_height = spacing * std::sqrt(3.0) / 2;
  out << "<g shape-rendering='crispEdges'>\n";
  for (size_t first = 0, last = 0; first < points.size(); first = ++last) {
    while (last + 1 < points.size() && piece[last + 1] == piece[first] && points[last + 1].y == points[first].y &&
           points[last + 1].x - points[last].x < 1.5 * spacing) {
      last++;
    }
    out << "<rect x='" << points[first].x - spacing / 2 << "' y='" << points[first].y - row_height / 2
        << "' width='" << points[last].x - points[first].x + spacing << "' height='" << row_height * 1.02
        << "' fill='" << colors[piece[first] % std::size(colors)] << "'/>\n";
  }
  out << "</g>\n";
}

inline void draw(std::ostream &out, const crack::Panel &panel, const crack::Sheet &sheet) {
  auto [left, right] = std::ranges::minmax(panel.outline, {}, &crack::Point::x);
  auto [bottom, top] = std::ranges::minmax(panel.outline, {}, &crack::Point::y);
  double width = right.x - left.x, margin = width / 40, pen = width / 400;

  // The pen and the spacing each get three figures, however small the panel is.
  int decimals = std::max(3, 2 - int(std::floor(std::log10(std::min(pen, panel.spacing)))));
  out << std::fixed << std::setprecision(decimals) << "<svg xmlns='http://www.w3.org/2000/svg' viewBox='"
      << left.x - margin << ' ' << -top.y - margin << ' ' << width + 2 * margin << ' '
      << top.y - bottom.y + 2 * margin << "'>\n<g transform='scale(1 -1)'>\n";
  draw_fragments(out, sheet, panel.spacing);

  out << "<g fill='none' stroke-linejoin='round' stroke-linecap='round' stroke-width='" << pen << "'>\n";
  for (const crack::Crack &crack : sheet.cracks()) {
    for (const auto &path : crack.paths) draw_line(out, path, "#c1121f");
  }
  for (const crack::Flaw &flaw : panel.flaws) draw_line(out, {flaw.line.from, flaw.line.to}, "#000000");
  if (auto first = sheet.first_failure()) draw_line(out, crack::circle(first->at, 6 * pen, 24), "#003049");
  out << "</g>\n</g>\n</svg>\n";
}
