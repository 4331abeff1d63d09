// Tests fine flaws on curved edges, in the built library.
#include "tough_strip.hpp"

// Its flaws open at 119.5 MPa. By Lamé's solution, the tension all round its edge is 0.195 times
// the compression in its middle.
static Panel disc(double radius, double compression, const Polygon &flaws, int corners = 64) {
  Panel panel = {.outline = circle({0, 0}, radius, corners),
                 .built_in = {{circle({0, 0}, radius / 2), {-compression, -compression, 0}}},
                 .glass = tough_strip().glass,
                 .spacing = 0.5};
  panel.glass.strength = 3000;
  for (Point at : flaws) panel.fine_flaws.push_back({at, 0.01});
  return panel;
}

static void a_flaw_in_a_disc_opens_beyond_its_tension() {
  for (const Panel &panel : {disc(10, 800, {{-8.66, -5}}), disc(20, 800, {{-16.87, 10.75}})}) {
    Sheet sheet(panel, {}, {});
    Break first = first_failure(sheet);
    EXPECT(first.load == 0 && first.fine_flaw == 0);
  }
}

static void a_flaw_in_a_disc_holds_short_of_its_tension() {
  Sheet sheet(disc(20, 430, {{19.18, -5.68}}), {}, {});
  EXPECT(sheet.run() && sheet.breaks().empty());
}

// A flaw changes no stress until it opens, so one sheet can try them all.
static void so_does_a_flaw_at_any_half_degree() {
  for (double radius : {10, 20, 40}) {
    for (int corners : {64, 1024}) {
      Sheet holding(disc(radius, 430, circle({0, 0}, radius, 720), corners), {}, {});
      EXPECT(holding.run() && holding.breaks().empty());

      Sheet opening(disc(radius, 800, circle({0, 0}, radius, 720), corners), {}, {});
      EXPECT(opening.step() == crack_Step_relaxed);
      std::vector<double> stresses = opening.stresses();
      for (const PlacedFlaw &flaw : opening.fine_flaws()) EXPECT(stresses[flaw.bond.value()] > flaw.bond_strength);
    }
  }
}

int main() {
  a_flaw_in_a_disc_opens_beyond_its_tension();
  a_flaw_in_a_disc_holds_short_of_its_tension();
  so_does_a_flaw_at_any_half_degree();
}
