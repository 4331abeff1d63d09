// Holds ACCURACY.md's figures for how much compression breaks glass, in the built library.
#include "turned.hpp"

// In MPa, over the strip's whole section.
static double first_failure_under(const Panel &panel, double move, double degrees = 0) {
  Sheet sheet = turned_test(panel, degrees, {move});
  return std::abs(pull_at(first_failure(sheet), degrees)) / 10;
}

static Panel cut_strip(double depth, double x = 20, double lean = 0) {
  Panel panel = tough_strip();
  panel.flaws = {{{{x - lean, -1}, {x + lean * depth, depth}}, 0}};
  return panel;
}

static void a_light_push_crumbles_a_cut_strip_and_not_a_sound_one() {
  Sheet cut(cut_strip(3), strip_clamps, {pull(-0.1)}), sound(tough_strip(), strip_clamps, {pull(-0.1)});
  EXPECT(is_near(first_failure(cut).grips[1].force_x, -292, 0.002));
  EXPECT(sound.run() && sound.breaks().empty());
}

static void a_deeper_cut_crumbles_sooner_however_strong_the_glass_is() {
  struct Case {
    double depth, square, least;
  };
  for (auto [depth, square, least] : {Case{0.5, 63, 44}, Case{3, 29, 26}, Case{10, 15, 7.8}}) {
    Panel strong = cut_strip(depth);
    strong.glass.strength = 1e6;
    for (const Panel &panel : {cut_strip(depth), strong}) EXPECT(is_near(first_failure_under(panel, -1), square, 0.025));

    double lowest = INFINITY;
    for (double degrees = 0; degrees < 60; degrees += 4) {
      for (double lean : {0, 1}) {
        Panel panel = cut_strip(depth, 20 + degrees / 50, lean);
        double push = first_failure_under(panel, -1, degrees), ratio = push / first_failure_under(panel, 1, degrees);
        EXPECT(1.8 <= ratio && ratio <= 8);
        lowest = std::min(lowest, push);
      }
    }
    EXPECT(least <= lowest && lowest < 1.15 * least);
  }
}

// The bend leaves a crack that stops short of the top.
static void a_crack_that_has_run_crumbles_as_a_cut_does() {
  Sheet sheet(cut_strip(3), strip_clamps, {{{0, 0, -0.0005}, {0, 0, 0.0005}}, pull(0), pull(-0.1)});
  EXPECT(sheet.run_to(2) && !sheet.breaks().empty());
  size_t before = sheet.breaks().size();
  while (sheet.breaks().size() == before) EXPECT(sheet.step() != crack_Step_finished);
  EXPECT(is_near(sheet.breaks().back().grips[1].force_x / 10, -11, 0.05));
}

static void sound_glass_is_crushed_by_a_few_times_its_strength() {
  Panel panel = tough_strip();
  for (double ratio : {0.0, 0.22, 0.33}) {
    panel.glass.poissons_ratio = ratio;
    for (double degrees = 0; degrees <= 30; degrees += 5) {
      double share = first_failure_under(panel, -20, degrees) / panel.glass.strength;
      EXPECT(ratio == 0.22 ? 2.1 <= share && share <= 3.4 : 1.4 <= share && share <= 5);
    }
  }
}

static Panel strengthened_panel(double compression = 700) {
  Panel panel = tough_strip();
  panel.glass.strength = 3000;
  panel.built_in = compressed_edges(2, compression);
  return panel;
}

static size_t breaks_at_rest(const Panel &panel) {
  Sheet sheet(panel, {}, {});
  EXPECT(sheet.run());
  return sheet.breaks().size();
}

static void an_open_chip_shatters_a_compressed_rim() {
  auto breaks_under = [](double compression) {
    Panel panel = strengthened_panel(compression);
    panel.flaws = cut_strip(0.5).flaws;
    return breaks_at_rest(panel);
  };
  EXPECT(breaks_under(75) == 0 && breaks_under(80) > 0 && breaks_under(700) > 1000);
}

static void a_chip_that_is_a_fine_flaw_holds_until_a_pull_overcomes_the_rim() {
  Panel panel = strengthened_panel();
  panel.fine_flaws = {{{20, 0}, 0.5}};
  EXPECT(breaks_at_rest(panel) == 0);
  EXPECT(is_near(opening_force(panel, 0, strip_clamps, 0.6) / 10, 567, 0.01));
}

static void so_does_a_deeper_one_that_is_a_notch_with_a_fine_flaw() {
  Panel panel = strengthened_panel();
  panel.holes = {circle({20, 0}, 1)};
  panel.fine_flaws = {{{20, 1}, 0.05}};
  EXPECT(breaks_at_rest(panel) == 0 && opening_force(panel, 0, strip_clamps, 0.6) / 10 > 500);
}

int main() {
  a_light_push_crumbles_a_cut_strip_and_not_a_sound_one();
  a_deeper_cut_crumbles_sooner_however_strong_the_glass_is();
  a_crack_that_has_run_crumbles_as_a_cut_does();
  sound_glass_is_crushed_by_a_few_times_its_strength();
  an_open_chip_shatters_a_compressed_rim();
  a_chip_that_is_a_fine_flaw_holds_until_a_pull_overcomes_the_rim();
  so_does_a_deeper_one_that_is_a_notch_with_a_fine_flaw();
}
