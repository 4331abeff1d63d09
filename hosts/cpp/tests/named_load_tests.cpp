// Tests running a sheet to a named load, in the built library.
#include "samples.hpp"

static const Stage bend = {{0, 0, -0.006}, {0, 0, 0.006}};

static Sheet mounted(const std::vector<Stage> &schedule = {pull(0.2)}, const Panel &panel = finely_flawed_strip()) {
  return Sheet(panel, strip_clamps, schedule);
}

// Whether it says that it got there. If so, that has to be true.
static bool gets_to(Sheet &sheet, double load) {
  if (!sheet.run_to(load)) return false;
  EXPECT(sheet.load() == load && sheet.is_settled());
  std::vector<crack_Bond> bonds = sheet.bonds();
  std::vector<double> stresses = sheet.stresses();
  for (size_t bond = 0; bond < bonds.size(); bond++) EXPECT(stresses[bond] <= bonds[bond].strength);
  return true;
}

static bool have_same_breaks(const Sheet &one, const Sheet &other) {
  return std::ranges::equal(one.breaks(), other.breaks(), [](auto &a, auto &b) { return are_same(a, b); });
}

static bool pulls_with(const Sheet &sheet, double force) { return is_near(sheet.grips()[1].force_x, force, 1e-3); }

static void a_strip_waits_at_each_load_before_it_fails() {
  Sheet sheet = mounted();
  for (int tenths : {1, 2, 3}) {
    EXPECT(gets_to(sheet, tenths / 10.0) && sheet.breaks().empty());
    EXPECT(is_near(sheet.grips()[1].pose.x, 0.02 * tenths, 1e-3) && pulls_with(sheet, 375 * tenths));
  }
}

static void bonds_break_on_the_way_at_their_own_loads() {
  Sheet sheet = mounted();
  EXPECT(gets_to(sheet, 0.5) && sheet.breaks().size() == 91);
  std::vector<crack_Piece> pieces = sheet.fragments().pieces;
  EXPECT(pieces.size() == 2 && pieces[0].point_count == 1840 && pieces[1].point_count == 1840);
  Break first = sheet.first_failure().value();
  EXPECT(std::abs(first.load - 0.320) < 5e-4 && is_near(first.grips[1].force_x, 1199, 1e-3) && first.fine_flaw == 0);
  EXPECT(gets_to(sheet, 1) && sheet.step() == crack_Step_finished);
}

static void a_crack_in_a_bent_strip_can_be_seen_as_it_grows() {
  Sheet sheet = mounted({bend});
  auto shows = [&](size_t breaks, double moment) {
    return sheet.breaks().size() == breaks && is_near(sheet.grips()[1].moment, moment, 1e-3);
  };
  EXPECT(gets_to(sheet, 0.5) && shows(0, 3681));
  EXPECT(gets_to(sheet, 0.6) && shows(174, 2186));
  EXPECT(gets_to(sheet, 0.75) && shows(178, 2731));
  EXPECT(sheet.run() && sheet.breaks().size() == 184);
}

static void a_load_may_be_in_a_later_stage() {
  Sheet sheet = mounted({pull(0.05), pull(-0.05)});
  EXPECT(gets_to(sheet, 1.25) && pulls_with(sheet, 468.7));
  EXPECT(gets_to(sheet, 1.75) && pulls_with(sheet, -468.7) && sheet.breaks().empty());
}

static void load_0_is_the_panel_at_rest() {
  Panel panel = finely_flawed_strip();
  panel.built_in = {{rectangle(10, -1, 30, 2), {300, 0, 0}}};
  Sheet sheet = mounted({pull(0.2)}, panel);
  EXPECT(gets_to(sheet, 0) && sheet.breaks().size() == 337 && sheet.first_failure()->fine_flaw == 0);
  for (const Reading &grip : sheet.grips()) EXPECT(are_same(grip, Reading{}));
}

static void a_load_outside_the_schedule_changes_nothing() {
  Sheet sheet = mounted();
  EXPECT(gets_to(sheet, 0.1));
  for (double load : std::initializer_list<double>{-0.1, 1.5, INFINITY, NAN}) {
    EXPECT(!gets_to(sheet, load) && sheet.load() == 0.1 && pulls_with(sheet, 375));
  }
  EXPECT(gets_to(sheet, 0.2) && pulls_with(sheet, 750));
}

// This strip is symmetric, so the least change in rounding could break it at the other end.
static void a_film_shows_the_cracks_that_a_plain_run_makes() {
  Panel panel = strip();
  panel.flaws = {};
  Sheet whole = mounted({pull(0.2)}, panel);
  EXPECT(whole.run() && !whole.breaks().empty());
  std::vector<double> hundredths, failures;
  for (int frame = 0; frame <= 100; frame++) hundredths.push_back(frame / 100.0);
  for (const Break &entry : whole.breaks()) failures.push_back(entry.load);
  for (const std::vector<double> &loads : {hundredths, failures}) {
    Sheet filmed = mounted({pull(0.2)}, panel);
    for (double load : loads) EXPECT(gets_to(filmed, load));
    EXPECT(have_same_breaks(filmed, whole));
  }
}

static Sheet drilled_strip() {
  Panel panel = tough_strip();
  panel.glass.strength = 100;
  panel.glass.toughness = 0;
  panel.holes = {circle({20, 10}, 3)};
  return mounted({pull(0.2)}, panel);
}

// Two bonds all but tie, and both are just beyond their strength at the second load.
static void naming_a_load_just_short_of_a_failure_changes_no_break() {
  Sheet whole = drilled_strip(), filmed = drilled_strip();
  EXPECT(whole.run() && whole.breaks().size() == 62 && std::abs(whole.first_failure()->load - 0.0877402) < 5e-8);
  EXPECT(gets_to(filmed, 0.08774011) && filmed.breaks().empty());

  Sheet early = drilled_strip();
  for (Sheet *sheet : {&early, &filmed}) {
    EXPECT(!gets_to(*sheet, 0.08774015) && !sheet->is_stuck() && sheet->load() < 0.08774015);
    EXPECT(gets_to(*sheet, 0.5) && sheet->run() && have_same_breaks(*sheet, whole));
  }
}

static void a_lattice_that_wont_settle_is_stuck() {
  Sheet sheet(finely_flawed_strip(), strip_clamps, {pull(0.2)}, {.max_points = 9999, .max_iterations = 3, .tolerance = 1e-30});
  EXPECT(!sheet.is_stuck() && !gets_to(sheet, 0.1) && sheet.is_stuck());
}

// The stage's end is too far for the lattice to settle, so a plain run ends at the last break.
static void a_sheet_gets_past_its_last_stop_until_it_is_stuck() {
  Sheet sheet = mounted({{{0, 0, 0}, {1e7, 3e6, 0.3}}}, finely_flawed_strip(1));
  EXPECT(gets_to(sheet, 1e-9) && sheet.breaks().empty());
  EXPECT(gets_to(sheet, 1e-5) && sheet.breaks().size() == 46 && !sheet.is_stuck());
  EXPECT(!gets_to(sheet, 1) && sheet.is_stuck() && sheet.load() == 1e-5);
  EXPECT(!gets_to(sheet, 2e-5) && gets_to(sheet, 1e-5) && sheet.is_stuck());
}

int main() {
  a_strip_waits_at_each_load_before_it_fails();
  bonds_break_on_the_way_at_their_own_loads();
  a_crack_in_a_bent_strip_can_be_seen_as_it_grows();
  a_load_may_be_in_a_later_stage();
  load_0_is_the_panel_at_rest();
  a_load_outside_the_schedule_changes_nothing();
  a_film_shows_the_cracks_that_a_plain_run_makes();
  naming_a_load_just_short_of_a_failure_changes_no_break();
  a_lattice_that_wont_settle_is_stuck();
  a_sheet_gets_past_its_last_stop_until_it_is_stuck();
}
