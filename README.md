# A Crack Crossing Glass

This is a library for C++ that stretches or bends a sheet of glass within its plane, and follows the
cracks that cross it. It's for exploring why panels with similar edges fail at different loads.

You give it an outline, holes, flaws, built-in stress and a schedule of loads. It relaxes a lattice of
springs, breaks the most overloaded bond, and relaxes again before the load moves on. It returns the
first failure, the cracks' paths and the fragments. Its units are millimetres, newtons and MPa.

## Break a panel
Save this as example.cpp. It pulls apart a panel that has a hole, and a cut in its lower edge.
```cpp
#include <cstdio>
#include "crack.hpp"

int main() {
  using namespace crack;
  Panel panel = {
      .outline = rectangle(0, 0, 60, 30),
      .holes = {circle({34, 18}, 2)},
      .flaws = {{.line = {{30, 0}, {30, 4}}, .strength_left = 0}},
      .built_in = {{rectangle(0, 0, 60, 2), {.xx = -3, .yy = 0, .xy = 0}}},
      .glass = {.thickness = 0.5, .youngs_modulus = 72000, .poissons_ratio = 0.22,
                .strength = 23, .weibull_modulus = 15, .seed = 1},
      .spacing = 0.5};
  Grip left = {rectangle(0, 0, 2, 30), crack_Hold_clamp, {0, 15}};
  Grip right = {rectangle(58, 0, 60, 30), crack_Hold_clamp, {60, 15}};
  Stage pull = {{.x = 0, .y = 0, .turn = 0}, {.x = 0.1, .y = 0, .turn = 0}};

  Sheet sheet(panel, {left, right}, {pull});  // This throws Refused if a part is wrong.
  if (!sheet.run()) return 1;                 // The lattice wouldn't settle.
  if (auto first = sheet.first_failure()) {
    std::printf("first failure at (%.1f, %.1f) under %.0f N\n", first->at.x, first->at.y,
                first->grips[1].force_x);
  }
  std::printf("%zu fragments\n", sheet.fragments().pieces.size());
}
```
Build the library, which needs the `stet` compiler, and then build and run the example.
```sh
stet release crack.stet --lib c -o dist/c
c++ -std=c++20 -O2 -Idist/c -Ihosts/cpp example.cpp dist/c/libcrack.a -pthread -o dist/example
dist/example
```
It prints:
```text
first failure at (30.1, 4.2) under 64 N
2 fragments
```
- The **spacing** is the length of a bond. Each bond's strength is drawn from a Weibull distribution,
  by the seed.
- A **flaw** is a line. The bonds that it crosses keep `strength_left` of their strength, so 0 makes
  an open cut.
- A **grip** holds the points in a region, as a clamp or as rollers (`x_only`, `y_only`). Each
  **stage** moves every grip steadily to a new pose, so you set movements and read forces. Move grips
  apart to stretch the panel, and turn them to bend it like a beam on its edge.
- A **load** is a place in the schedule: 1.25 is a quarter of the way through the second stage. It
  stops by itself at each failure, so one long stage is as exact as many short ones.
- **Built-in stress** relaxes first, with nothing holding the sheet. Any bonds that it breaks are at
  load 0, with no force on any grip. Then the grips close on their points where those lie, and poses
  count from there.
- `run()` is false only if the lattice can't settle where the load is, or at the next place where it
  has to stop. The sheet is then **stuck,** but all that happened can still be read.
- `breaks()` lists every break with the grips' forces just before it, and `cracks()` joins them into
  paths. The **first failure** is the first bond to break, even if the crack then stops.

To see each break, or to stop early, call `step()` in place of `run()`, and read `points()`,
`displacements()`, `bonds()` and `stresses()` as you go. [crack.hpp](hosts/cpp/crack.hpp) wraps the
generated `crack.h`, which documents each field.

## Film a crack
`run_to(load)` runs the sheet to a load that you name, and says whether it got there. Bonds break on
the way, each at its own load, up to and including yours. This program pries a cut open, so that its
crack grows a little in each of ten pictures. Build it in the same way.
```cpp
#include <cstdio>
#include <fstream>
#include "crack.hpp"
#include "picture.hpp"

int main() {
  using namespace crack;
  Panel panel = {
      .outline = rectangle(0, 0, 60, 30),
      .flaws = {{.line = {{30, -1}, {30, 4}}, .strength_left = 0}},
      .glass = {.thickness = 0.5, .youngs_modulus = 72000, .poissons_ratio = 0.22,
                .strength = 1000, .weibull_modulus = INFINITY, .seed = 1, .toughness = 0.75},
      .spacing = 0.5};
  Grip left = {rectangle(25, 0, 29, 2), crack_Hold_clamp, {27, 0}};
  Grip right = {rectangle(31, 0, 35, 2), crack_Hold_clamp, {33, 0}};
  Sheet sheet(panel, {left, right}, {{{0, 0, 0}, {0.016, 0, 0}}});

  for (int frame = 1; frame <= 10; frame++) {
    // Work each load out afresh, since a running sum could miss the schedule's end.
    if (!sheet.run_to(frame / 10.0)) {
      if (sheet.is_stuck()) return 1;  // The lattice wouldn't settle.
      continue;                        // The sheet declined this load, so skip the frame.
    }
    double length = 0;
    for (const Crack &crack : sheet.cracks()) length += crack.length;
    std::printf("load %.1f: %4.1f N, %4.1f mm of crack\n", sheet.load(), sheet.grips()[1].force_x, length);
    std::ofstream picture("frame-" + std::to_string(frame) + ".svg");
    draw(picture, panel, sheet);
  }
}
```
It prints:
```text
load 0.1: 13.5 N,  0.3 mm of crack
load 0.2: 14.1 N,  4.9 mm of crack
load 0.3:  9.1 N, 12.4 mm of crack
load 0.4:  5.6 N, 18.8 mm of crack
load 0.5:  4.7 N, 21.7 mm of crack
load 0.6:  3.0 N, 25.7 mm of crack
load 0.7:  3.0 N, 26.8 mm of crack
load 0.8:  2.4 N, 29.2 mm of crack
load 0.9:  2.4 N, 29.7 mm of crack
load 1.0:  2.2 N, 31.5 mm of crack
```
Each picture has the fragments in color, the cracks in red and a ring around the first failure.
- A film has just the breaks that a plain run has, and you may mix `run_to()`, `step()` and `run()`.
  To keep that true, the sheet **declines** a load that's short of a failure by less than about one
  part in a million. `run_to()` is then false, but the sheet isn't stuck, and can go on.
- Naming 0 gives the panel at rest under its built-in stress, and naming the schedule's end finishes
  the test.
- A sheet can't go back. To see half the failure load, find that load with one sheet, and run a new
  one to half of it.

## Break it from its edge finish
If the glass has a **toughness,** in MPa √m, then its `strength` is that of sound glass. A bond near a
cut or a crack falls to its tip strength, if that's lower. That's toughness / (1.44 √spacing), times
its own scatter and scratches' shares. Such glass can also have flaws that are only microns deep.
- A **fine flaw** lies at the nearest place on the edge, the outline's or a hole's. It weakens one bond
  within two spacings, so that it opens when the tension along the edge reaches toughness /
  (1.12 √(π × depth)). Compression presses it shut.
- A **finish** scatters fine flaws along the edge in its region, by the seed. Their depths are
  lognormal, and `spread` is the standard deviation of their logarithms.

Add these lines to the first example, just before it makes the sheet.
```cpp
panel.flaws = {};
panel.glass.strength = 1000;
panel.glass.toughness = 0.75;
panel.fine_flaws = {{.at = {30, 0}, .depth = 0.02}};
panel.finishes = {{.region = rectangle(10, -1, 50, 1), .flaws_per_mm = 10,
                   .median_depth = 0.01, .spread = 0.4}};
```
It then prints:
```text
first failure at (10.4, 0.3) under 1089 N
2 fragments
```
Now `first->fine_flaw` is the origin's place in `sheet.fine_flaws()`. That lists the given flaws and
then the drawn ones, each with its place, depth, opening tension, bond and finish.

## Try the demo
    c++ -std=c++20 -O2 -Idist/c hosts/cpp/lab.cpp dist/c/libcrack.a -pthread -o dist/lab
    dist/lab bend out/bend
    dist/lab stretch out/stretch
    dist/lab finish out/finish

The demo breaks eight cover glasses whose edges have slightly different chips, and writes `panels.csv`
and a picture of each. `finish` stretches eight with ground edges and eight with polished ones instead,
and tables each one's failure load and its origin's place and depth.

## Before you trust a result
Strains are small and slow here, with no inertia, fatigue or buckling. [ACCURACY.md](ACCURACY.md) has
the measured errors and costs, and these matter most.

**When you draw a panel**
- Draw a crack as an open flaw. A sharp notch that's drawn as a hole or in the outline ignores the
  toughness, and one bore 43 times the force that the open flaw did.
- Smooth a measured outline. With 0.005 mm of roughness, fine flaws opened at 0.68 to 2.1 times their
  tension.
- Don't compress a cut or a crack. Its faces pass through each other, so a few tens of MPa crumble the
  glass beside it. Give a chip in strengthened glass as a fine flaw instead.
- Make grips, and built-in stress at an edge, at least two spacings deep.
- With no toughness, a panel's strength depends on the spacing, so compare panels at one spacing.

**When you read the results**
- Compare panels that have open flaws by their peak forces. Where a flaw's tip lies in the lattice can
  take a third off the first failure, and the flaw's direction can take a quarter off the peak.
- A fine flaw opens within 3% of its tension on a level or upright edge, 15% on a slanted one and 25%
  on a wide curve. Corners, tight curves and small holes are much worse.
- Fragments can't measure how tempered glass dices. A panel that built-in stress shatters stays one
  fragment, since the last bond to each piece bears nothing and never breaks.

A panel of 10,000 lattice points takes 0.1 s to its first failure. One of a million takes 95 s and
5.8 GB, and is the largest that's accepted unless you raise `Limits.max_points`.

## What's proved, and what's only tested
Stet's compiler proves the rules below for every input, in calls that return. They speak of the forces
and stresses that the library works out, and of its own answers to whether a point is in a grip or a
flaw crosses a bond. That the forces balance is **checked on every step.** It isn't proved that they
ever will, or that a run ends.

**Bonds and fragments**
- A bond starts cut just when an open flaw crosses it. A cut or broken bond never heals.
- A bond breaks only when the lattice has settled and the bond's stress is beyond its present
  strength. One breaks at a time: the most overloaded for its strength, or the first of those that tie.
- Once a sheet is made, no bond's strength rises. It only falls to its tip strength, as a bond within
  1.25 spacings breaks. That every bond so near a break or a cut does fall is only tested.
- `breaks()` has each broken bond once, in order, with the load, its stress and the grips' readings
  from just before it broke. `first_failure()` is the first of them.
- Every lattice point has a bond, intact or parted, and is in exactly one fragment. No unbroken bond
  joins two fragments, and no fragment can be divided without cutting one. Each has the number of
  points that it says.

**The load**
- The lattice counts as settled just when every point's net force and turning moment are finite,
  and are within the tolerance that you set unless a grip holds the point that way. At load 0, no
  point counts as held.
- The load never changes while a bond is overloaded or the lattice hasn't settled. It only goes
  forward, stays within the schedule, and never passes the end of a stage in one step.
- The load stops at the next failure that's forecast, unless the stage's end or a named load comes
  first. The forecast is a straight line to where the lattice settles at a later load. It puts a
  failure where a bond is one part in a million beyond its strength (or a strain of 1e-12, if that's
  more), to within the load's rounding. It's only tested that the lattice follows the forecast, and
  that the forecast misses no bond whose overload would come and go again.
- If `run` returns true, the schedule has ended, the lattice has settled and no bond is overloaded.
- If `run_to` returns true, the load is exactly the one named, the lattice has settled and no bond is
  overloaded. The load never passes the one named. A load that's passed, outside the schedule or not a
  number gets false, and changes nothing.
- Otherwise, `run` and `run_to` return false only if an attempt to relax has failed, in that call or
  an earlier one, and then the sheet is stuck. That they first find every failure where the lattice can
  settle is only tested. `run_to` may also decline a load that's strictly between two of the load's own
  stops, and then the sheet isn't stuck. That it only declines one for good reason is only tested.
- While a sheet waits between stops, no bond changes, and nor does the forecast or the solver. Once
  the lattice can't settle at its next stop, no bond ever breaks and the load stays within the stage.
  That a whole film then has a plain run's breaks is only tested.
- A sheet that's stuck never changes.

**Fine flaws**
- The given fine flaws are listed first, each with its depth and a bond. No fine flaw is deeper than
  the spacing or has a bond over two spacings away, and running a sheet never changes the list.
- No bond's `strength` is more than the `bond_strength` that's listed for a fine flaw in it. That this
  matches the flaw's opening tension is only tested.
- A bond that a fine flaw weakens is overloaded just when its tension is beyond its `strength`, or its
  usual stress is beyond its `shut_strength`.
- While such a bond isn't stretched, its flaw changes neither whether it's overloaded nor by how much.
  That compression along an edge leaves it unstretched is only tested, as is that a whole panel then
  breaks as it does with no fine flaws.
- A break names a fine flaw just when the flaw's `bond_strength` was that bond's strength, and the
  bond was stretched with a tension beyond it. Of flaws that tie, it names the first.

**Checked by the compiler:** making a sheet, running it and tracing its cracks use no clock, outside
randomness or anything else beyond their arguments. So the same panel, grips, schedule, limits and
named loads give the same cracks.

**The rest is only tested:**
- The forces, stresses, displacements and grips' readings are right, and a bond really is overloaded
  wherever the load stops for one.
- The grips close on the sheet at rest and move with the load. Unmoved ones change nothing, and bear
  no force.
- The lattice has the panel's shape, its bonds have their strengths and built-in stress, and long
  lists load quickly.
- The edge and its curves are found, and fine flaws lie and open where they should. A finish draws the
  flaws that it describes, whatever the spacing, grips, holes and later finishes.
- Cracks' paths, and fragments' areas and centers, match the broken bonds.
- Bad input is refused, the C++ code works, its pictures read back at many scales, and this page's
  examples print what it shows.

The tests compare whole runs of varied glasses with a plain dense model, and check that every result
scales with the spacing. They compare the mechanics with beam theory, Kirsch's hole, Lamé's ring,
Golovin's arch and an edge crack's stress intensity, and measure what ACCURACY.md says of
open flaws' tips and directions. None compares it with real glass.

## Work on it
[NOTES.md](NOTES.md) has the rules that must always hold, and the finer ones that this page leaves out.
In src/, panel.stet builds a panel, sheet.stet runs it, and gauge.stet says how a fine flaw gets its
bond. Check a change with `stet prove` and `stet test --scripts`. That also runs the demo, this page's
examples and the C++ tests in hosts/cpp/tests. `test/hosts.sh FILE` runs just one of those tests.
