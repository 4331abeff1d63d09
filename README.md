# A Crack Crossing Glass

A library for C++ that stretches or bends a sheet of glass within its plane, and follows the cracks
that cross it. You give it an outline, holes, flaws, edge finishes, built-in stress and a schedule of
loads. It relaxes a lattice of springs, breaks the most overloaded bond, and relaxes again before the
load moves on. It returns the first failure and its origin, the cracks' paths and the fragments.

## Try it
    stet release crack.stet --lib c -o dist/c
    c++ -std=c++20 -O2 -Idist/c hosts/cpp/lab.cpp dist/c/libcrack.a -pthread -o dist/lab
    dist/lab bend out/bend
    dist/lab stretch out/stretch
    dist/lab finish out/finish

The demo breaks eight cover glasses whose edges have slightly different chips. It writes
`panels.csv`, and an SVG of each panel with its fragments in color, its cracks in red and a ring
around its first failure. `finish` stretches eight with ground edges and eight with polished ones
instead, and tables each one's failure load and its origin's place and depth.

## Call it
Build this as the demo is built, with `-Ihosts/cpp` too. Units are millimetres, newtons and MPa.
```cpp
#include <cstdio>
#include "crack.hpp"

int main() {
  using namespace crack;
  Panel panel = {
      .outline = rectangle(0, 0, 60, 30),
      .holes = {circle({34, 18}, 2)},
      .flaws = {{.line = {{30, 0}, {30, 4}}, .strength_left = 0}},
      .built_in = {{rectangle(0, 0, 60, 2), {.xx = -3, .yy = 0, .xy = 0}}},
      .glass = {.thickness = 0.5, .youngs_modulus = 72000, .poissons_ratio = 0.22,
                .strength = 23, .weibull_modulus = 15, .seed = 1},
      .spacing = 0.5};
  Grip left = {rectangle(0, 0, 2, 30), crack_Hold_clamp, {0, 15}};
  Grip right = {rectangle(58, 0, 60, 30), crack_Hold_clamp, {60, 15}};
  Stage pull = {{.x = 0, .y = 0, .turn = 0}, {.x = 0.1, .y = 0, .turn = 0}};

  Sheet sheet(panel, {left, right}, {pull});  // This throws Refused if a part is wrong.
  if (!sheet.run()) return 1;                 // The lattice wouldn't settle.
  if (auto first = sheet.first_failure()) {
    std::printf("first failure at (%.1f, %.1f) under %.0f N\n", first->at.x, first->at.y,
                first->grips[1].force_x);
  }
  std::printf("%zu fragments\n", sheet.fragments().pieces.size());
}
```
- A **flaw** is a line. The bonds that it crosses keep `strength_left` of their strength, so 0 is an
  open cut. [Don't compress one.](#compression-beside-a-cut-or-a-crack)
- A **grip** holds the points in a region, as a clamp or as rollers (`x_only`, `y_only`). Each
  **stage** moves every grip steadily to a new pose. Move grips apart to stretch, and turn them to bend.
- A **load** is a place in the schedule: 1.25 is a quarter of the way through the second stage. It
  stops by itself at each failure, so one long stage is as exact as many short ones.
- `run()` is **false** only if the lattice can't settle where the load is, or at the next place where
  it has to stop: the next failure, or else the stage's end. All that happened can still be read.
  Rounding may keep it from settling once a grip has moved some 10,000 spacings, or 1 at a tolerance
  of 1e-12. So a very long stage has all of its failures up to there, and may then end that way.
- **A load is rounded,** so the grips move in steps of up to 2.2e-16 × the load × the stage's move,
  and a failure can be one step late. That never matters in the first stage. In the second, a move
  of 1e10 mm places a failure to about 2e-6 mm. If two steps are too far for the lattice to settle,
  the run stops as unsettled without that failure.
- **Built-in stress** relaxes first, with nothing holding the sheet. Any bonds that it breaks are at
  load 0, with no force on any grip. Then the grips close on their points where those lie, and poses
  count from there.
- `breaks()` lists every break with the grips' forces just before it, and `cracks()` joins them into
  paths. To see each break, or to stop early, call `step()` in place of `run()`, and read `points()`,
  `displacements()`, `bonds()` and `stresses()` as you go.

[crack.hpp](hosts/cpp/crack.hpp) wraps the generated `crack.h`, which documents each field.

## Film it
`run_to(load)` runs the sheet to a load that you name, and says whether it got there. Bonds break on
the way, each at its own load, up to and including yours. The sheet then waits, and all that you read
is of that load. Include `<fstream>` and [picture.hpp](hosts/cpp/picture.hpp), and put this before
the `run()` above, for a frame at every hundredth of the schedule.
```cpp
const int stages = 1, frames = 100;
for (int frame = 0; frame <= frames; frame++) {
  // Work each load out afresh. A running sum of 0.01s would overshoot the schedule's end.
  if (!sheet.run_to(double(stages) * frame / frames)) {
    if (sheet.is_stuck()) return 1;  // The lattice wouldn't settle.
    continue;                        // The sheet declined this load, so skip the frame.
  }
  std::printf("%.2f: %.1f N\n", sheet.load(), sheet.grips()[1].force_x);
  std::ofstream picture("frame-" + std::to_string(frame) + ".svg");
  draw(picture, panel, sheet);
}
```
- Mix `run_to()`, `step()` and `run()` as you like. Naming 0 gives the panel at rest under its
  built-in stress, and naming the schedule's end finishes the test.
- **A sheet can't go back.** To see half the failure load, find that load with one sheet, and run a
  new one to half of it.
- **A film has just the breaks that a plain run has,** whatever loads you name.
- So the sheet may **decline** a load. Left to itself, the load stops one part in a million beyond a
  bond's strength, and breaking the bond within that margin could tip a tie the other way. `run_to()`
  is then false and `is_stuck()` is too. The sheet is short of that load, and can go on to a later one.
  With a tolerance at the limit of rounding, it also declines a load where it can't readily settle.
  It never declines a stage's end, or a load from a plain run's `breaks()` if you don't round it.
- It's **false,** and changes nothing, for a load that's already passed, negative, beyond the
  schedule's end or not a number. Otherwise it's false only if the lattice can't settle on the way.
  Then `is_stuck()` is true, and all that happened can still be read. After that the load stays put,
  even if you name a nearer one.
- A frame with no break before it needs no solve. It takes 0.02 s at 100,000 points, and 0.2 s at a
  million.

## Break it from its edge finish
Give the glass a toughness before you make the sheet, and it can have flaws that are microns deep.
```cpp
panel.flaws = {};
panel.glass.strength = 1000;   // Now that of sound glass.
panel.glass.toughness = 0.75;  // MPa √m
panel.fine_flaws = {{.at = {30, 0}, .depth = 0.02}};
panel.finishes = {{.region = rectangle(10, -1, 50, 1), .flaws_per_mm = 10,
                   .median_depth = 0.01, .spread = 0.4}};
```
After the run, `first->fine_flaw` is the origin's place in `sheet.fine_flaws()`, if it has one. That
lists the given flaws and then the drawn ones, each with its place, depth, opening tension, bond and
finish.
- With a **toughness,** a bond within 1.25 spacings of a broken or cut one falls to its tip strength,
  if that's lower: toughness / (1.44 √spacing), times its own scatter and scratches' shares. `bonds()`
  has each one's present strength.
- A **fine flaw** lies at the nearest place on the edge, the outline's or a hole's. It opens when the
  tension along the edge reaches toughness / (1.12 √(π × depth)), by weakening one bond within two
  spacings. The lowest strength in a bond counts, and of flaws that tie, the first.
- **Compression presses a fine flaw shut.** Its bond then bears its `shut_strength`, which is what it
  would have with no fine flaws, and which falls beside a crack as usual. A break at that strength
  names no flaw. A flaw that was pressed shut still opens at its usual tension.
- **A bond that a fine flaw weakens** has the flaw's `bond_strength` as its `strength`. Its stress, in
  `stresses()` and `breaks()`, is the tension that the flaw feels: Young's modulus times its stretch,
  and up to a quarter more for bending, with no shear. If it's more, it's the usual stress times
  `strength` / `shut_strength` instead. So it's beyond `strength` whichever way the bond breaks.
- A **finish** scatters fine flaws along the edge in its region, by the seed. Their depths are
  lognormal, and `spread` is the logarithm's standard deviation. A seed has the same flaws at any
  spacing, and on whatever edge a new hole leaves. One with no bond in reach never opens.
- **Refused:** fine flaws or finishes with no toughness; a depth or a median that's zero or beyond the
  spacing, even if it's drawn; a given flaw that's over a spacing from the edge, or has no bond in
  reach; a finish with no edge; and finishes that expect more flaws than `Limits.max_points`.

Under a plain pull along a straight edge, away from corners and grips, a flaw opens within 3% of its
tension if the edge is level or upright, and within 15% otherwise. The worst that was measured is 12%.

**On a curve with a radius of 20 spacings or more, it opens within 25%,** unless the curve bears next
to nothing. Draw it with 64 corners to the circle or more, as `circle` does. These errors were measured
against Lamé's solution for a disc, Golovin's for a bent arch, and a finer lattice for a plate that's
compressed in its middle:

| Outline's radius, in spacings | A disc | Inside a bend | A round corner |
|-|-|-|-|
| 4 | -41% to +82% | -16% to +8% | -47% to +79% |
| 8 | -21% to +27% | -9% to +8% | -30% to +43% |
| 16 | -9% to +9% | -9% to +8% | -19% to +22% |
| 20 or more | -9% to +15% | -9% to +8% | -18% to +22% |

- A curve that's tighter than 3.5 spacings is no better than a square corner.
- The straight edge right beside a round corner was up to 35% out, at a radius of 20 spacings or more.
- A flaw feels the glass up to two spacings away. So where a curve bears next to nothing and the
  glass near it bears much more, the error is a larger share: 44% at a long plate's idle corners.

A hole that's 36 spacings or more both wide and high does as the outline does, with errors of -7% to
+11% if it's round. **At a smaller round hole a flaw usually opens late,** since its bond lies
inside the glass, where the stress has fallen off. These errors are against Kirsch's stress, for flaws
within 12° of a hole's most stressed places, with the lattice at various angles:

| Hole's radius, in spacings | Mean | Range |
|-|-|-|
| 2 | +51% | -12% to +113% |
| 4 | +34% | -11% to +64% |
| 8 | +21% | -20% to +79% |
| 16 | +13% | -14% to +27% |

- **The glass's width rounds to whole rows.** So in a strip that's 20 spacings wide, the tension can
  be 5% more than the force over the section that you drew, and at 40 spacings 2.5% more.
- **Make built-in stress at an edge two spacings deep or more.** A flaw only feels what its bond does.

So a flaw can still open in compressed glass where its own bond is stretched. These are the most
tension that one was found to feel, as a share of the compression, with the lattice at various angles:
- **Within three spacings of a square corner,** 4% of a rim's that's two spacings deep, or 13% at a
  Poisson's ratio of 0.33. Round the corners, or keep the finish off them.
- **Under a grip that's only one spacing deep,** 37% of a push, or 70% at a Poisson's ratio of 0.33.
  None did with grips that were two spacings deep.
- **Beside a crack's mouth,** 45% of a push, out to the crack's depth and two spacings more. A crack's
  faces don't press on each other, so the edge there isn't held shut. See the next section too.

## Compression beside a cut or a crack
**A few tens of MPa of compression crumble the glass beside an open flaw or a crack. Don't trust
those breaks, or any that follow them.** Real glass doesn't do this, since a crack's faces press on
each other. Here they pass through each other, so the tip is strained as much as by a pull.

It starts at some two to eight times the pull that first breaks the same panel. That goes by the tip
strength, so with a toughness it's the same however strong the glass is. These pushes first break a
40 × 20 × 0.5 mm strip, with a spacing of 0.5, a toughness of 0.75 and a Poisson's ratio of 0.22:

| Open flaw's depth | Upright, in a level edge | The least found, with it or the lattice slanted |
|-|-|-|
| 0.5 mm | 63 MPa | 44 MPa |
| 3 mm | 29 MPa, or 292 N | 26 MPa |
| 10 mm | 15 MPa | 8 MPa |

- **A longer cut takes less still,** and a crack that has run does the same. One that a bend left in
  that strip crumbled under 11 MPa.
- **Built-in compression counts too.** With rims 2 mm deep and no grips, an open chip of 0.5 mm starts
  to crumble at 80 MPa. At 700 MPa it shatters the panel at load 0, with over a thousand breaks.
- **So give a chip in strengthened glass as a fine flaw** of the chip's depth, which compression
  presses shut. That same chip then breaks nothing at rest, and opens under a pull of 567 MPa. If it's
  deeper than the spacing, use a coarser one, while the rim stays two spacings deep. Or else draw it as
  a hole that notches the edge, with a fine flaw at its root.
- **With no cut or crack,** a push crushes the strip at 2.1 to 3.4 times its `strength`, by the
  lattice's angle, or 1.4 to 5 times at other Poisson's ratios. Those breaks are the lattice's too.

## Reading the results
The lattice is triangular, and each bond resists stretching, sliding and bending. Its strength is
drawn from a Weibull distribution, and its stress is the greatest tension on its face.
- **Strength depends on spacing.** With no scatter, an open flaw that crosses the lattice's rows
  squarely runs at a toughness of about 1.44 × strength × √spacing. Give the glass its `toughness`,
  or else set `strength` from that and compare panels at one spacing. That's for a Poisson's ratio of
  0.2 to 0.3. The toughness is 5% lower at 0.17, and 15% lower at 0.1.
- **An open flaw's first failure depends on where its tip lies.** If the last bond that it cuts lies
  in a row, it first fails at that 1.44, and runs. If it also cuts the slanted bond beyond, one bond
  breaks at about 0.97, and the crack then holds until the force is 40% higher. In a 40 × 20 × 0.5 mm
  strip with a spacing of 0.5 and a strength of 23.29, a flaw 3 mm deep first fails at 66.8 N at
  x = 20.0, and at 44.7 N at x = 20.1. That difference comes from the lattice, and not from glass.
- **So compare panels by their peaks,** the largest force in `breaks()`. Those two are 66.8 and
  62.5 N. A flaw's depth still rounds to a whole row, which moves the peak by up to 10% at that depth
  of six spacings. With scatter, too, a weak bond can break first and the crack stop. The schedule
  has to go far enough for a crack to run, or the peak is still to come.
- **The peak depends on the flaw's direction.** It's 14% lower for a flaw that's 15° from upright
  and pulled square on, and a quarter lower for one that runs along bonds, at 30° or 90°. So open
  flaws in a panel's left and right edges are weaker than the same ones in its top and bottom.
- **A scratch goes the other way.** For a flaw that's shallower than the spacing, draw a line across
  the outermost bond, and give it a `strength_left`. No bond lies along y, so one in the left edge
  first fails under 48% more pull than the same one in the bottom edge.
- **The lattice has a grain.** Cracks favor its three directions, its rows run along x, and curved
  edges are stepped, which can add some 15% to the stress there. Glass within two spacings of a grip
  is stressed unevenly too, so check where a first failure is.
- **Narrow glass may not hold together.** A place that the outline and the holes leave with no bond
  isn't a lattice point. But glass that's narrower than a spacing can leave a few joined points apart
  from the rest, and they count as a fragment. So does a point that flaws or breaks leave loose.
- **Strains are small and slow.** There's no inertia, fatigue or buckling.

| Lattice points | Memory | To the first failure | Each break after it |
|-|-|-|-|
| 10,000 | 45 MB | 0.1 s | 0.01 s |
| 100,000 | 0.5 GB | 2.5 s | 0.13 s |
| 1,000,000 | 5.8 GB | 95 s | 1.7 s |

Built-in stress about doubles the time to the first failure, since the sheet is solved free and then
gripped. A sheet uses one core, and each thread may run its own. Running out of memory aborts the
process, so `Limits.max_points` refuses more than a million points unless you raise it.

A zone or a flaw only costs as much as the bonds in the upright rectangle around it. Some other long
lists are still slow. Making a sheet of 100,000 points takes 0.1 s, or with one of these:

| List | Time | It goes by |
|-|-|-|
| 36,000 small zones | 0.5 s | their number; 370,000 on a million points take 7 s |
| 10,000 short scratches | 0.2 s | their number |
| 1,000 zones that each cover the panel | 12 s | their number and corners; 60 s with 64 each |
| 1,000 flaws from corner to corner | 9 s | their number |
| An outline of 10,000 corners | 13 s | its corners; 20,000 take 37 s |
| That outline with fine flaws or a finish | up to 21 s | the square of its corners, for the extra |
| 1,000 round holes | 7 s | their number |
| 1,000 grips | 2 s | their number and corners |
| 10,000 fine flaws on a rectangle | 0.5 s | how much of the edge has flaws |
| The same on 160 small round holes | 9 s | how many sides have flaws |

## What's proved
These rules speak of the forces and stresses that the library works out, and of its own answers to
whether a point is in a grip or a flaw crosses a bond. They cover calls that return. That the forces
balance is **checked on every step.** It isn't proved that they ever will, or that a run ends.

**Bonds and fragments**
- A bond starts cut just when an open flaw crosses it. A cut or broken bond never heals.
- A bond breaks only when the lattice has settled and the bond's stress is beyond its present
  strength. One breaks at a time: the most overloaded for its strength, or the first of those that tie.
- Once a sheet is made, no bond's strength rises. It only falls to its tip strength, as a bond within
  1.25 spacings breaks. That every bond so near a break or a cut does fall is only tested.
- `breaks()` has each broken bond once, in order, with the load, its stress and the grips' readings
  from just before it broke. `first_failure()` is the first of them.
- Every lattice point has a bond, intact or parted, and is in exactly one fragment. No unbroken bond
  joins two fragments, and no fragment can be divided without cutting one. Each has the number of
  points that it says.

**The load**
- The lattice counts as settled just when every point's net force and turning moment are finite,
  and are within the tolerance that you set unless a grip holds the point that way. At load 0, no
  point counts as held.
- The load never changes while a bond is overloaded or the lattice hasn't settled. It only goes
  forward, stays within the schedule, and never passes the end of a stage in one step.
- The load stops at the next failure that's forecast, unless the stage's end or a named load comes
  first. The forecast is a straight line to where the lattice settles at a later load. It puts a
  failure where a bond is one part in a million beyond its strength (or a strain of 1e-12, if that's
  more), to within the load's rounding. It's only tested that the lattice follows the forecast, and
  that the forecast misses no bond whose overload would come and go again.
- If `run` returns true, the schedule has ended, the lattice has settled and no bond is overloaded.
- If `run_to` returns true, the load is exactly the one named, the lattice has settled and no bond is
  overloaded. The load never passes the one named. A load that's passed, outside the schedule or not a
  number gets false, and changes nothing.
- Otherwise, `run` and `run_to` return false only if an attempt to relax has failed, in that call or
  an earlier one, and then the sheet is stuck. That they first find every failure where the lattice can
  settle is only tested. `run_to` may also decline a load that's strictly between two of the load's own
  stops, and then the sheet isn't stuck. That it only declines one for good reason is only tested.
- While a sheet waits between stops, no bond changes, and nor does the forecast or the solver. Once
  the lattice can't settle at its next stop, no bond ever breaks and the load stays within the stage.
  That a whole film then has a plain run's breaks is only tested.

**Fine flaws**
- The given fine flaws are listed first, each with its depth and a bond. No fine flaw is deeper than
  the spacing or has a bond over two spacings away, and running a sheet never changes the list.
- No bond's `strength` is more than the `bond_strength` that's listed for a fine flaw in it. That this
  matches the flaw's opening tension is only tested.
- A bond that a fine flaw weakens is overloaded just when its tension is beyond its `strength`, or its
  usual stress is beyond its `shut_strength`.
- While such a bond isn't stretched, its flaw changes neither whether it's overloaded nor by how much.
  That compression along an edge leaves it unstretched is only tested, as is that a whole panel then
  breaks as it does with no fine flaws.
- A break names a fine flaw just when the flaw's `bond_strength` was that bond's strength, and the
  bond was stretched with a tension beyond it. Of flaws that tie, it names the first.

**Checked by the compiler:** making a sheet, running it and tracing its cracks use no clock, outside
randomness or anything else beyond their arguments. So the same panel, grips, schedule, limits and
named loads give the same cracks.

**Only tested,** besides what's named above:
- forces, stresses, displacements, the grips' readings, and that a bond really is overloaded wherever
  the load stops for one
- closing the grips on the sheet at rest, moving them with the load, and that unmoved grips change
  nothing and bear no force
- geometry, building the lattice, bonds' strengths and built-in stress, and how long loading takes
- finding the edge and its curves, where fine flaws lie and when they open, what finishes draw, and
  that the spacing, grips, holes and later finishes don't change it
- crack paths, and fragments' areas and centers
- refusing bad input, and the C++ code, whose pictures are read back at many scales.

The tests compare whole runs of varied glasses with a plain dense model, and check that every result
scales with the spacing. They compare the mechanics with beam theory, Kirsch's hole, Lamé's ring,
Golovin's arch and an edge crack's stress intensity, and measure what "Reading the results" says of
open flaws' tips and directions. None compares it with real glass.
