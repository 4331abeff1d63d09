# Reviews

## 2027-01-08, at d0bbc57
A second look, where the review below didn't go. I found two bugs, and no panic. All of it was tried
from C++, against a release build. The **glass** is 0.5 mm thick, with a modulus of 72,000, a
Poisson's ratio of 0.22, a strength of 3,000, a toughness of 0.75 and no scatter.

### Bug 1: on a round outline, a fine flaw can bear 2.5 times its opening tension
- **Input.** A disc of the glass, `circle({0, 0}, 10)`, at a spacing of 0.5, with no grips or stages.
  The zone `circle({0, 0}, 5)` has -1,500 MPa along both x and y. One fine flaw, 0.01 mm deep, is at
  (-8.66, -5), which is 210° round the edge.
- **Right answer.** The flaw opens and the disc cracks. By Lamé's solution, the tension all round the
  edge is 1,500 × (1 - 0.22) × (5 / 10)² = 292 MPa, and `fine_flaws()` has the flaw opening at 119.5.
  README.md says that a flaw opens at that tension. It allows 15% on a straight edge and up to 94% at
  the smallest hole, and makes no exception for a curved outline.
- **What it did.** `run()` is true, and nothing breaks until the tension is 304 MPa. The same flaw at
  205° or 215°, under a millimetre away, opens at 116 or 117 MPa, and at (0, 10) it breaks 660 bonds.
- **It can be early too, and a finer lattice doesn't cure it.** With both radii doubled, the flaw opens
  at 78 MPa at 343.5°, and at 218 MPa at 147.5°. The table is for 720 places round the edge, worked
  out from `stresses()`. A disc of 1,024 corners has errors of up to +151%, +34%, +44% and +20%.

| Disc's radius, in spacings | Range of error | Places that are over 15% out |
|-|-|-|
| 20 | -21% to +155% | 112 |
| 40 | -35% to +83% | 34 |
| 80 | -9% to +69% | 30 |
| 200 | -24% to +48% | 21 |

### Bug 2: the picture of a very small panel has no cracks
- **Input.** A 0.1 × 0.05 mm rectangle at a spacing of 0.001, as one might use to resolve a chip that's
  microns deep. It's of the glass, but with a strength of 10,000, and has an open flaw from (0.05, -1)
  to (0.05, 0.01). Clamps hold the last 0.004 mm of each end, and one moves 0.001 mm along x. Run it,
  and call picture.hpp's `draw`, as README.md's film does.
- **Right answer.** The SVG shows the crack of 92 breaks, the flaw and the ring at the first failure.
- **What it did.** All three are drawn with `stroke-width='0.000'`, which SVG doesn't paint.

### For the owner to decide
1. **A shattered panel is reported as one fragment.** Take 40 × 20 mm of the glass at a spacing of
   0.5, with no grips, 200 MPa both ways everywhere over 2 mm from the edge, and an open flaw from
   (20, 8) to (20, 12). It breaks 1,116 bonds, and has one fragment. So did 11 more with scatter or
   600 MPa, and a crushed panel that lost 16,056 bonds, about half of them. In 448 random panels, no
   break ever freed a piece that no grip held. That follows from SPEC.md, since the last bond to such
   a piece bears nothing. But fragments can't then measure how tempered glass dices, and README.md
   doesn't say so. It even speaks of a point that "breaks leave loose".
2. **A measured outline's roughness changes when fine flaws open.** Pull a 40 × 20 mm strip at a
   spacing of 0.5, with one long edge drawn as a corner every 0.02 mm, each up to 0.005 mm off the
   line. Flaws there open at up to 1.4 times their tension if the edge is level, and 2.0 if it's
   upright. With the strip at 17°, it's from 0.68 to 2.0. README.md doesn't say to smooth an outline.
3. **Other long lists are slow to load, as the zones below are.** On a busy machine, 10,000 scratches
   of 1 mm took 63 s on 101,773 points. A disc of 9,062 points and 40,000 corners took 15 s, or 39 s
   with one fine flaw, or 59 s with a finish.

### What I tried, and found right
- Cantilevers up to 670 times as long as they're deep, against beam theory and a tighter tolerance.
  The two grips' forces only differed by over 2% where they were under 0.0001 N.
- 448 random panels, each run again with its corners, holes, flaws and grips in reverse order. All
  26,070 breaks were the same. Fragments' counts and centers and cracks' lengths matched my own.
- Fine flaws beside slits of 0 to 1 mm, in narrow strips, and in the compressed rims of holes and discs.
  None opened at rest under a rim of two spacings or more.
- The draws of 1,000 seeds: flaws' counts and depths, bonds' scatter, and neighboring seeds.
- Shattering, crushing and three-point bending on rollers, at 10,000 or 100,000 points. I stopped
  the largest after 2,000 breaks. All settled, and breaks got no slower as they went on.
- A sheet made, run, read and freed on different threads, a stack of 128 KB, a fork, and a host that
  flushes tiny floats to zero. Memory stayed flat over 3,000 sheets and 1,500 refusals.
- The demo's three tests at spacings from 0.5 to 4. At 4, a chip is refused as too small.

## 2027-01-08, at 8f57a83
I found one bug, which is slowness, and no wrong answer or panic. All of it was tried from C++,
against a release build.

### Bug: a map of built-in stress takes minutes to load
- **Input.** A 150 × 60 × 0.5 mm rectangle at a spacing of 0.32 (101,773 points), with a modulus of
  72,000, a Poisson's ratio of 0.22, a strength of 1,000, a toughness of 0.75, no scatter, and no
  grips or stages. Square zones of 0.5 mm tile it, 36,000 in all. Each has 5 cos(πy / 30) MPa along
  x, where y is at its center. Zones are the only way to give a measured map of stress.
- **Right answer.** The sheet is made in seconds. Each bond lies in just one zone, the same panel
  with one zone over all of it is made in 0.1 s, and README.md has a panel of this size reach its
  first failure in about 5 s with built-in stress. It gives no cost or limit for zones.
- **What it did.** Making the sheet took 125 s on an idle machine, and up to 175 s on a busy one.
  Bringing it to rest then took 2 s. With 9,000 zones of 1 mm, making it took 28 to 50 s. A batch
  pays that again for every seed.

### For the owner to decide
The **strip** is 40 × 20 × 0.5 mm of that glass, at a spacing of 0.5, with clamps on its last
millimetres. README.md or NOTES.md names each of these gaps but the second.
1. **An open chip shatters a compressed rim.** Give the strip a strength of 3,000, no grips, and
   -700 MPa along x below y = 2 and above y = 18. With an open flaw from (20, -1) to (20, 0.5),
   1,417 bonds break at load 0. With a fine flaw of the same depth, none does. A crack's faces don't
   press on each other, so strengthened glass can't be tested with chips, and nothing warns of it.
2. **A sharp notch that's drawn as a hole ignores the toughness.** With the hole (19.99, -1),
   (20.01, -1), (20, 3), the pulled strip first fails under 2,867 N. With an open flaw on the same
   line, the same bond fails under 66.8 N. That follows the rule for tip strengths, but a caller who
   draws a crack as a hole or in the outline gets 43 times the force.
3. **Fine flaws can still open in a compressed rim, at rest.** Take a 150 × 60 mm panel with round
   corners, a spacing of 1, the demo's ground finish all round, and -900 MPa both ways in a rim of
   about half a spacing. One seed in 10 breaks at a Poisson's ratio of 0.22, and all 10 at 0.33. A rim
   of two spacings never did, but one that's too thin isn't refused. At 0.33, the strip breaks at a
   square corner even with a rim of two spacings, from flaws of 0.05 mm.
4. **Where an open flaw's tip lies moves the first failure by a third:** 66.8 N at x = 20, and 44.7 N
   at x = 20.1, as README.md says. That could be taken for a real difference between two panels.
5. **After the load has stuck, a nearer load is refused too.** Move both of the strip's clamps by
   (10,000, 10,000) mm, and the right one 0.1 mm more along x. `run_to(1)` is false at load 0, and
   then so is `run_to(0.001)`, which a new sheet reaches. I only saw this with such absurd moves.
6. **A film can differ from a plain run,** as in NOTES.md's second question. It did in one of some
   3,900 random films: a frame at 0.6 broke a bond that was due at 0.60000055. The number of breaks
   was the same.

### What I tried, and found right
- Some 3,900 random panels with holes, flaws, finishes, zones, clamps, rollers and up to three
  stages. The grips' forces balance, each break is on a path, a film has the plain run's breaks, and
  cutting each stage in five leaves the first failure where it was. Three ended unsettled, all at a
  tolerance of 1e-11.
- Named loads at, just before and just after a failure, the least float above 0, and one load twice.
- Some 12,800 fine flaws on straight edges, at any slope and Poisson's ratios from 0 to 0.33. They
  open within 2.8% if the edge is level or upright, and 8.1% otherwise.
- 1,500 finished panels with a hole added and the spacing changed. The other flaws stay the same.
- Known answers: a stressed disc within a plate, one stress over a whole sheet, and a loose piece
  that has to stay put.
- Regions out to the largest float, a panel 1e9 mm from the origin, repeated corners, 20,000 stages,
  four threads, 965,000 fine flaws, and 961,000 points, which first failed after 90 s. At some
  100,000 points, 4,000 holes take 10 s to make, and an outline of 20,000 corners 29 s.
- README.md's three examples, and about 100 panels or more of each of the demo's tests.
