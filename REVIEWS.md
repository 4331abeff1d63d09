# Reviews

## 2027-01-08, at 8f57a83
I found one bug, which is slowness, and no wrong answer or panic. All of it was tried from C++,
against a release build.

### Bug: a map of built-in stress takes minutes to load
- **Input.** A 150 × 60 × 0.5 mm rectangle at a spacing of 0.32 (101,773 points), with a modulus of
  72,000, a Poisson's ratio of 0.22, a strength of 1,000, a toughness of 0.75, no scatter, and no
  grips or stages. Square zones of 0.5 mm tile it, 36,000 in all. Each has 5 cos(πy / 30) MPa along
  x, where y is at its center. Zones are the only way to give a measured map of stress.
- **Right answer.** The sheet is made in seconds. Each bond lies in just one zone, the same panel
  with one zone over all of it is made in 0.1 s, and README.md has a panel of this size reach its
  first failure in about 5 s with built-in stress. It gives no cost or limit for zones.
- **What it did.** Making the sheet took 125 s on an idle machine, and up to 175 s on a busy one.
  Bringing it to rest then took 2 s. With 9,000 zones of 1 mm, making it took 28 to 50 s. A batch
  pays that again for every seed.

### For the owner to decide
The **strip** is 40 × 20 × 0.5 mm of that glass, at a spacing of 0.5, with clamps on its last
millimetres. README.md or NOTES.md names each of these gaps but the second.
1. **An open chip shatters a compressed rim.** Give the strip a strength of 3,000, no grips, and
   -700 MPa along x below y = 2 and above y = 18. With an open flaw from (20, -1) to (20, 0.5),
   1,417 bonds break at load 0. With a fine flaw of the same depth, none does. A crack's faces don't
   press on each other, so strengthened glass can't be tested with chips, and nothing warns of it.
2. **A sharp notch that's drawn as a hole ignores the toughness.** With the hole (19.99, -1),
   (20.01, -1), (20, 3), the pulled strip first fails under 2,867 N. With an open flaw on the same
   line, the same bond fails under 66.8 N. That follows the rule for tip strengths, but a caller who
   draws a crack as a hole or in the outline gets 43 times the force.
3. **Fine flaws can still open in a compressed rim, at rest.** Take a 150 × 60 mm panel with round
   corners, a spacing of 1, the demo's ground finish all round, and -900 MPa both ways in a rim of
   about half a spacing. One seed in 10 breaks at a Poisson's ratio of 0.22, and all 10 at 0.33. A rim
   of two spacings never did, but one that's too thin isn't refused. At 0.33, the strip breaks at a
   square corner even with a rim of two spacings, from flaws of 0.05 mm.
4. **Where an open flaw's tip lies moves the first failure by a third:** 66.8 N at x = 20, and 44.7 N
   at x = 20.1, as README.md says. That could be taken for a real difference between two panels.
5. **After the load has stuck, a nearer load is refused too.** Move both of the strip's clamps by
   (10,000, 10,000) mm, and the right one 0.1 mm more along x. `run_to(1)` is false at load 0, and
   then so is `run_to(0.001)`, which a new sheet reaches. I only saw this with such absurd moves.
6. **A film can differ from a plain run,** as in NOTES.md's second question. It did in one of some
   3,900 random films: a frame at 0.6 broke a bond that was due at 0.60000055. The number of breaks
   was the same.

### What I tried, and found right
- Some 3,900 random panels with holes, flaws, finishes, zones, clamps, rollers and up to three
  stages. The grips' forces balance, each break is on a path, a film has the plain run's breaks, and
  cutting each stage in five leaves the first failure where it was. Three ended unsettled, all at a
  tolerance of 1e-11.
- Named loads at, just before and just after a failure, the least float above 0, and one load twice.
- Some 12,800 fine flaws on straight edges, at any slope and Poisson's ratios from 0 to 0.33. They
  open within 2.8% if the edge is level or upright, and 8.1% otherwise.
- 1,500 finished panels with a hole added and the spacing changed. The other flaws stay the same.
- Known answers: a stressed disc within a plate, one stress over a whole sheet, and a loose piece
  that has to stay put.
- Regions out to the largest float, a panel 1e9 mm from the origin, repeated corners, 20,000 stages,
  four threads, 965,000 fine flaws, and 961,000 points, which first failed after 90 s. At some
  100,000 points, 4,000 holes take 10 s to make, and an outline of 20,000 corners 29 s.
- README.md's three examples, and about 100 panels or more of each of the demo's tests.
