# Accuracy and costs

This page has the errors and the costs that were measured. [README.md](README.md) says what the
library does. The lattice is triangular, and its rows run along x. Each bond resists stretching,
sliding and bending, and its stress is the greatest tension on its face.

## The lattice
- **The lattice has a grain.** Cracks favor its three directions, and curved edges are stepped, which
  can add some 15% to the stress there. Glass within two spacings of a grip is stressed unevenly too,
  so check where a first failure is.
- **The glass's width rounds to whole rows.** So in a strip that's 20 spacings wide, the tension can
  be 5% more than the force over the section that you drew, and at 40 spacings 2.5% more.
- **Narrow glass may not hold together.** A place that the outline and the holes leave with no bond
  isn't a lattice point. But glass that's narrower than a spacing can leave a few joined points apart
  from the rest, and they count as a fragment. So does a point that open flaws cut loose.
- **A shattered panel stays one fragment.** The last bond to a piece that no grip holds bears nothing,
  so it never breaks. A 40 × 20 mm strip with a cut and 200 MPa in its core lost 1,116 bonds at rest,
  and its 3,680 points were still one fragment.

## Open flaws, scratches and notches
- **Strength depends on spacing.** With no scatter, an open flaw that crosses the lattice's rows
  squarely runs at a toughness of about 1.44 × strength × √spacing. Give the glass its `toughness`,
  or else set `strength` from that and compare panels at one spacing. That's for a Poisson's ratio of
  0.2 to 0.3. The toughness is 5% lower at 0.17, and 15% lower at 0.1.
- **An open flaw's first failure depends on where its tip lies.** If the last bond that it cuts lies
  in a row, it first fails at that 1.44, and runs. If it also cuts the slanted bond beyond, one bond
  breaks at about 0.97, and the crack then holds until the force is 40% higher. In a 40 × 20 × 0.5 mm
  strip with a spacing of 0.5 and a strength of 23.29, a flaw 3 mm deep first fails at 66.8 N at
  x = 20.0, and at 44.7 N at x = 20.1. That difference comes from the lattice, and not from glass.
- **So compare panels by their peaks,** the largest force in `breaks()`. Those two are 66.8 and
  62.5 N. A flaw's depth still rounds to a whole row, which moves the peak by up to 10% at that depth
  of six spacings. With scatter, too, a weak bond can break first and the crack stop. The schedule
  has to go far enough for a crack to run, or the peak is still to come.
- **The peak depends on the flaw's direction.** It's 14% lower for a flaw that's 15° from upright
  and pulled square on, and a quarter lower for one that runs along bonds, at 30° or 90°. So open
  flaws in a panel's left and right edges are weaker than the same ones in its top and bottom.
- **A scratch goes the other way.** For a flaw that's shallower than the spacing, draw a line across
  the outermost bond, and give it a `strength_left`. No bond lies along y, so one in the left edge
  first fails under 48% more pull than the same one in the bottom edge.
- **A sharp notch ignores the toughness** if it's drawn as a hole or in the outline, since only a cut
  or broken bond makes a crack's tip. With a strength of 1,000 and a toughness of 0.75, the strip
  above first fails under 2,867 N with a notch that's 3 mm deep, and under 66.8 N with an open flaw.

## When a fine flaw opens
An error here is how much more tension it takes to open a flaw than its depth calls for.

### On a straight edge
Under a plain pull along a straight edge, away from corners and grips, a flaw opens within 3% of its
tension if the edge is level or upright, and within 15% otherwise. The worst that was measured is 12%.

**Smooth a measured outline first.** A flaw feels the tension along the side that it lies on, however
short that is. With 0.005 mm of roughness, flaws opened at 0.68 to 2.1 times their tension.

### On a curve
**With a radius of 20 spacings or more, a flaw opens within 25%,** where the tension changes little
over two spacings. Draw the curve with 64 corners to the circle or more, as `circle` does. These errors
were measured against Lamé's solution for a disc, Golovin's for a bent arch, and a finer lattice for a
plate that's compressed in its middle:

| Outline's radius, in spacings | A disc | Inside a bend | A round corner |
|-|-|-|-|
| 4 | -41% to +82% | -16% to +8% | -47% to +79% |
| 8 | -21% to +27% | -9% to +8% | -30% to +43% |
| 16 | -9% to +9% | -9% to +8% | -19% to +22% |
| 20 or more | -9% to +15% | -9% to +8% | -18% to +22% |

- A curve that's tighter than 3.5 spacings is no better than a square corner.
- The straight edge right beside a round corner was up to 35% out, at a radius of 20 spacings or more.
- A flaw feels the glass up to two spacings away. So where a curve bears next to nothing and the
  glass near it bears much more, the error is a larger share: 44% at a long plate's idle corners.

### At a hole
A hole that's 36 spacings or more both wide and high does as the outline does, with errors of -7% to
+11% if it's round. **At a smaller round hole a flaw usually opens late,** since its bond lies
inside the glass, where the stress has fallen off. These errors are against Kirsch's stress, for flaws
within 12° of a hole's most stressed places, with the lattice at various angles:

| Hole's radius, in spacings | Mean | Range |
|-|-|-|
| 2 | +51% | -12% to +113% |
| 4 | +34% | -11% to +64% |
| 8 | +21% | -20% to +79% |
| 16 | +13% | -14% to +27% |

### In compressed glass
**Make built-in stress at an edge two spacings deep or more.** A flaw only feels what its bond does,
so it can still open in compressed glass where its own bond is stretched. These are the most tension
that one was found to feel, as a share of the compression, with the lattice at various angles:
- **Within three spacings of a square corner,** 4% of a rim's that's two spacings deep, or 13% at a
  Poisson's ratio of 0.33. Round the corners, or keep the finish off them.
- **Under a grip that's only one spacing deep,** 37% of a push, or 70% at a Poisson's ratio of 0.33.
  None did with grips that were two spacings deep.
- **Beside a crack's mouth,** 45% of a push, out to the crack's depth and two spacings more. A crack's
  faces don't press on each other, so the edge there isn't held shut. See the next section too.

## Compression beside a cut or a crack
**A few tens of MPa of compression crumble the glass beside an open flaw or a crack. Don't trust
those breaks, or any that follow them.** Real glass doesn't do this, since a crack's faces press on
each other. Here they pass through each other, so the tip is strained as much as by a pull.

It starts at some two to eight times the pull that first breaks the same panel. That goes by the tip
strength, so with a toughness it's the same however strong the glass is. These pushes first break a
40 × 20 × 0.5 mm strip, with a spacing of 0.5, a toughness of 0.75 and a Poisson's ratio of 0.22:

| Open flaw's depth | Upright, in a level edge | The least found, with it or the lattice slanted |
|-|-|-|
| 0.5 mm | 63 MPa | 44 MPa |
| 3 mm | 29 MPa, or 292 N | 26 MPa |
| 10 mm | 15 MPa | 8 MPa |

- **A longer cut takes less still,** and a crack that has run does the same. One that a bend left in
  that strip crumbled under 11 MPa.
- **Built-in compression counts too.** With rims 2 mm deep and no grips, an open chip of 0.5 mm starts
  to crumble at 80 MPa. At 700 MPa it shatters the panel at load 0, with over a thousand breaks.
- **So give a chip in strengthened glass as a fine flaw** of the chip's depth, which compression
  presses shut. That same chip then breaks nothing at rest, and opens under a pull of 567 MPa. If it's
  deeper than the spacing, use a coarser one, while the rim stays two spacings deep. Or else draw it as
  a hole that notches the edge, with a fine flaw at its root.
- **With no cut or crack,** a push crushes the strip at 2.1 to 3.4 times its `strength`, by the
  lattice's angle, or 1.4 to 5 times at other Poisson's ratios. Those breaks are the lattice's too.

## Very long stages
- Rounding may keep the lattice from settling once a grip has moved some 10,000 spacings, or 1 at a
  tolerance of 1e-12. So a very long stage has all of its failures up to there, and may then be stuck.
- **A load is rounded,** so the grips move in steps of up to 2.2e-16 × the load × the stage's move,
  and a failure can be one step late. That never matters in the first stage. In the second, a move
  of 1e10 mm places a failure to about 2e-6 mm. If two steps are too far for the lattice to settle,
  the run stops as unsettled without that failure.
- The load stops one part in a million beyond a bond's strength, or a strain of 1e-12 beyond it if
  that's more, as it is for a bond of under 0.07 MPa in ordinary glass.

## Time and memory
| Lattice points | Memory | To the first failure | Each break after it |
|-|-|-|-|
| 10,000 | 45 MB | 0.1 s | 0.01 s |
| 100,000 | 0.5 GB | 2.5 s | 0.13 s |
| 1,000,000 | 5.8 GB | 95 s | 1.7 s |

Built-in stress about doubles the time to the first failure, since the sheet is solved free and then
gripped. A sheet uses one core, and each thread may run its own. Running out of memory aborts the
process, so `Limits.max_points` refuses more than a million points unless you raise it.

A film's frame needs no solve if no bond breaks before it. It takes 0.02 s at 100,000 points, and 0.2 s
at a million.

A zone or a flaw only costs as much as the bonds in the upright rectangle around it. Some other long
lists are still slow. Making a sheet of 100,000 points takes 0.1 s, or with one of these:

| List | Time | It goes by |
|-|-|-|
| 36,000 small zones | 0.5 s | their number; 370,000 on a million points take 7 s |
| 10,000 short scratches | 0.2 s | their number |
| 1,000 zones that each cover the panel | 12 s | their number and corners; 60 s with 64 each |
| 1,000 flaws from corner to corner | 9 s | their number |
| An outline of 10,000 corners | 13 s | its corners; 20,000 take 37 s |
| That outline with fine flaws or a finish | up to 21 s | the square of its corners, for the extra |
| 1,000 round holes | 7 s | their number |
| 1,000 grips | 2 s | their number and corners |
| 10,000 fine flaws on a rectangle | 0.5 s | how much of the edge has flaws |
| The same on 160 small round holes | 9 s | how many sides have flaws |
