# Notes

## Rules that must always hold
1. A bond breaks only when it's stressed beyond its present strength, in a lattice that has settled,
   and it never heals. That strength never rises, and falls only when a crack comes within reach.
2. The most overloaded bond breaks first, and the lattice relaxes before the next one does. That goes
   by stress over strength, and of bonds that tie, the first in `bonds()` breaks.
3. The load never moves on while a bond is overloaded, or while the lattice hasn't settled, whether
   the schedule is raising the grips' pull or lowering it. It only goes forward through the schedule,
   and never passes the end of a stage in one step.
4. Every lattice point has at least one bond, intact or parted, and is in exactly one fragment. Two
   points share a fragment just when unbroken bonds join them.
5. The first failure is reported at the load where it happens, however coarse the schedule is.
6. The same panel, seed and schedule give the same cracks, whatever loads are named on the way.
7. When a sheet says that it got to a named load, its load is exactly that one, it has settled, and
   no bond is overloaded.
8. Grips that haven't moved do nothing to a panel: the same bonds break at load 0 with any grips or
   none, and the grips bear no force there, beyond the tolerance.
9. What a seed draws goes by place. Its fine flaws are the same at any spacing, with any grips or
   schedule, and adding a hole or a later finish changes none on the edge that remains. Adding a hole
   or a flaw changes no other bond's scatter.
10. A break names a fine flaw just when that flaw's opening broke the bond: the flaw set the bond's
    strength, and its tension was beyond that, even if its whole stress was beyond its shut strength
    too. A flaw that ties with its bond's own strength or tip strength counts as having set it. Of
    flaws that tie with each other, it's the first.
11. A fine flaw opens only under tension, on any edge. Fine flaws that are pressed shut don't change
    where or when a panel breaks.

## Other rules
**Settling and the load**
- "Settled" means that no net force that a grip doesn't take is more than `Limits.tolerance` (1e-8
  unless it's set) of the force that breaks a typical bond. A moment may be that times the spacing.
  For this, a typical bond has the least of the strength, the tip strength and Young's modulus.
- The load only moves to a stop once the lattice has been found to settle there or beyond it. If it
  can't, a plain run ends stuck where it was, and further steps change nothing. A named load may
  still be reached further on, but the sheet is stuck if it would have to break a bond or finish the
  stage.
- A named load is declined if a bond is beyond its strength there at all, unless it's where the load
  would stop anyway, since breaking the bond early could tip a tie the other way. With a tolerance at
  the limit of rounding, so is one where the lattice can't readily settle. The sheet stays at the last
  stop or named load before it. A stage's end is never declined, nor is a load from a plain run's
  `breaks()` if it isn't rounded.
- Naming a load of -0 is naming 0.

**Grips and stages**
- The schedule and the list of grips may be empty.
- Which points a grip holds, their arms about its pivot and what displacements count from all go by
  the panel as it's drawn, not as it comes to rest.
- Two grips may not hold one point in the same direction. Rollers ignore a move in their free
  direction, but a wide band of them resists turning.

**Bonds, flaws and zones**
- A bond breaks by its own strain, not by the stress in the glass around it.
- A hole, flaw, stress zone or grip that touches no part of the lattice is refused, not ignored.
- Built-in stress is given as it is before the sheet relaxes. The part of it that balances stays, and
  the rest relaxes away, so one stress over a whole free sheet leaves none.
- A zone stresses the bonds whose middles it holds. A middle or a point that's exactly on a flaw, or
  on the border of a zone or a grip, counts as just east of it, or just north if it's level.
- Bonds that an open flaw cuts divide fragments, but they aren't breaks, so they're never the first
  failure or part of a crack's path.
- Where flaws cross the same bond, their shares of strength multiply, and a cut stays a cut.
- A crack's reach of 1.25 spacings is from a parted bond's middle to an intact one's, even across a
  slit. A parted bond keeps the strength that it had. A toughness of 0 means that the glass has none.

**Fine flaws and finishes**
- The glass's edge is wherever the outline or a hole has glass beside it. An open flaw's faces aren't
  part of it. A given flaw that's equally near two sides lies on the first, the outline's before a
  hole's.
- The lowest strength in a bond counts. Under compression, a flawed bond bears its `shut_strength`,
  which is what it would have with no fine flaws, and which falls beside a crack as usual. A flaw that
  was pressed shut still opens at its usual tension.
- A bond that a fine flaw weakens has the flaw's `bond_strength` as its `strength`. Its stress, in
  `stresses()` and `breaks()`, is the tension that the flaw feels: Young's modulus times its stretch,
  and up to a quarter more for bending, with no shear. If it's more, it's the usual stress times
  `strength` / `shut_strength` instead. So it's beyond `strength` whichever way the bond breaks.
- A bond is in a fine flaw's reach if it's intact, its middle is within two spacings and on the glass's
  side of the edge, and a flaw in it would feel at least a quarter of a tension along that edge. A
  drawn flaw with no bond in reach never opens.
- A side is part of a curve if it leads to two corners in a row that each turn by 15° or less, and is
  no longer than about a quarter of the radius there. Any other side is straight, even beside a curve.
- How nearly a fine flaw opens at its tension is judged against the tension in the lattice, not the
  force over the drawn section. The 25% for a curve applies where the tension changes little over two
  spacings.
- An edge that runs along the border of a finish's region is in it, so the outline or a hole can be its
  own finish's region.
- These are refused: fine flaws or finishes with no toughness; a depth or a median that's zero or beyond
  the spacing, even if it's drawn; a given flaw that's over a spacing from the edge, or has no bond in
  reach; a finish with no edge; and finishes that expect more flaws than `Limits.max_points`.
- A finish is refused for a depth only if that flaw lies on the edge in its region. Of finishes that
  together expect too many flaws, the one that passes the limit is named.
