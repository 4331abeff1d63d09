# Notes

## Open questions about the spec
- **Is a load a movement or a force?** Taken as a movement of grips, as in a testing machine, since a
  sheet that has parted under a dead weight could never settle. The forces on the grips are reported.
- **What does "bends" mean for a flat lattice?** Taken as bending within the sheet's plane, as of a
  beam on its edge. Nothing moves out of the plane, and nothing buckles.
- **Is built-in stress given before or after the sheet relaxes?** Taken as before. The part of it that
  balances stays, and the rest relaxes away, so one stress over a whole free sheet leaves none.
- **May a schedule also lower the load?** Taken as yes. Lowering it waits, just as raising it does.

## Rules that must always hold
1. A bond breaks only when it's stressed beyond its own strength, in a lattice that has settled.
2. The most overloaded bond breaks first, and the lattice relaxes before the next one does.
3. A broken bond never heals.
4. The load never moves on while a bond is overloaded, or while the lattice hasn't settled.
5. Every lattice point is in exactly one fragment. Two points share a fragment just when unbroken
   bonds join them.
6. The first failure is reported at the load where it happens, however coarse the schedule is.
7. The same panel, seed and schedule give the same cracks.
