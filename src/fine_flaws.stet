// Flaws in the edge that are too shallow for the lattice to cut, so each weakens one bond instead.

import math { pi }
import ./bonds { Bond, Glass }
import ./edge { Stretch, nearest_place }
import ./gauge { Gauges }
import ./geometry { Point }
import ./lattice { Lattice }
import ./problem { Problem, check_number }

// It lies at the place on the glass's edge that's nearest to `at`. Its depth is in millimetres, and
// at most the spacing.
pub data FineFlaw { at: Point, depth: F64 }

// A fine flaw as it lies in a sheet.
pub data PlacedFlaw {
  at: Point,
  depth: F64,
  // The tension along the edge at which it opens, in MPa.
  opening_tension: F64,
  bond: Size?,
  // The bond's stress under that tension, or infinity if it has no bond.
  bond_strength: F64,
}

// Returns the flaws in order, each with the bond that it's to weaken.
pub fn place_flaws(
  lattice: Lattice,
  bonds: [Bond],
  glass: Glass,
  edge: [Stretch],
  given: [FineFlaw],
) -> List<PlacedFlaw> fails Problem {
  var placed = List<PlacedFlaw>(), gauges = Gauges(glass.poissons_ratio)
  for index, flaw in given {
    if glass.toughness == 0.0 {
      fail Problem { part: :fine_flaw, index, fault: :needs_toughness }
    }

    check_number(flaw.at.is_finite() and 0.0 < flaw.depth <= lattice.spacing, :fine_flaw, index)
    (stretch, at) = nearest_place(edge, flaw.at, lattice.spacing)
      else fail Problem { part: :fine_flaw, index, fault: :misses_edge }
    entry = place(edit gauges, lattice, bonds, glass, stretch, FineFlaw { ..flaw, at })
    if entry.bond is none {
      fail Problem { part: :fine_flaw, index, fault: :misses_lattice }
    }

    placed.push(entry)
  }

  placed
}

fn place(
  edit gauges: Gauges,
  lattice: Lattice,
  bonds: [Bond],
  glass: Glass,
  stretch: Stretch,
  flaw: FineFlaw,
) -> PlacedFlaw {
  opening_tension = glass.critical_stress(1.12, pi * flaw.depth)
  gauge = gauges.find(lattice, bonds, stretch, flaw.at)
  PlacedFlaw {
    at: flaw.at,
    depth: flaw.depth,
    opening_tension,
    bond: gauge?.bond,
    bond_strength: if gauge is some(found) {
      found.share * opening_tension
    } else {
      F64.infinity()
    },
  }
}

// Whether no bond is stronger than a flaw in it allows, and one that names a flaw has that flaw's
// strength, which no earlier flaw in it ties with.
pub spec fn name_their_flaws(bonds: [Bond], flaws: [PlacedFlaw]) -> Bool {
  every index, bond in bonds {
    (if bond.fine_flaw is some(named) {
      named < flaws.size
        and flaws[named].bond == index
        and identical(bond.strength, flaws[named].bond_strength)
    })
      and every number, flaw in flaws {
        if flaw.bond == index {
          not (flaw.bond_strength < bond.strength)
            and not (bond.fine_flaw is some(named)
              and number < named
              and flaw.bond_strength == bond.strength)
        }
      }
  }
}

pub fn weaken_by_flaws(edit bonds: [Bond], flaws: [PlacedFlaw]) {
  proved require every bond in bonds { bond.fine_flaw is none }
  claim name_their_flaws(bonds, flaws)

  // A bond names a flaw just if that has lowered its strength.
  claim every index, before in old bonds {
    after = bonds[index]
    if after.fine_flaw is none {
      identical(after, before)
    } else {
      after.strength < before.strength and identical(after, Bond {
        ..before,
        strength: after.strength,
        fine_flaw: after.fine_flaw,
      })
    }
  }

  for number, flaw in flaws {
    invariant name_their_flaws(bonds, flaws[..number])

    edit bond = bonds[flaw.bond else continue]
    if flaw.bond_strength < bond.strength {
      (bond.strength, bond.fine_flaw) = (flaw.bond_strength, number)
    }
  }
}
