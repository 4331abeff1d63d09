// Flaws in the edge that are too shallow for the lattice to cut, so each weakens one bond instead.
// That's only against tension, since compression presses a flaw shut.

import math { pi }
import ./bonds { Bond }
import ./edge { Edge, Stretch }
import ./finish { DrawnFlaw }
import ./gauge { Gauges }
import ./geometry { Point }
import ./glass { Glass }
import ./lattice { Lattice }
import ./problem { Problem, check_number }

// It lies at the place on the glass's edge that's nearest to `at`. Its depth is in millimetres, and
// at most the spacing.
pub data FineFlaw { at: Point, depth: F64 }

// A fine flaw as it lies in a sheet.
pub data PlacedFlaw {
  at: Point,
  depth: F64,
  // The tension along the edge at which it opens, in MPa.
  opening_tension: F64,
  // A drawn flaw may have none in reach, and then it never opens.
  bond: Size?,
  // The bond's own tension under that one, or infinity if it has no bond.
  bond_strength: F64,
  // The finish that drew it, unless it was given.
  finish: Size? = none,
}

// How much more intense an edge crack is than one of twice its depth within the glass.
const edge_intensity = 1.12

// Whether the given flaws come first, each with its depth and a bond, and only the rest have a
// finish.
pub spec fn lists_given_first(placed: [PlacedFlaw], given: [FineFlaw]) -> Bool {
  placed.size >= given.size and every index, flaw in placed {
    if index < given.size {
      flaw.depth == given[index].depth and flaw.bond is not none and flaw.finish is none
    } else {
      flaw.finish is not none
    }
  }
}

// Whether no flaw is deeper than the spacing, or has a bond that's over two spacings away.
pub spec fn suit_lattice(placed: [PlacedFlaw], lattice: Lattice, bonds: [Bond]) -> Bool {
  every flaw in placed {
    0.0 < flaw.depth <= lattice.spacing
      and if flaw.bond is some(bond) {
        bond < bonds.size and lattice.distance(bonds[bond].link, flaw.at) <= 2.0
      }
  }
}

// Returns the given flaws and then the drawn ones, each with the bond that it's to weaken.
pub fn place_flaws(
  lattice: Lattice,
  bonds: [Bond],
  glass: Glass,
  edge: Edge,
  given: [FineFlaw],
  drawn: [DrawnFlaw],
) -> List<PlacedFlaw> fails Problem {
  proved require every flaw in drawn { 0.0 < flaw.depth <= lattice.spacing }
  claim if succeeds {
    lists_given_first(result, given) and suit_lattice(result, lattice, bonds)
  }

  var gauges = Gauges(edge, lattice.spacing, glass.poissons_ratio)
  var placed = List<PlacedFlaw>()
  for index, flaw in given {
    check_number(flaw.at.is_finite() and 0.0 < flaw.depth <= lattice.spacing, :fine_flaw, index)
    (stretch, at) = edge.nearest_place(flaw.at, lattice.spacing)
      else fail Problem { part: :fine_flaw, index, fault: :misses_edge }
    entry = place(edit gauges, lattice, bonds, glass, stretch, at, flaw.depth)
    if entry.bond is none {
      fail Problem { part: :fine_flaw, index, fault: :misses_lattice }
    }

    placed.push(entry)
  }

  for flaw in drawn {
    entry = place(edit gauges, lattice, bonds, glass, flaw.stretch, flaw.at, flaw.depth)
    placed.push(PlacedFlaw { ..entry, finish: flaw.finish })
  }

  placed
}

fn place(
  edit gauges: Gauges,
  lattice: Lattice,
  bonds: [Bond],
  glass: Glass,
  stretch: Stretch,
  at: Point,
  depth: F64,
) -> PlacedFlaw {
  opening_tension = glass.critical_stress(edge_intensity, pi * depth)
  gauge = gauges.find(lattice, bonds, stretch, at)
  PlacedFlaw {
    at,
    depth,
    opening_tension,
    bond: gauge?.bond,
    bond_strength: if gauge is some(found) {
      found.share * opening_tension
    } else {
      F64.infinity()
    },
  }
}

// Whether no bond is stronger than a flaw in it allows.
pub spec fn are_weakened_by(bonds: [Bond], flaws: [PlacedFlaw]) -> Bool {
  every flaw in flaws {
    if flaw.bond is some(bond) {
      bond < bonds.size and not (flaw.bond_strength < bonds[bond].strength)
    }
  }
}

pub fn weaken_by_flaws(edit bonds: [Bond], flaws: [PlacedFlaw]) {
  claim are_weakened_by(bonds, flaws)

  // A bond only changes by falling to the strength of a flaw that's in it.
  claim every index, before in old bonds {
    identical(bonds[index], before) or any flaw in flaws {
      flaw.bond == index
        and flaw.bond_strength < before.strength
        and identical(bonds[index], Bond { ..before, strength: flaw.bond_strength })
    }
  }

  for flaw in flaws {
    if flaw.bond is some(bond) { bonds[bond].add_fine_flaw(flaw.bond_strength) }
  }
}

// Whether `origin` is the first flaw that gives this bond this strength, or is none and no flaw
// does.
pub spec fn is_origin(origin: Size?, flaws: [PlacedFlaw], bond: Size, strength: F64) -> Bool {
  if origin is some(named) {
    named < flaws.size
      and flaws[named].gives(bond, strength)
      and every earlier in 0..named { not flaws[earlier].gives(bond, strength) }
  } else {
    every flaw in flaws { not flaw.gives(bond, strength) }
  }
}

pub spec fn PlacedFlaw.gives(self, bond: Size, strength: F64) -> Bool {
  @bond == bond and @bond_strength == strength
}

// Returns the flaw that set a bond's strength, if one did.
pub fn find_origin(flaws: [PlacedFlaw], bond: Size, strength: F64) -> Size? {
  claim is_origin(result, flaws, bond, strength)

  flaws.find_where(flaw => flaw.bond == bond and flaw.bond_strength == strength)
}
