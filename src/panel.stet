// A panel as its caller describes it, and the lattice of bonds that's built from that.

import ./bonding { Flaw, StressZone, make_bonds }
import ./bonds { Bond }
import ./edge { Edge }
import ./fine_flaws {
  FineFlaw, PlacedFlaw, lists_given_first, place_flaws, suit_lattice, weaken_by_flaws,
}
import ./finish { Finish, draw_flaws }
import ./geometry { Polygon }
import ./glass { Glass }
import ./lattice { Lattice }
import ./problem { Problem, check_number }
import ./solver { Setting }

// Lengths are in millimetres. A hole that crosses the outline makes a notch.
pub data Panel {
  outline: Polygon,
  holes: List<Polygon> = [],
  flaws: List<Flaw> = [],
  built_in: List<StressZone> = [],
  glass: Glass,
  // The length of a bond.
  spacing: F64,
  fine_flaws: List<FineFlaw> = [],
  finishes: List<Finish> = [],
}

pub data Limits {
  // The most lattice points that the rectangle around the outline may need, and the most fine flaws
  // that the finishes may expect.
  max_points: Int = 1_000_000,
  // How many iterations one attempt to relax may take. It usually needs one or two.
  max_iterations: Int = 50,
  // The lattice has settled when no free point has a net force of more than this share of the force
  // that breaks a typical bond. It has to be more than 0 and less than 1.
  tolerance: F64 = 1e-8,
}

export fn Limits.standard() -> Limits { Limits {} }

// A panel as it's built, before anything holds it.
pub data Specimen { lattice: Lattice, bonds: List<Bond>, fine_flaws: List<PlacedFlaw> }

// Of several mistakes, a caller is told of the first that these steps meet.
pub fn Panel.build(self, limits: Limits) -> Specimen fails Problem {
  check_number(limits.max_points >= 1 and limits.max_iterations >= 1, :limits)
  check_number(0.0 < limits.tolerance < 1.0, :limits)
  lattice = Lattice(@outline, @holes, @spacing, limits.max_points)
  var bonds = make_bonds(lattice, @glass, @flaws, @built_in)
  fine_flaws = @placed_flaws(lattice, bonds, limits)
  weaken_by_flaws(edit bonds, fine_flaws)
  Specimen { lattice, bonds, fine_flaws }
}

fn Panel.placed_flaws(self, lattice: Lattice, bonds: [Bond], limits: Limits) -> List<PlacedFlaw>
    fails Problem {
  claim if succeeds {
    lists_given_first(result, @fine_flaws) and suit_lattice(result, lattice, bonds)
  }

  if @fine_flaws.is_empty() and @finishes.is_empty() { return [] }
  if @glass.toughness == 0.0 {
    fail Problem {
      part: if @fine_flaws.is_empty() { :finish } else { :fine_flaw },
      fault: :needs_toughness,
    }
  }

  edge = Edge(@outline, @holes)
  drawn = draw_flaws(edge, @finishes, @glass.seed, lattice.spacing, limits.max_points)
  place_flaws(lattice, bonds, @glass, edge, @fine_flaws, drawn)
}

// Returns how to relax it while nothing holds any of its movements.
pub fn Panel.free_setting(self, limits: Limits, movement_count: Size) -> Setting {
  typical_strength = min(@glass.strength, @glass.tip_strength(@spacing))
  Setting {
    elasticity: @glass.elasticity(),
    is_held: List.filled(movement_count, false),
    tolerance: limits.tolerance * min(typical_strength / @glass.youngs_modulus, 1.0),
    max_iterations: limits.max_iterations,
  }
}
