// Turns the lattice's links into bonds of glass, with their strengths, flaws and built-in stress.

import random
import ./geometry { Polygon, Segment }
import ./lattice { Lattice, Link }
import ./problem { Problem, check_number, is_positive }
import ./springs { Elasticity, Stress, Triple }

pub data Glass {
  // In millimetres.
  thickness: F64,
  // In MPa.
  youngs_modulus: F64,
  // From 0 to 0.33, since the springs can't give more.
  poissons_ratio: F64,
  // The Weibull scale of the bonds' strengths, in MPa: 63% of bonds are weaker than this.
  strength: F64,
  // At least 1. A larger one gives less scatter, and infinity gives none.
  weibull_modulus: F64,
  // Chooses each bond's strength. Panels that differ only in holes, flaws or stress get the same.
  seed: Int,
}

// A scratch or a crack. The bonds that it crosses keep a share of their strength, from 0 to 1. With
// 0 it's an open cut.
pub data Flaw { line: Segment, strength_left: F64 }

// The stress in a region before the sheet first relaxes. Zones that overlap add up.
pub data StressZone { region: Polygon, stress: Stress }

// A bond that's `cut` was parted by a flaw from the start.
pub type BondState = intact | cut | broken

// `strength` is in MPa, and `built_in` is its strain before anything has moved.
pub data Bond { link: Link, strength: F64, built_in: Triple, state: BondState }

pub fn Glass.elasticity(self) -> Elasticity {
  Elasticity { youngs_modulus: @youngs_modulus, poissons_ratio: @poissons_ratio }
}

spec fn Flaw.parts(self, lattice: Lattice, link: Link) -> Bool {
  @strength_left == 0.0 and @line.cuts(lattice.segment(link))
}

// Whether each link has a bond, which is cut just if an open flaw crosses it, whatever else does.
pub spec fn are_as_flawed(bonds: [Bond], lattice: Lattice, flaws: [Flaw]) -> Bool {
  bonds.size == lattice.links.size and every index, bond in bonds {
    bond.link == lattice.links[index]
      and (bond.state == :cut) == any flaw in flaws { flaw.parts(lattice, bond.link) }
  }
}

pub fn make_bonds(lattice: Lattice, glass: Glass, flaws: [Flaw], zones: [StressZone]) -> List<Bond>
    fails Problem {
  claim if succeeds {
    every bond in result { bond.state != :broken }
  }

  claim if succeeds { are_as_flawed(result, lattice, flaws) }

  check_number([glass.thickness, glass.youngs_modulus, glass.strength].all(is_positive), :glass)
  check_number(0.0 <= glass.poissons_ratio <= 0.33 and glass.weibull_modulus >= 1.0, :glass)
  var bonds = lattice.links.map(link => Bond {
    link,
    strength: draw_strength(lattice, glass, link),
    built_in: [0.0; 3],
    state: :intact,
  })

  for index, flaw in flaws {
    invariant are_as_flawed(bonds, lattice, flaws[..index])

    add_flaw(edit bonds, lattice, flaw, index)
  }

  for index, zone in zones {
    invariant are_as_flawed(bonds, lattice, flaws)

    add_zone(edit bonds, lattice, glass.elasticity(), zone, index)
  }

  bonds
}

// The draw goes by the bond's place and not by its number, which a hole would change.
fn draw_strength(lattice: Lattice, glass: Glass, link: Link) -> F64 {
  site = lattice.sites[link.from]
  diagonal = site.column + site.row
  place = diagonal * (diagonal + 1) / 2 + site.row
  var rng = random.stream(glass.seed, place * 3 + Int(link.direction))

  // This is never 0 or 1, so no strength is 0 or infinite.
  chance = (F64(rng.below(1 << 52)) + 0.5) / F64(1 << 52)
  glass.strength * (-chance.ln()).pow(1.0 / glass.weibull_modulus)
}

fn add_flaw(edit bonds: [Bond], lattice: Lattice, flaw: Flaw, index: Size) fails Problem {
  claim if succeeds {
    every at, before in old bonds {
      bonds[at].link == before.link
        and bonds[at].state == if flaw.parts(lattice, before.link) { :cut } else { before.state }
    }
  }

  check_number(flaw.line.from.is_finite() and flaw.line.to.is_finite(), :flaw, index)
  check_number(0.0 <= flaw.strength_left <= 1.0, :flaw, index)
  var has_hit = false
  for edit bond in bonds {
    if not flaw.line.cuts(lattice.segment(bond.link)) { continue }
    has_hit = true
    bond.strength *= flaw.strength_left
    if flaw.strength_left == 0.0 { bond.state = :cut }
  }

  if not has_hit { fail Problem { part: :flaw, index, fault: :misses_lattice } }
}

fn add_zone(
  edit bonds: [Bond],
  lattice: Lattice,
  elasticity: Elasticity,
  zone: StressZone,
  index: Size,
) fails Problem {
  claim every at, before in old bonds {
    bonds[at].link == before.link and bonds[at].state == before.state
  }

  zone.region.check(:zone, index)
  stress = zone.stress
  check_number([stress.xx, stress.yy, stress.xy].all(part => part.is_finite()), :zone, index)
  var has_hit = false
  for edit bond in bonds {
    if not zone.region.contains(lattice.segment(bond.link).at(0.5)) { continue }
    has_hit = true
    strain = elasticity.strain_under(stress, bond.link.direction)
    for spring in 0..3 { bond.built_in[spring] += strain[spring] }
  }

  if not has_hit { fail Problem { part: :zone, index, fault: :misses_lattice } }
}

pub inline fn Bond.strain(self, movements: [F64]) -> Triple {
  strain = springs.strain_of(@link, movements)
  [strain[0] + @built_in[0], strain[1] + @built_in[1], strain[2] + @built_in[2]]
}

// In MPa. A bond that has parted has none.
pub fn Bond.stress(self, elasticity: Elasticity, movements: [F64]) -> F64 {
  if @state is :intact { elasticity.stress(@strain(movements)) } else { 0.0 }
}

// Returns the net force of the bonds on each point.
pub fn forces_of(bonds: [Bond], elasticity: Elasticity, movements: [F64]) -> List<F64> {
  claim result.size == movements.size

  stiffnesses = elasticity.stiffnesses()
  var forces = List.filled(movements.size, 0.0)
  for bond in bonds {
    if bond.state is :intact {
      springs.add_forces(edit forces, bond.link, bond.strain(movements), stiffnesses)
    }
  }

  forces
}
