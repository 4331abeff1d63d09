// Turns the lattice's links into bonds of glass, with their strengths, flaws and built-in stress.

import random
import ./bonds { Bond, weaken_around }
import ./box_index { BoxIndex }
import ./geometry { Polygon, Segment }
import ./glass { Glass }
import ./lattice { Direction, Lattice, Link }
import ./problem { Problem, check_number, is_positive, is_zero_or_more }
import ./springs { Elasticity, Stress }

// A scratch or a crack. The bonds that it crosses keep a share of their strength, from 0 to 1. With
// 0 it's an open cut.
pub data Flaw { line: Segment, strength_left: F64 }

// The stress in a region before the sheet first relaxes. Zones that overlap add up.
pub data StressZone { region: Polygon, stress: Stress }

spec fn Flaw.parts(self, lattice: Lattice, link: Link) -> Bool {
  @strength_left == 0.0 and @line.cuts(lattice.segment(link))
}

// Whether each link has a bond, which is cut just if an open flaw crosses it, whatever else does.
pub spec fn are_as_flawed(bonds: [Bond], lattice: Lattice, flaws: [Flaw]) -> Bool {
  bonds.size == lattice.links.size and every index, bond in bonds {
    bond.link == lattice.links[index]
      and (bond.state == :cut) == any flaw in flaws { flaw.parts(lattice, bond.link) }
  }
}

pub spec fn have_no_fine_flaws(bonds: [Bond]) -> Bool {
  every bond in bonds { identical(bond.strength, bond.shut_strength) }
}

pub fn make_bonds(lattice: Lattice, glass: Glass, flaws: [Flaw], zones: [StressZone]) -> List<Bond>
    fails Problem {
  claim if succeeds {
    every bond in result { bond.state != :broken }
  }

  claim if succeeds { are_as_flawed(result, lattice, flaws) }
  claim if succeeds { have_no_fine_flaws(result) }

  check_number([glass.thickness, glass.youngs_modulus, glass.strength].all(is_positive), :glass)
  check_number(0.0 <= glass.poissons_ratio <= 0.33 and glass.weibull_modulus >= 1.0, :glass)
  check_number(is_zero_or_more(glass.toughness), :glass)
  tip_strength = glass.tip_strength(lattice.spacing)
  var bonds = lattice.links.map(link => {
    scatter = draw_scatter(lattice, glass, link)
    Bond(link, glass.strength * scatter, tip_strength * scatter)
  })

  // A measured map has thousands of zones, so each only tries the bonds near it.
  extents = BoxIndex(lattice.links.map(link => lattice.segment(link).bounds()))
  for index, flaw in flaws {
    invariant are_as_flawed(bonds, lattice, flaws[..index]) and have_no_fine_flaws(bonds)

    add_flaw(edit bonds, lattice, extents, flaw, index)
  }

  for index, zone in zones {
    add_zone(edit bonds, lattice, extents, glass.elasticity(), zone, index)
  }

  for index, link in lattice.links {
    invariant are_as_flawed(bonds, lattice, flaws) and have_no_fine_flaws(bonds)

    if bonds[index].state is :cut { weaken_around(edit bonds, lattice, link) }
  }

  bonds
}

// The draw goes by the bond's place and not by its number, which a hole would change.
fn draw_scatter(lattice: Lattice, glass: Glass, link: Link) -> F64 {
  site = lattice.sites[link.from]
  diagonal = site.column + site.row
  place = diagonal * (diagonal + 1) / 2 + site.row
  var rng = random.stream(glass.seed, place * 3 + Int(link.direction))

  // This is never 0 or 1, so no strength is 0 or infinite.
  chance = (F64(rng.below(1 << 52)) + 0.5) / F64(1 << 52)
  (-chance.ln()).pow(1.0 / glass.weibull_modulus)
}

fn add_flaw(edit bonds: [Bond], lattice: Lattice, extents: BoxIndex, flaw: Flaw, index: Size)
    fails Problem {
  proved require every at, bond in bonds {
    if flaw.line.cuts(lattice.segment(bond.link)) { extents.is_near(at, flaw.line.bounds()) }
  }

  claim if succeeds {
    every at, before in old bonds {
      bonds[at].link == before.link
        and bonds[at].state == if flaw.parts(lattice, before.link) { :cut } else { before.state }
    }
  }

  claim if have_no_fine_flaws(old bonds) { have_no_fine_flaws(bonds) }

  check_number(flaw.line.from.is_finite() and flaw.line.to.is_finite(), :flaw, index)
  check_number(0.0 <= flaw.strength_left <= 1.0, :flaw, index)
  var has_hit = false
  near = extents.near(flaw.line.bounds())
  spec start = bonds
  for done, number in near {
    invariant every at, bond in start {
      bonds[at].link == bond.link
        and bonds[at].state
          == if near[..done].has(at) and flaw.parts(lattice, bond.link) { :cut } else { bond.state }
    }

    edit bond = bonds[number]
    if not flaw.line.cuts(lattice.segment(bond.link)) { continue }
    has_hit = true
    bond.scratch(flaw.strength_left)
  }

  if not has_hit { fail Problem { part: :flaw, index, fault: :misses_lattice } }
}

fn add_zone(
  edit bonds: [Bond],
  lattice: Lattice,
  extents: BoxIndex,
  elasticity: Elasticity,
  zone: StressZone,
  index: Size,
) fails Problem {
  claim every at, before in old bonds {
    identical(bonds[at], Bond { ..before, built_in: bonds[at].built_in })
  }

  zone.region.check(:zone, index)
  stress = zone.stress
  check_number([stress.xx, stress.yy, stress.xy].all(part => part.is_finite()), :zone, index)
  var has_hit = false
  strains = Direction.all.map(direction => elasticity.strain_under(stress, direction))
  for number in extents.near(zone.region.bounds()) {
    edit bond = bonds[number]
    if not zone.region.contains(lattice.middle(bond.link)) { continue }
    has_hit = true
    strain = strains[Int(bond.link.direction)]
    for spring in 0..3 { bond.built_in[spring] += strain[spring] }
  }

  if not has_hit { fail Problem { part: :zone, index, fault: :misses_lattice } }
}
