// Turns the lattice's links into bonds of glass, with their strengths, flaws and built-in stress.

import random
import ./box_index { BoxIndex }
import ./geometry { Polygon, Segment }
import ./lattice { Direction, Lattice, Link }
import ./problem { Problem, check_number, is_positive, is_zero_or_more }
import ./springs { Elasticity, Stress, Triple }

pub data Glass {
  // In millimetres.
  thickness: F64,
  // In MPa.
  youngs_modulus: F64,
  // From 0 to 0.33, since the springs can't give more.
  poissons_ratio: F64,
  // The Weibull scale of the bonds' strengths, in MPa: 63% of bonds are weaker than this.
  strength: F64,
  // At least 1. A larger one gives less scatter, and infinity gives none.
  weibull_modulus: F64,
  // Chooses each bond's scatter and each finish's flaws. Panels that differ only in holes, flaws or
  // stress get the same.
  seed: Int,
  // In MPa √m, or 0 for none. With one, `strength` is that of sound glass, and a bond beside a
  // crack has its tip strength if that's lower.
  toughness: F64 = 0.0,
}

// A scratch or a crack. The bonds that it crosses keep a share of their strength, from 0 to 1. With
// 0 it's an open cut.
pub data Flaw { line: Segment, strength_left: F64 }

// The stress in a region before the sheet first relaxes. Zones that overlap add up.
pub data StressZone { region: Polygon, stress: Stress }

// A bond that's `cut` was parted by a flaw from the start.
pub type BondState = intact | cut | broken

pub data Bond {
  link: Link,
  // Its present strength in MPa, or the one that it had when it parted.
  strength: F64,
  // The most strength that it keeps once a crack is within reach.
  tip_strength: F64,
  // Its strain before anything has moved.
  built_in: Triple,
  state: BondState,
  // What its strength would be with no fine flaws. It still bears that while they're shut.
  shut_strength: F64,
}

// A crack reaches the bonds whose middles are within this many spacings of a parted bond's.
const tip_reach = 1.25

// A crack's stress intensity, over the stress of the bond at its tip and the root of the spacing.
const tip_intensity = 1.44

pub fn Glass.elasticity(self) -> Elasticity {
  Elasticity { youngs_modulus: @youngs_modulus, poissons_ratio: @poissons_ratio }
}

// Returns the stress at which a crack runs, if its stress intensity is `shape` times that stress
// and the root of this length in millimetres.
pub fn Glass.critical_stress(self, shape: F64, length: F64) -> F64 {
  @toughness * F64(1000).sqrt() / (shape * length.sqrt())
}

// Before scatter. With no toughness, a bond is as strong at a tip as anywhere.
pub fn Glass.tip_strength(self, spacing: F64) -> F64 {
  if @toughness == 0.0 { @strength } else { @critical_stress(tip_intensity, spacing) }
}

spec fn Flaw.parts(self, lattice: Lattice, link: Link) -> Bool {
  @strength_left == 0.0 and @line.cuts(lattice.segment(link))
}

// Whether each link has a bond, which is cut just if an open flaw crosses it, whatever else does.
pub spec fn are_as_flawed(bonds: [Bond], lattice: Lattice, flaws: [Flaw]) -> Bool {
  bonds.size == lattice.links.size and every index, bond in bonds {
    bond.link == lattice.links[index]
      and (bond.state == :cut) == any flaw in flaws { flaw.parts(lattice, bond.link) }
  }
}

pub spec fn have_no_fine_flaws(bonds: [Bond]) -> Bool {
  every bond in bonds { identical(bond.strength, bond.shut_strength) }
}

pub fn make_bonds(lattice: Lattice, glass: Glass, flaws: [Flaw], zones: [StressZone]) -> List<Bond>
    fails Problem {
  claim if succeeds {
    every bond in result { bond.state != :broken }
  }

  claim if succeeds { are_as_flawed(result, lattice, flaws) }
  claim if succeeds { have_no_fine_flaws(result) }

  check_number([glass.thickness, glass.youngs_modulus, glass.strength].all(is_positive), :glass)
  check_number(0.0 <= glass.poissons_ratio <= 0.33 and glass.weibull_modulus >= 1.0, :glass)
  check_number(is_zero_or_more(glass.toughness), :glass)
  tip_strength = glass.tip_strength(lattice.spacing)
  var bonds = lattice.links.map(link => {
    scatter = draw_scatter(lattice, glass, link)
    Bond {
      link,
      strength: glass.strength * scatter,
      shut_strength: glass.strength * scatter,
      tip_strength: tip_strength * scatter,
      built_in: [0.0; 3],
      state: :intact,
    }
  })

  // A measured map has thousands of zones, so each only tries the bonds near it.
  extents = BoxIndex(lattice.links.map(link => lattice.segment(link).bounds()))
  for index, flaw in flaws {
    invariant are_as_flawed(bonds, lattice, flaws[..index]) and have_no_fine_flaws(bonds)

    add_flaw(edit bonds, lattice, extents, flaw, index)
  }

  for index, zone in zones {
    add_zone(edit bonds, lattice, extents, glass.elasticity(), zone, index)
  }

  for index, link in lattice.links {
    invariant are_as_flawed(bonds, lattice, flaws) and have_no_fine_flaws(bonds)

    if bonds[index].state is :cut { weaken_around(edit bonds, lattice, link) }
  }

  bonds
}

// Whether an intact bond's strengths have fallen to its tip strength, and that's all. A fine flaw's
// stays if it's lower.
pub spec fn has_fallen_to_tip(before: Bond, after: Bond) -> Bool {
  before.state == :intact and before.tip_strength < before.shut_strength and identical(after, Bond {
    ..before,
    strength: if before.tip_strength <= before.strength {
      before.tip_strength
    } else {
      before.strength
    },
    shut_strength: before.tip_strength,
  })
}

// Call this when the bond at `parted` is cut or breaks.
pub fn weaken_around(edit bonds: [Bond], lattice: Lattice, parted: Link) {
  claim every index, before in old bonds {
    identical(bonds[index], before)
      or (has_fallen_to_tip(before, bonds[index])
        and index < lattice.links.size
        and lattice.distance(lattice.links[index], lattice.middle(parted)) <= 1.25)
  }

  for index in lattice.links_within(tip_reach, lattice.middle(parted)) {
    edit bond = bonds[index]
    if bond.state is :intact and bond.tip_strength < bond.shut_strength {
      bond.shut_strength = bond.tip_strength
      if bond.tip_strength <= bond.strength { bond.strength = bond.tip_strength }
    }
  }
}

// The draw goes by the bond's place and not by its number, which a hole would change.
fn draw_scatter(lattice: Lattice, glass: Glass, link: Link) -> F64 {
  site = lattice.sites[link.from]
  diagonal = site.column + site.row
  place = diagonal * (diagonal + 1) / 2 + site.row
  var rng = random.stream(glass.seed, place * 3 + Int(link.direction))

  // This is never 0 or 1, so no strength is 0 or infinite.
  chance = (F64(rng.below(1 << 52)) + 0.5) / F64(1 << 52)
  (-chance.ln()).pow(1.0 / glass.weibull_modulus)
}

fn add_flaw(edit bonds: [Bond], lattice: Lattice, extents: BoxIndex, flaw: Flaw, index: Size)
    fails Problem {
  proved require every at, bond in bonds {
    if flaw.line.cuts(lattice.segment(bond.link)) { extents.is_near(at, flaw.line.bounds()) }
  }

  claim if succeeds {
    every at, before in old bonds {
      bonds[at].link == before.link
        and bonds[at].state == if flaw.parts(lattice, before.link) { :cut } else { before.state }
    }
  }

  claim if have_no_fine_flaws(old bonds) { have_no_fine_flaws(bonds) }

  check_number(flaw.line.from.is_finite() and flaw.line.to.is_finite(), :flaw, index)
  check_number(0.0 <= flaw.strength_left <= 1.0, :flaw, index)
  var has_hit = false
  near = extents.near(flaw.line.bounds())
  spec start = bonds
  for done, number in near {
    invariant every at, bond in start {
      bonds[at].link == bond.link
        and bonds[at].state
          == if near[..done].has(at) and flaw.parts(lattice, bond.link) { :cut } else { bond.state }
    }

    edit bond = bonds[number]
    if not flaw.line.cuts(lattice.segment(bond.link)) { continue }
    has_hit = true
    bond.strength *= flaw.strength_left
    bond.shut_strength *= flaw.strength_left
    bond.tip_strength *= flaw.strength_left
    if flaw.strength_left == 0.0 { bond.state = :cut }
  }

  if not has_hit { fail Problem { part: :flaw, index, fault: :misses_lattice } }
}

fn add_zone(
  edit bonds: [Bond],
  lattice: Lattice,
  extents: BoxIndex,
  elasticity: Elasticity,
  zone: StressZone,
  index: Size,
) fails Problem {
  claim every at, before in old bonds {
    identical(bonds[at], Bond { ..before, built_in: bonds[at].built_in })
  }

  zone.region.check(:zone, index)
  stress = zone.stress
  check_number([stress.xx, stress.yy, stress.xy].all(part => part.is_finite()), :zone, index)
  var has_hit = false
  strains = Direction.all.map(direction => elasticity.strain_under(stress, direction))
  for number in extents.near(zone.region.bounds()) {
    edit bond = bonds[number]
    if not zone.region.contains(lattice.middle(bond.link)) { continue }
    has_hit = true
    strain = strains[Int(bond.link.direction)]
    for spring in 0..3 { bond.built_in[spring] += strain[spring] }
  }

  if not has_hit { fail Problem { part: :zone, index, fault: :misses_lattice } }
}

pub inline fn Bond.strain(self, movements: [F64]) -> Triple {
  strain = springs.strain_of(@link, movements)
  [strain[0] + @built_in[0], strain[1] + @built_in[1], strain[2] + @built_in[2]]
}

// Whether a fine flaw makes it weaker than it would be.
pub fn Bond.is_flawed(self) -> Bool { @strength < @shut_strength }

// In MPa. A bond that has parted has none. A flawed one has its flaw's tension or, if it's more,
// the share of `strength` that its whole stress is of `shut_strength`.
pub fn Bond.stress(self, elasticity: Elasticity, movements: [F64]) -> F64 {
  // A flawed bond is overloaded just when its flaw opens, or when it would be without the flaw.
  claim if @state == :intact and @is_flawed() {
    (result > @strength)
      == (elasticity.opens(@strain(movements), @strength)
        or elasticity.stress(@strain(movements)) > @shut_strength)
  }

  if @state is not :intact { return 0.0 }
  strain = @strain(movements)
  whole = elasticity.stress(strain)
  if not @is_flawed() { return whole }

  scaled = rescale(whole, @shut_strength, @strength)
  if elasticity.opens(strain, scaled) { elasticity.tension(strain) } else { scaled }
}

// Returns the stress that's to the `lower` strength as this one is to the `higher`.
fn rescale(stress: F64, higher: F64, lower: F64) -> F64 {
  proved require lower < higher
  claim if stress > higher { result > lower } else { result <= lower }

  // With next to no strength, rounding could put it on the wrong side.
  scaled = lower * (stress / higher)
  if stress > higher {
    if scaled > lower { scaled } else { stress }
  } else {
    if scaled <= lower { scaled } else { lower }
  }
}

// An overloaded bond's stress over its strength. Unless a flaw opens, that's worked out just as it
// would be with none, so that not even a tie goes another way.
pub fn Bond.overload(self, elasticity: Elasticity, movements: [F64]) -> F64 {
  spec is_open = elasticity.opens(@strain(movements), @strength)

  claim if @state == :intact and (is_open or identical(@strength, @shut_strength)) {
    identical(result, @stress(elasticity, movements) / @strength)
  }

  strain = @strain(movements)
  if elasticity.opens(strain, @strength) {
    @stress(elasticity, movements) / @strength
  } else {
    elasticity.stress(strain) / @shut_strength
  }
}

// **A flaw that's pressed shut changes nothing:** not whether its bond is overloaded, nor how much.
pub proof fn shut_flaws_are_harmless(bond: Bond, elasticity: Elasticity, movements: [F64]) {
  require max(bond.link.from, bond.link.to) < movements.size / springs.freedoms

  spec sound = Bond { ..bond, strength: bond.shut_strength }

  claim if bond.state == :intact and bond.is_flawed() and bond.strain(movements)[0] <= 0.0 {
    (bond.stress(elasticity, movements) > bond.strength)
        == (sound.stress(elasticity, movements) > sound.strength)
      and identical(bond.overload(elasticity, movements), sound.overload(elasticity, movements))
  }
}

// Returns the net force of the bonds on each point.
pub fn forces_of(bonds: [Bond], elasticity: Elasticity, movements: [F64]) -> List<F64> {
  claim result.size == movements.size

  stiffnesses = elasticity.stiffnesses()
  var forces = List.filled(movements.size, 0.0)
  for bond in bonds {
    if bond.state is :intact {
      springs.add_forces(edit forces, bond.link, bond.strain(movements), stiffnesses)
    }
  }

  forces
}
