// A bond, and how it bears its load while a sheet runs.
//
// A bond has three strengths, since the lattice is too coarse to show the real stress at a crack's
// tip or in a fine flaw. It lowers the strength there instead.
// - `shut_strength` is the one that its whole stress has to pass. It starts as the sound glass's.
// - `tip_strength` is what makes a crack run at the glass's toughness. No stress is compared with
//   it, but the other two fall to it once a crack is within reach.
// - `strength` is the same as `shut_strength`, unless a fine flaw makes it lower. Only tension
//   opens such a flaw, so then the bond has two ways to break: its tension passes `strength`, or
//   its whole stress passes `shut_strength`.
//
// Callers compare one stress with `strength` whichever way a bond breaks, so `Bond.stress` scales
// the second way to match the first. That rounds, so `Bond.overload` doesn't use it for a flaw
// that's shut, which mustn't change even a tie.

import ./lattice { Lattice, Link }
import ./springs { Elasticity, Triple }

// A bond that's `cut` was parted by a flaw from the start.
pub type BondState = intact | cut | broken

pub data Bond {
  link: Link,
  // Its present strength in MPa, or the one that it had when it parted.
  strength: F64,
  // The most strength that it keeps once a crack is within reach.
  tip_strength: F64,
  // Its strain before anything has moved.
  built_in: Triple,
  state: BondState,
  // What its strength would be with no fine flaws. It still bears that while they're shut.
  shut_strength: F64,
}

// A crack reaches the bonds whose middles are within this many spacings of a parted bond's.
const tip_reach = 1.25

// It's intact, with no flaw and no built-in stress.
pub fn Bond.new(link: Link, strength: F64, tip_strength: F64) -> Bond {
  Bond { link, strength, shut_strength: strength, tip_strength, built_in: [0.0; 3], state: :intact }
}

// Whether a fine flaw makes it weaker than it would be.
pub fn Bond.is_flawed(self) -> Bool { @strength < @shut_strength }

// A flaw that crosses it leaves this share of every strength.
pub fn Bond.scratch(edit self, strength_left: F64) {
  @strength *= strength_left
  @shut_strength *= strength_left
  @tip_strength *= strength_left
  if strength_left == 0.0 { @state = :cut }
}

// Of several fine flaws, the weakest counts.
pub fn Bond.add_fine_flaw(edit self, strength: F64) {
  if strength < @strength { @strength = strength }
}

fn Bond.fall_to_tip(edit self) {
  if @state is :intact and @tip_strength < @shut_strength {
    @shut_strength = @tip_strength
    if @tip_strength <= @strength { @strength = @tip_strength }
  }
}

// Whether an intact bond's strengths have fallen to its tip strength, and that's all. A fine flaw's
// stays if it's lower.
pub spec fn has_fallen_to_tip(before: Bond, after: Bond) -> Bool {
  before.state == :intact and before.tip_strength < before.shut_strength and identical(after, Bond {
    ..before,
    strength: if before.tip_strength <= before.strength {
      before.tip_strength
    } else {
      before.strength
    },
    shut_strength: before.tip_strength,
  })
}

// Call this when the bond at `parted` is cut or breaks.
pub fn weaken_around(edit bonds: [Bond], lattice: Lattice, parted: Link) {
  claim every index, before in old bonds {
    identical(bonds[index], before)
      or (has_fallen_to_tip(before, bonds[index])
        and index < lattice.links.size
        and lattice.distance(lattice.links[index], lattice.middle(parted)) <= 1.25)
  }

  for index in lattice.links_within(tip_reach, lattice.middle(parted)) {
    bonds[index].fall_to_tip()
  }
}

pub inline fn Bond.strain(self, movements: [F64]) -> Triple {
  strain = springs.strain_of(@link, movements)
  [strain[0] + @built_in[0], strain[1] + @built_in[1], strain[2] + @built_in[2]]
}

// In MPa. A bond that has parted has none. A flawed one has its flaw's tension or, if it's more,
// the share of `strength` that its whole stress is of `shut_strength`.
pub fn Bond.stress(self, elasticity: Elasticity, movements: [F64]) -> F64 {
  // A flawed bond is overloaded just when its flaw opens, or when it would be without the flaw.
  claim if @state == :intact and @is_flawed() {
    (result > @strength)
      == (elasticity.opens(@strain(movements), @strength)
        or elasticity.stress(@strain(movements)) > @shut_strength)
  }

  if @state is not :intact { return 0.0 }
  strain = @strain(movements)
  whole = elasticity.stress(strain)
  if not @is_flawed() { return whole }

  scaled = rescale(whole, @shut_strength, @strength)
  if elasticity.opens(strain, scaled) { elasticity.tension(strain) } else { scaled }
}

// Returns the stress that's to the `lower` strength as this one is to the `higher`.
fn rescale(stress: F64, higher: F64, lower: F64) -> F64 {
  proved require lower < higher
  claim if stress > higher { result > lower } else { result <= lower }

  // With next to no strength, rounding could put it on the wrong side.
  scaled = lower * (stress / higher)
  if stress > higher {
    if scaled > lower { scaled } else { stress }
  } else {
    if scaled <= lower { scaled } else { lower }
  }
}

// An overloaded bond's stress over its strength.
pub fn Bond.overload(self, elasticity: Elasticity, movements: [F64]) -> F64 {
  spec is_open = elasticity.opens(@strain(movements), @strength)

  claim if @state == :intact and (is_open or identical(@strength, @shut_strength)) {
    identical(result, @stress(elasticity, movements) / @strength)
  }

  strain = @strain(movements)
  if elasticity.opens(strain, @strength) {
    @stress(elasticity, movements) / @strength
  } else {
    elasticity.stress(strain) / @shut_strength
  }
}

// **A flaw that's pressed shut changes nothing:** not whether its bond is overloaded, nor how much.
pub proof fn shut_flaws_are_harmless(bond: Bond, elasticity: Elasticity, movements: [F64]) {
  require max(bond.link.from, bond.link.to) < movements.size / springs.freedoms

  spec sound = Bond { ..bond, strength: bond.shut_strength }

  claim if bond.state == :intact and bond.is_flawed() and bond.strain(movements)[0] <= 0.0 {
    (bond.stress(elasticity, movements) > bond.strength)
        == (sound.stress(elasticity, movements) > sound.strength)
      and identical(bond.overload(elasticity, movements), sound.overload(elasticity, movements))
  }
}

// Returns the net force of the bonds on each point.
pub fn forces_of(bonds: [Bond], elasticity: Elasticity, movements: [F64]) -> List<F64> {
  claim result.size == movements.size

  stiffnesses = elasticity.stiffnesses()
  var forces = List.filled(movements.size, 0.0)
  for bond in bonds {
    if bond.state is :intact {
      springs.add_forces(edit forces, bond.link, bond.strain(movements), stiffnesses)
    }
  }

  forces
}
