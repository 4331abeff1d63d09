// Finds how far the load can move before the next bond breaks.
//
// Until a bond breaks, the lattice is linear. So if it's settled at two loads in one stage, it's
// settled at any blend of the two.

import ./bonds { Bond }
import ./springs { Elasticity, Triple }

// The load goes on until a bond is beyond its strength by this share, so that rounding can't leave
// it just short.
const overshoot = 1e-6

// Returns the share of the way from `now` to `ahead` at which a bond first becomes overloaded, or 1
// if none does. None may be overloaded now.
pub fn share_until_overload(
  bonds: [Bond],
  elasticity: Elasticity,
  now: [F64],
  ahead: [F64],
) -> F64 {
  var share = 1.0
  for bond in bonds {
    if bond.state is not :intact { continue }
    (from, to) = (bond.strain(now), bond.strain(ahead))
    limit = bond.strength * (1.0 + overshoot)

    // Stress is convex in strain, so a bond that's under its limit at two loads is under it
    // between.
    if elasticity.stress(blend_strains(from, to, share)) > limit {
      share = first_where(share, part => elasticity.stress(blend_strains(from, to, part)) > limit)
    }
  }

  share
}

pub inline fn blend(from: F64, to: F64, share: F64) -> F64 { from + share * (to - from) }

inline fn blend_strains(from: Triple, to: Triple, share: F64) -> Triple {
  [blend(from[0], to[0], share), blend(from[1], to[1], share), blend(from[2], to[2], share)]
}

// Bisects down to neighboring floats. The test has to be false at 0 and true at `end`.
fn first_where(end: F64, is_past: fn(F64) -> Bool) -> F64 {
  var low = 0.0, high = end
  loop {
    middle = (low + high) / 2.0
    if not (low < middle < high) { return high }
    if is_past(middle) { high = middle } else { low = middle }
  }
}
