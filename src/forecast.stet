// Finds how far the load can move before the next bond breaks.
//
// Until a bond breaks, the lattice is linear. So if it's settled at two loads in one stage, it's
// settled at any blend of the two.

import ./bonds { Bond }
import ./springs { Elasticity, Triple, tension_peaks }

// The load goes on until a bond is beyond its strength by this share, so that rounding can't leave
// it just short.
const overshoot = 1e-6

// It also goes beyond by at least this strain. A share of next to no strength would be lost in the
// movements' rounding, and the load would stop again and again for a bond that never broke.
const least_overstrain = 1e-12

// A bond fails as it would with no fine flaw, or else as its flaw opens.
spec type Way = plainly | by_opening

// Whether the bond is beyond its strength by one part in a million and by a strain of 1e-12, this
// share of the way from `now` to `ahead`. Keep this apart from the code below, which it checks.
spec fn is_beyond(
  bond: Bond,
  way: Way,
  elasticity: Elasticity,
  now: [F64],
  ahead: [F64],
  share: F64,
) -> Bool {
  (from, to) = (bond.strain(now), bond.strain(ahead))
  strain: Triple = [
    from[0] + share * (to[0] - from[0]),
    from[1] + share * (to[1] - from[1]),
    from[2] + share * (to[2] - from[2]),
  ]

  strength = if way == :plainly { bond.shut_strength } else { bond.strength }
  limit = max(strength * (1.0 + 1e-6), strength + elasticity.youngs_modulus * 1e-12)
  bond.state == :intact and match way {
    :plainly => elasticity.stress(strain) > limit
    :by_opening => bond.strength < bond.shut_strength and elasticity.opens(strain, limit)
  }
}

// Whether only rounding separates `low` from `high`, or `low` is the greater.
spec fn reaches(low: F64, high: F64) -> Bool { high <= low * (1.0 + 1e-15) + 1e-50 }

// Whether the bond still holds just before this share, or at some share beyond it.
spec fn holds_until(
  bond: Bond,
  way: Way,
  elasticity: Elasticity,
  now: [F64],
  ahead: [F64],
  share: F64,
) -> Bool {
  any held: F64 {
    held <= 1.0
      and reaches(held, share)
      and (held == 0.0 or not is_beyond(bond, way, elasticity, now, ahead, held))
  }
}

// Whether the first failure comes at this share, or none comes and it's 1.
pub spec fn is_first_failure(
  share: F64,
  bonds: [Bond],
  elasticity: Elasticity,
  now: [F64],
  ahead: [F64],
) -> Bool {
  // It isn't too soon: a bond does fail there.
  is_needed = share == 1.0 or any bond in bonds {
    is_beyond(bond, :plainly, elasticity, now, ahead, share)
      or is_beyond(bond, :by_opening, elasticity, now, ahead, share)
  }

  // It isn't too late for any bond, either way.
  is_in_time = every bond in bonds {
    holds_until(bond, :plainly, elasticity, now, ahead, share)
      and holds_until(bond, :by_opening, elasticity, now, ahead, share)
  }

  0.0 < share <= 1.0 and is_needed and is_in_time
}

// Returns the share of the way from `now` to `ahead` at which a bond first becomes overloaded, or 1
// if none does. None may be overloaded now.
pub fn share_until_overload(
  bonds: [Bond],
  elasticity: Elasticity,
  now: [F64],
  ahead: [F64],
) -> F64 {
  claim is_first_failure(result, bonds, elasticity, now, ahead)

  var share = 1.0
  for index, bond in bonds {
    invariant is_first_failure(share, bonds[..index], elasticity, now, ahead)

    if bond.state is not :intact { continue }
    share = share_until_plain_failure(bond, elasticity, now, ahead, share)
    if bond.is_flawed() {
      share = share_until_opening(bond, elasticity, now, ahead, share)
    }
  }

  share
}

// Whether the bond first fails this way at this share, or doesn't by `end` and the share is that.
spec fn is_first_by(
  share: F64,
  end: F64,
  bond: Bond,
  way: Way,
  elasticity: Elasticity,
  now: [F64],
  ahead: [F64],
) -> Bool {
  0.0 < share <= end
    and (identical(share, end) or is_beyond(bond, way, elasticity, now, ahead, share))
    and holds_until(bond, way, elasticity, now, ahead, share)
}

fn share_until_plain_failure(
  bond: Bond,
  elasticity: Elasticity,
  now: [F64],
  ahead: [F64],
  end: F64,
) -> F64 {
  proved require 0.0 < end <= 1.0 and bond.state == :intact
  claim is_first_by(result, end, bond, :plainly, elasticity, now, ahead)

  (from, to) = (bond.strain(now), bond.strain(ahead))
  limit = limit_of(bond.shut_strength, elasticity)

  // Stress is convex in strain, so a bond that's under its limit at two loads is under it between.
  if not (elasticity.stress(blend_strains(from, to, end)) > limit) { return end }
  first_where(end, part => elasticity.stress(blend_strains(from, to, part)) > limit)
}

fn share_until_opening(
  bond: Bond,
  elasticity: Elasticity,
  now: [F64],
  ahead: [F64],
  end: F64,
) -> F64 {
  proved require 0.0 < end <= 1.0 and bond.state == :intact and bond.is_flawed()
  claim is_first_by(result, end, bond, :by_opening, elasticity, now, ahead)

  (from, to) = (bond.strain(now), bond.strain(ahead))
  limit = limit_of(bond.strength, elasticity)

  // Unlike stress, tension can rise and fall again, so it's tested at its peaks too.
  [first_peak, second_peak] = tension_peaks(from, to)
  var share = end
  for done, peak in [end, first_peak, second_peak] {
    invariant if done == 0 {
      identical(share, end)
    } else {
      is_first_by(share, end, bond, :by_opening, elasticity, now, ahead)
    }

    if 0.0 < peak <= share and elasticity.opens(blend_strains(from, to, peak), limit) {
      share = first_where(peak, part => elasticity.opens(blend_strains(from, to, part), limit))
    }
  }

  share
}

fn limit_of(strength: F64, elasticity: Elasticity) -> F64 {
  max(strength * (1.0 + overshoot), strength + elasticity.youngs_modulus * least_overstrain)
}

// Whether `next` is this share of the way from `load` to `end`, or else the next float after
// `load`.
pub spec fn is_at_share(next: F64, load: F64, end: F64, share: F64) -> Bool {
  wanted = if share < 1.0 { load + share * (end - load) } else { end }
  next == min(wanted, end) or wanted < next == load.nextafter(end)
}

// Returns the load that's this share of the way to `end`. It always moves, even if the share is too
// small to show in a float.
pub fn load_at_share(load: F64, end: F64, share: F64) -> F64 {
  proved require 0.0 <= load < end <= 1e15
  claim load < result <= end
  claim if 0.0 < share <= 1.0 { is_at_share(result, load, end, share) }

  if share < 1.0 { blend(load, end, share).clamp(least_move(load, end), end) } else { end }
}

fn least_move(load: F64, end: F64) -> F64 {
  proved require 0.0 <= load < end <= 1e15
  claim load < result <= end by bits

  load.nextafter(end)
}

pub inline fn blend(from: F64, to: F64, share: F64) -> F64 { from + share * (to - from) }

inline fn blend_strains(from: Triple, to: Triple, share: F64) -> Triple {
  [blend(from[0], to[0], share), blend(from[1], to[1], share), blend(from[2], to[2], share)]
}

// Bisects down to neighboring floats. The test has to be false at 0 and true at `end`.
fn first_where(end: F64, is_past: fn(F64) -> Bool) -> F64 {
  proved require 0.0 < end <= 1.0
  claim 0.0 < result <= end and (identical(result, end) or is_past(result))
  claim any low: F64 {
    low <= 1.0 and reaches(low, result) and (low == 0.0 or not is_past(low))
  }

  var low = 0.0, high = end
  loop {
    invariant 0.0 <= low < high <= end
    invariant (low == 0.0 or not is_past(low)) and (identical(high, end) or is_past(high))

    middle = (low + high) / 2.0
    if not (low < middle < high) { return high }
    if is_past(middle) { high = middle } else { low = middle }
  }
}
