// Finds a settled lattice that's at or beyond the load's next stop, for the forecast to aim at.
//
// That's usually at the stage's end. But rounding grows with the movements, so the lattice may be
// able to settle at the next failure and not at the end.

import ./bonds { Bond, forces_of }
import ./forecast { blend, load_at_share, share_until_overload }
import ./rig { Rig }
import ./solver { Setting, Solver }

// Where the lattice settles with the grips at `load`.
pub data Outlook { load: F64, movements: List<F64> }

// How far to aim, as a multiple of the way to an estimated failure. Each is tried if the one before
// fell short of the real failure.
const margins = [1.001, 1.03, 2.0]

// The solver squares movements, so ones beyond this many spacings could overflow.
const largest_movement = 1e120

// `now` is where the lattice has settled at `load`. Returns none if it settles neither at the next
// failure nor at `end`, which has to be within the stage.
pub fn look_ahead(
  edit solver: Solver,
  rig: Rig,
  setting: Setting,
  bonds: [Bond],
  load: F64,
  now: [F64],
  end: F64,
) -> Outlook? {
  proved require 0.0 <= load < F64(rig.schedule.size) and load < end <= rig.end_of_stage(load)
  claim if result is some(ahead) {
    load < ahead.load <= end
      and setting.keeps_held(rig.with_grips_at(ahead.load, now), ahead.movements)
      and setting.balances(forces_of(bonds, setting.elasticity, ahead.movements))
      and (ahead.load == end
        or share_until_overload(bonds, setting.elasticity, now, ahead.movements) < 1.0)
  } else {
    last Solver.relax returned none
  }

  far = short_of_overflow(rig, load, end, now)
  estimate = solver.estimate(setting, bonds, rig.with_grips_at(far, now))
  if far == end and estimate.outcome is :settled {
    return Outlook { load: end, movements: estimate.movements }
  }

  // The errors shrink with the way, so even an unsettled estimate shows about where a bond fails.
  var rough = estimate.movements
  for margin in margins {
    share = margin * share_until_overload(bonds, setting.elasticity, now, rough)
    if not (share < 1.0) { break }
    goal = load_at_share(load, far, share).nextafter(end)  // Rounding mustn't leave it short.
    taken = (goal - load) / (far - load)
    var start = rig.with_grips_at(goal, now)
    for place, is_held in setting.is_held {
      if not is_held { start[place] = blend(now[place], rough[place], taken) }
    }

    movements = solver.relax(setting, bonds, start) else break
    if share_until_overload(bonds, setting.elasticity, now, movements) < 1.0 {
      return Outlook { load: goal, movements }
    }

    for place, reached in movements { rough[place] = blend(now[place], reached, 1.0 / taken) }
  }

  // No failure is within reach. A piece that's only carried along may still settle exactly.
  Outlook { load: end, movements: try solver.relax(setting, bonds, rig.with_grips_at(end, now)) }
}

// Returns `end`, unless the grips go absurdly far by then.
fn short_of_overflow(rig: Rig, load: F64, end: F64, now: [F64]) -> F64 {
  proved require 0.0 <= load < end <= 1e15
  claim load < result <= end

  for share in [1.0, 1e-100] {
    far = load_at_share(load, end, share)
    if rig.with_grips_at(far, now).all(movement => movement.abs() < largest_movement) { return far }
  }

  load_at_share(load, end, 1e-200)
}
