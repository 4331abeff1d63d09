// The straight line that the lattice follows from one stop of the load to the next.

import ./bonds { Bond, forces_of }
import ./forecast { blend, is_at_share, is_first_failure, load_at_share, share_until_overload }
import ./outlook { Outlook, look_ahead }
import ./rig { Rig }
import ./solver { Setting, Solver }
import ./springs { Elasticity }

// It runs from `start` toward `ahead`, as far as the load `stop`.
pub data Course { start: Outlook, ahead: Outlook, stop: F64 }

// Whether it stops where a bond first fails, or else at `end`, as the lattice moves in a straight
// line to where it settles with the grips at some load. That's `end`, or a nearer load that's
// beyond a failure.
pub spec fn Course.stops_by(self, end: F64, rig: Rig, setting: Setting, bonds: [Bond]) -> Bool {
  0.0 <= @start.load < @stop <= @ahead.load <= end
    and setting.keeps_held(rig.with_grips_at(@ahead.load, @start.movements), @ahead.movements)
    and setting.balances(forces_of(bonds, setting.elasticity, @ahead.movements))
    and any share: F64 {
      is_first_failure(share, bonds, setting.elasticity, @start.movements, @ahead.movements)
        and (@ahead.load == end or share < 1.0)
        and is_at_share(@stop, @start.load, @ahead.load, share)
    }
}

// Whether it stops at the next failure, or else at the end of its stage.
pub spec fn Course.is_to_next_stop(self, rig: Rig, setting: Setting, bonds: [Bond]) -> Bool {
  0.0 <= @start.load < F64(rig.schedule.size)
    and @stops_by(rig.end_of_stage(@start.load), rig, setting, bonds)
}

// The same, but a goal that's within the stage may stand in for its end.
pub spec fn Course.is_toward(self, goal: F64, rig: Rig, setting: Setting, bonds: [Bond]) -> Bool {
  0.0 <= @start.load < F64(rig.schedule.size)
    and (@is_to_next_stop(rig, setting, bonds)
      or (goal < rig.end_of_stage(@start.load) and @stops_by(goal, rig, setting, bonds)))
}

// Returns none if the lattice settles neither at the stage's end nor at a failure on the way.
pub fn plot_to_next_stop(
  edit solver: Solver,
  rig: Rig,
  setting: Setting,
  bonds: [Bond],
  take start: Outlook,
) -> Course? {
  proved require 0.0 <= start.load < F64(rig.schedule.size)
  claim if result is some(found) {
    identical(found.start, old start) and found.is_to_next_stop(rig, setting, bonds)
  } else {
    last Solver.relax returned none
  }

  end = rig.end_of_stage(start.load)
  plot_course(edit solver, rig, setting, bonds, start, end)
}

// The same, but it aims at `end`.
fn plot_course(
  edit solver: Solver,
  rig: Rig,
  setting: Setting,
  bonds: [Bond],
  take start: Outlook,
  end: F64,
) -> Course? {
  proved require 0.0 <= start.load < F64(rig.schedule.size)
    and start.load < end <= rig.end_of_stage(start.load)
  claim if result is some(found) {
    identical(found.start, old start) and found.stops_by(end, rig, setting, bonds)
  }

  claim if result is none { last Solver.relax returned none }

  ahead = try look_ahead(edit solver, rig, setting, bonds, start.load, start.movements, end)
  Course(bonds, setting.elasticity, start, ahead)
}

// It stops where a bond is just overloaded, or else at `ahead`.
fn Course.new(
  bonds: [Bond],
  elasticity: Elasticity,
  take start: Outlook,
  take ahead: Outlook,
) -> Course {
  proved require 0.0 <= start.load < ahead.load <= 1e15

  share = share_until_overload(bonds, elasticity, start.movements, ahead.movements)
  stop = load_at_share(start.load, ahead.load, share)
  Course { start, ahead, stop }
}

// Puts every point where the line has it at this load.
pub fn Course.move_points(self, load: F64, edit movements: [F64]) {
  taken = (load - @start.load) / (@ahead.load - @start.load)
  for place, target in @ahead.movements {
    movements[place] = blend(@start.movements[place], target, taken)
  }
}

// Whether the lattice has settled, with no bond overloaded.
pub spec fn can_wait(setting: Setting, bonds: [Bond], movements: [F64]) -> Bool {
  setting.balances(forces_of(bonds, setting.elasticity, movements)) and every bond in bonds {
    not (bond.state == :intact and bond.stress(setting.elasticity, movements) > bond.strength)
  }
}

// Returns where the lattice settles at a load on the way, or none if it can't wait there. A bond
// that broke short of its stop could be another than the one that breaks at it.
pub fn Course.waiting_place(
  self,
  load: F64,
  rig: Rig,
  setting: Setting,
  bonds: [Bond],
  solver: Solver,
) -> List<F64>? {
  claim if result is some(movements) {
    movements.size == setting.is_held.size and can_wait(setting, bonds, movements)
  }

  var rough = List.filled(@ahead.movements.size, 0.0)
  @move_points(load, edit rough)
  rig.move_grips(load, edit rough)
  movements = try solver.touch_up(setting, bonds, rough)
  is_due = bonds.any(
    bond => bond.state is :intact and bond.stress(setting.elasticity, movements) > bond.strength
  )
  if is_due { none } else { movements }
}

// Returns where the lattice waits at `goal`, by a course that aims no further. Returns none if it
// can't wait there, or if a failure or the stage's end comes first.
pub fn find_detour(
  edit solver: Solver,
  rig: Rig,
  setting: Setting,
  bonds: [Bond],
  take start: Outlook,
  goal: F64,
) -> List<F64>? {
  proved require 0.0 <= start.load < goal <= F64(rig.schedule.size)
  claim if result is some(movements) {
    movements.size == setting.is_held.size
      and can_wait(setting, bonds, movements)
      and goal < rig.end_of_stage((old start).load)
      and any detour: Course {
        identical(detour.start, old start)
          and detour.is_toward(goal, rig, setting, bonds)
          and detour.stop == goal
      }
  }

  if goal >= rig.end_of_stage(start.load) { return none }
  detour = try plot_course(edit solver, rig, setting, bonds, start, goal)
  if detour.stop < goal { return none }
  detour.waiting_place(goal, rig, setting, bonds, solver)
}
