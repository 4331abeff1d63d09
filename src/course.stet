// The straight line that the lattice follows from one stop of the load to the next.

import ./bonds { Bond, forces_of }
import ./forecast { blend, is_at_share, is_first_failure, load_at_share, share_until_overload }
import ./outlook { Outlook, look_ahead }
import ./rig { Rig }
import ./solver { Setting, Solver }
import ./springs { Elasticity }

// It runs from `start` toward `ahead`, as far as the load `stop`.
pub data Course { start: Outlook, ahead: Outlook, stop: F64 }

// Whether it stops where a bond first fails, or else at `end`, as the lattice moves in a straight
// line to where it settles with the grips at some load. That's `end`, or a nearer load that's
// beyond a failure.
spec fn Course.stops_by(self, end: F64, rig: Rig, setting: Setting, bonds: [Bond]) -> Bool {
  0.0 <= @start.load < @stop <= @ahead.load <= end
    and setting.keeps_held(rig.with_grips_at(@ahead.load, @start.movements), @ahead.movements)
    and setting.balances(forces_of(bonds, setting.elasticity, @ahead.movements))
    and any share: F64 {
      is_first_failure(share, bonds, setting.elasticity, @start.movements, @ahead.movements)
        and (@ahead.load == end or share < 1.0)
        and is_at_share(@stop, @start.load, @ahead.load, share)
    }
}

// Whether it stops at the next failure, or else at the end of its stage.
pub spec fn Course.is_to_next_stop(self, rig: Rig, setting: Setting, bonds: [Bond]) -> Bool {
  0.0 <= @start.load < F64(rig.schedule.size)
    and @stops_by(rig.end_of_stage(@start.load), rig, setting, bonds)
}

// The same, but a goal that's within the stage may stand in for its end.
pub spec fn Course.is_toward(self, goal: F64, rig: Rig, setting: Setting, bonds: [Bond]) -> Bool {
  0.0 <= @start.load < F64(rig.schedule.size)
    and (@is_to_next_stop(rig, setting, bonds)
      or (goal < rig.end_of_stage(@start.load) and @stops_by(goal, rig, setting, bonds)))
}

// Aims at the stage's end, so that the course doesn't depend on `goal`. Only if the lattice can't
// settle on that one does it aim at `goal`.
pub fn plot_course(
  edit solver: Solver,
  rig: Rig,
  setting: Setting,
  bonds: [Bond],
  take start: Outlook,
  goal: F64,
) -> Course? {
  proved require 0.0 <= start.load < goal <= F64(rig.schedule.size)
  claim if result is some(found) {
    identical(found.start, old start) and found.is_toward(goal, rig, setting, bonds)
  }

  claim if result is none { last Solver.relax returned none }

  end = rig.end_of_stage(start.load)
  var ahead = look_ahead(edit solver, rig, setting, bonds, start.load, start.movements, end)
  if ahead is none and goal < end {
    ahead = look_ahead(edit solver, rig, setting, bonds, start.load, start.movements, goal)
  }

  course = Course(bonds, setting.elasticity, start, try ahead)
  prove course.is_toward(goal, rig, setting, bonds)
  course
}

// It stops where a bond is just overloaded, or else at `ahead`.
fn Course.new(
  bonds: [Bond],
  elasticity: Elasticity,
  take start: Outlook,
  take ahead: Outlook,
) -> Course {
  proved require 0.0 <= start.load < ahead.load <= 1e15

  share = share_until_overload(bonds, elasticity, start.movements, ahead.movements)
  stop = load_at_share(start.load, ahead.load, share)
  Course { start, ahead, stop }
}

// Puts every point where the line has it at this load.
pub fn Course.move_points(self, load: F64, edit movements: [F64]) {
  taken = (load - @start.load) / (@ahead.load - @start.load)
  for place, target in @ahead.movements {
    movements[place] = blend(@start.movements[place], target, taken)
  }
}
