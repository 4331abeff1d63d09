// The grips that hold the sheet, and the schedule that moves them.
//
// A load is a place in the schedule: 0 is the start, 1 is the end of the first stage, and 1.25 is a
// quarter of the way through the second. The grips are open at load 0, and close as it's left.

import ./geometry { Point, Polygon }
import ./lattice { Lattice }
import ./problem { Problem, check_number }
import ./springs { Triple, freedoms }

// A clamp holds its points rigidly. The others are rollers, which let them slide the other way.
pub type Hold = clamp | x_only | y_only

// Holds the lattice points in `region`. It turns about `pivot`, and its moment is taken about that.
pub data Grip { region: Polygon, hold: Hold, pivot: Point }

// How far a grip is from where it closed, in millimetres and counterclockwise radians.
pub data Pose { x: F64 = 0.0, y: F64 = 0.0, turn: F64 = 0.0 }

// Moves the grips steadily from where the last stage left them to these poses, one for each grip.
pub data Stage { poses: List<Pose> }

// Where a grip is, and what it puts on the glass, in newtons and newton-millimetres.
pub data Reading { pose: Pose, force_x: F64, force_y: F64, moment: F64 }

const open_reading = Reading { pose: Pose {}, force_x: 0.0, force_y: 0.0, moment: 0.0 }

// One movement that a grip sets: what it was when the grip closed, and how it depends on the pose's
// three numbers.
data Tie { place: Size, at_rest: F64 = 0.0, response: Triple }

pub type Rig {
  ties_of_grip: List<List<Tie>>,
  pub readonly schedule: List<Stage>,
  // For each movement, whether a grip sets it.
  pub readonly is_held: List<Bool>,
}

// Whether the grip sets this movement, which is a point's x, its y or its turn.
spec fn Grip.holds(self, lattice: Lattice, place: Int) -> Bool {
  0 <= place < lattice.sites.size * freedoms
    and @region.contains(lattice.position(place / freedoms))
    and match @hold {
      :clamp => true
      :x_only => place % freedoms == 0
      :y_only => place % freedoms == 1
    }
}

// Whether the movements that count as held are just those that these grips set.
pub spec fn Rig.holds_just(self, lattice: Lattice, grips: [Grip]) -> Bool {
  @is_held.size == lattice.sites.size * freedoms and every place, is_held in @is_held {
    is_held == any grip in grips { grip.holds(lattice, place) }
  }
}

pub fn Rig.new(lattice: Lattice, grips: [Grip], schedule: [Stage]) -> Rig fails Problem {
  claim if succeeds {
    result.holds_just(lattice, grips) and identical(result.schedule, schedule)
  }

  var is_held = List.filled(lattice.sites.size * freedoms, false), ties_of_grip = List<List<Tie>>()
  for index, grip in grips {
    // What's held so far is just what the earlier grips hold.
    invariant every place, held in is_held {
      held == any earlier in 0..index { grips[earlier].holds(lattice, place) }
    }

    grip.region.check(:grip, index)
    check_number(grip.pivot.is_finite(), :grip, index)
    ties = grip.ties(lattice)
    if ties.is_empty() { fail Problem { part: :grip, index, fault: :misses_lattice } }
    spec before = is_held
    for done, tie in ties {
      invariant every place, held in is_held {
        held == (before[place] or any earlier in 0..done { ties[earlier].place == place })
      }

      if is_held[tie.place] { fail Problem { part: :grip, index, fault: :overlaps } }
      is_held[tie.place] = true
    }

    ties_of_grip.push(ties)
  }

  for index, stage in schedule {
    if stage.poses.size != grips.size {
      fail Problem { part: :stage, index, fault: :wrong_pose_count }
    }

    for pose in stage.poses {
      check_number(
        pose.x.is_finite() and pose.y.is_finite() and pose.turn.is_finite(),
        :stage,
        index,
      )
    }
  }

  Rig { ties_of_grip, schedule, is_held }
}

fn Grip.ties(self, lattice: Lattice) -> List<Tie> {
  claim every tie in result { @holds(lattice, tie.place) }
  claim every place in 0..lattice.sites.size * freedoms {
    if @holds(lattice, place) {
      any tie in result { tie.place == place }
    }
  }

  var ties = List<Tie>()
  scale = 1.0 / lattice.spacing
  for point in 0..lattice.sites.size {
    invariant every other in 0..point * freedoms {
      if @holds(lattice, other) {
        any tie in ties { tie.place == other }
      }
    }

    if not @region.contains(lattice.position(point)) { continue }
    arm = lattice.position(point).minus(@pivot)
    place = point * freedoms
    if @hold != :y_only {
      ties.push(Tie { place, response: [scale, 0.0, -arm.y * scale] })
    }

    if @hold != :x_only {
      ties.push(Tie { place: place + 1, response: [0.0, scale, arm.x * scale] })
    }

    if @hold == :clamp {
      ties.push(Tie { place: place + 2, response: [0.0, 0.0, 1.0] })
    }
  }

  ties
}

pub fn Rig.last_load(self) -> F64 { F64(@schedule.size) }

// Whether no stage ends strictly between these loads.
pub spec fn Rig.skips_no_stage(self, from: F64, to: F64) -> Bool {
  every stage_count in 1..=@schedule.size { not (from < F64(stage_count) < to) }
}

// Returns the load at which the stage that's under way ends.
pub fn Rig.end_of_stage(self, load: F64) -> F64 {
  proved require 0.0 <= load < F64(@schedule.size)
  claim load < result <= F64(@schedule.size) and @skips_no_stage(load, result)
  claim any stage_count in 1..=@schedule.size { result == F64(stage_count) }

  done = load.to_int() else panic("the load is outside the schedule")
  F64(done + 1)
}

fn Rig.pose_after(self, stage_count: Size, grip: Size) -> Pose {
  if stage_count == 0 { Pose {} } else { @schedule[stage_count - 1].poses[grip] }
}

fn Rig.pose_at(self, load: F64, grip: Size) -> Pose {
  done = load.floor().to_int(0, @schedule.size) else panic("the load is outside the schedule")
  from = @pose_after(done, grip)
  if done == @schedule.size { return from }
  to = @pose_after(done + 1, grip)
  share = load - load.floor()
  Pose {
    x: from.x + share * (to.x - from.x),
    y: from.y + share * (to.y - from.y),
    turn: from.turn + share * (to.turn - from.turn),
  }
}

// Takes hold of the points where they lie, so that poses count from there.
pub fn Rig.close_on(edit self, movements: [F64]) {
  for edit ties in @ties_of_grip {
    for edit tie in ties { tie.at_rest = movements[tie.place] }
  }
}

// Puts the held points where the schedule has them at this load.
pub fn Rig.move_grips(self, load: F64, edit movements: [F64]) {
  for grip, ties in @ties_of_grip {
    pose = @pose_at(load, grip)
    for tie in ties {
      move = tie.response[0] * pose.x + tie.response[1] * pose.y + tie.response[2] * pose.turn
      movements[tie.place] = tie.at_rest + move
    }
  }
}

pub fn Rig.with_grips_at(self, load: F64, movements: [F64]) -> List<F64> {
  var moved = copy movements
  @move_grips(load, edit moved)
  moved
}

// `forces` are those of the bonds on the points, which the grips oppose. `work_unit` is the work of
// a unit of force over one spacing, in newton-millimetres.
pub fn Rig.readings(self, load: F64, forces: [F64], work_unit: F64) -> List<Reading> {
  if load == 0.0 { return List.filled(@ties_of_grip.size, open_reading) }
  List.filled_by(@ties_of_grip.size, grip => {
    var total = [0.0; 3]
    for tie in @ties_of_grip[grip] {
      for k in 0..3 { total[k] -= work_unit * forces[tie.place] * tie.response[k] }
    }

    Reading { pose: @pose_at(load, grip), force_x: total[0], force_y: total[1], moment: total[2] }
  })
}
