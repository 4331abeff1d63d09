// Where a sheet's load stands, and how it moves on.

part of sheet

// Where the load stands. Left to itself, it goes from stop to stop: load 0, each failure and each
// stage's end. Only a named load leaves it anywhere else.
type Standing =
  // The lattice may have to relax, and bonds to break, before the load goes on.
  | at_stop
  // It waits short of the next stop. It keeps its course, since a new one from here would round
  // differently, and that can decide which way a crack goes.
  | on_course(Course)
  // The lattice can settle at no further stop. A plain run ends here, so named loads may take it
  // further, but never to a break or out of the stage.
  | past_last_stop
  // It's stuck at a stop, where the lattice has failed to settle.
  | cannot_settle
  // It's stuck past its last stop, with the lattice settled. The load isn't tried again, since
  // rounding could let it move on.
  | cannot_move_on

// Whether it's still short of this load, and a plain run would go past it without stopping.
pub spec fn Sheet.is_bound_beyond(self, load: F64) -> Bool {
  @standing is :on_course(course) and @load < load < course.stop
}

spec fn Sheet.is_past_last_stop(self) -> Bool { @standing is :past_last_stop | :cannot_move_on }

// Where its course starts, if it's on one.
spec fn Sheet.last_stop(self) -> Outlook {
  if @standing is :on_course(course) {
    course.start
  } else {
    Outlook { load: @load, movements: @movements }
  }
}

// Whether the load has gone from `start` to its next stop, or else is at `goal`, short of that.
spec fn Sheet.has_gone_to_next_stop(self, start: Outlook, goal: F64) -> Bool {
  any course: Course {
    identical(course.start, start)
      and course.is_toward(goal, @rig, @gripped(), @bonds)
      and @load == min(course.stop, goal)
  }
}

fn Sheet.gripped(self) -> Setting { Setting { ..@setting, is_held: @rig.is_held } }

fn Sheet.here(self) -> Outlook { Outlook { load: @load, movements: @movements } }

// That's where a bond is just overloaded, or else the stage's end. No named load has a say in it.
fn Sheet.find_next_stop(edit self) {
  proved require @has_settled() and not @has_overload() and @load < F64(@rig.schedule.size)
  proved require @standing is :at_stop
  claim if @standing is :on_course(course) {
    identical(course.start, (old self).last_stop())
  } else {
    @standing is :past_last_stop and last Solver.relax returned none
  }

  if @load == 0.0 {
    @rig.close_on(@movements)
    @solver.reset()
  }

  course = plot_to_next_stop(edit @solver, @rig, @gripped(), @bonds, @here()) else {
    @standing = :past_last_stop
    return
  }

  @standing = :on_course(course)
}

// Moves the load to its next stop, or to `goal` if that's nearer and the lattice can wait there.
fn Sheet.follow_course(edit self, goal: F64) -> Progress {
  proved require @standing is :on_course(_) and @load < goal <= F64(@rig.schedule.size)
  claim if result == :loaded {
    old @load < @load <= goal and @rig.skips_no_stage(old @load, @load)
  } else {
    result == :declined and identical(self, old self)
  }

  claim if result == :loaded { @has_gone_to_next_stop((old self).last_stop(), goal) }
  claim old @standing is :on_course(course)
    and identical(@solver, old @solver)
    and if course.stop <= goal {
      result == :loaded and @load == course.stop and @standing is :at_stop
    } else {
      identical(@standing, old @standing)
    }

  :on_course(course) = @standing else panic("it has no course")
  gripped = @gripped()
  prove course.is_toward(goal, @rig, gripped, @bonds)
  prove @rig.skips_no_stage(course.start.load, course.stop)
  if goal < course.stop {
    @movements = course.waiting_place(goal, @rig, gripped, @bonds, @solver) else return :declined
    @load = goal
  } else {
    @load = course.stop
    course.move_points(@load, edit @movements)
    @rig.move_grips(@load, edit @movements)
    @standing = :at_stop
  }

  @setting = gripped
  :loaded
}

// Moves the load to `goal` with no stop to aim at, or else leaves the sheet stuck.
fn Sheet.detour_to(edit self, goal: F64) -> Progress {
  proved require @standing is :past_last_stop and @load < goal <= F64(@rig.schedule.size)
  claim if result == :loaded {
    @standing is :past_last_stop
      and @load == goal < @rig.end_of_stage(old @load)
      and @rig.skips_no_stage(old @load, @load)
  } else {
    result == :unsettled and @standing is :cannot_move_on
  }

  claim if result == :loaded { @has_gone_to_next_stop((old self).last_stop(), goal) }

  gripped = @gripped()
  @movements = find_detour(edit @solver, @rig, gripped, @bonds, @here(), goal) else {
    @standing = :cannot_move_on
    return :unsettled
  }

  @load = goal
  @setting = gripped
  :loaded
}
