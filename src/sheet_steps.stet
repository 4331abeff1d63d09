// What a sheet does in one step, and which bond it breaks.

part of sheet

// What one step toward a named load did, and how a step toward the schedule's end reports that.
pub table Progress | step: Step? {
  relaxed          | :relaxed
  broke            | :broke
  loaded           | :loaded
  // It's at the goal, and has nothing left to do there.
  arrived          | :finished
  // It's short of the goal, since waiting there could change the breaks. It can still go beyond.
  declined         | none
  unsettled        | :unsettled
}

// Whether this load is the present one, or one that's still to come in the schedule.
pub fn Sheet.has_ahead(self, load: F64) -> Bool {
  claim result == (load >= 0.0 and load >= @load and load <= F64(@rig.schedule.size))

  @load <= load <= @rig.last_load()
}

// Steps as if the schedule ended at `goal`.
pub fn Sheet.step_toward(edit self, goal: F64) -> Progress uses nothing {
  proved require @has_ahead(goal)

  spec before = old self

  // **Breaking.** One bond breaks just when the lattice has settled with an overload. It's the most
  // overloaded, or the first of those that tie, and it's added to the breaks.
  claim (result == :broke) == (before.has_settled() and before.has_overload())
  claim if result == :broke {
    @breaks.size == before.breaks.size + 1
      and identical(@breaks[..before.breaks.size], before.breaks)
      and @breaks.last() is some(entry)
      and before.is_most_overloaded(entry.bond)
      and identical(entry.load, before.load)
      and identical(entry.stress, before.stress(entry.bond))
      and identical(entry.grips, before.grips())
      and every index, bond in before.bonds {
        index == entry.bond
          or identical(@bonds[index], bond)
          or (has_fallen_to_tip(bond, @bonds[index])
            and @lattice.distance(bond.link, entry.at) <= 1.25)
      }
  } else {
    identical(@bonds, before.bonds) and identical(@breaks, before.breaks)
  }

  // **A break names a fine flaw just when that flaw's opening broke the bond.**
  claim if result == :broke and @breaks.last() is some(entry) {
    if before.is_pulled_open(entry.bond) {
      is_origin(entry.fine_flaw, @fine_flaws, entry.bond, before.bonds[entry.bond].strength)
    } else {
      entry.fine_flaw is none
    }
  }

  // **Compression opens no flaw.** A break only names one if its bond was stretched.
  claim if result == :broke and @breaks.last() is some(entry) and entry.fine_flaw is not none {
    before.bonds[entry.bond].strain(before.movements)[0] > 0.0
  }

  // **The load waits.**
  claim result == :loaded or identical(@load, before.load)
  claim if result is :loaded | :arrived | :declined {
    before.has_settled() and not before.has_overload()
  }

  // **The load only goes forward,** and no further than the goal or the end of its stage.
  claim if result == :loaded {
    before.load < @load <= goal and @rig.skips_no_stage(before.load, @load)
  }

  // **The load stops at each failure,** however long the stage is.
  claim if result == :loaded { @has_gone_to_next_stop(before.last_stop(), goal) }

  // **Waiting changes nothing that's to come:** no bond, nor the next stop, nor how it's rounded.
  claim if before.standing is :on_course(course) {
    identical(@bonds, before.bonds)
      and identical(@solver, before.solver)
      and (@load == course.stop or identical(@standing, before.standing))
  }

  claim if before.is_past_last_stop() {
    @is_past_last_stop()
      and identical(@bonds, before.bonds)
      and (result != :loaded or @load < @rig.end_of_stage(before.load))
  }

  claim if @standing is :on_course(course) { identical(course.start, before.last_stop()) }

  // **A sheet that's stuck never changes.**
  claim if before.is_stuck() { identical(self, before) }

  // Each answer means what it says.
  claim if result == :relaxed {
    not before.has_settled()
      and @has_settled()
      and @setting.keeps_held(before.movements, @movements)
  }

  claim if result == :arrived { @waits_at(goal) and identical(self, before) }
  claim if result == :declined { @is_bound_beyond(goal) and goal < F64(@rig.schedule.size) }
  claim if result == :unsettled {
    before.is_stuck() or @is_past_last_stop() or last Solver.relax returned none
  }

  claim @is_past_last_stop() == before.is_past_last_stop() or Solver.relax returned none
  claim @is_stuck() == (before.is_stuck() or result == :unsettled)
  claim if result is :broke | :arrived | :declined | :unsettled {
    identical(@movements, before.movements)
  }

  if @standing is :at_stop {
    if not @is_settled() { return @relax() }
    if @most_overloaded() is some(bond) {
      @break_bond(bond)
      return :broke
    }

    if @load < goal { @find_next_stop() }
  }

  match @standing {
    :on_course(_) if @load < goal => @follow_course(goal)
    :past_last_stop if @load < goal => @detour_to(goal)
    :cannot_move_on if @load < goal => :unsettled
    :cannot_settle => :unsettled
    :at_stop | :on_course(_) | :past_last_stop | :cannot_move_on => :arrived
  }
}

fn Sheet.relax(edit self) -> Progress {
  proved require @standing is :at_stop and not @has_settled()

  @movements = @solver.relax(@setting, @bonds, @movements) else {
    @standing = :cannot_settle
    return :unsettled
  }

  :relaxed
}

// No bond is more overloaded, and no earlier one ties with it.
spec fn Sheet.is_most_overloaded(self, bond: Size) -> Bool {
  bond < @bonds.size and @is_overloaded(bond) and every other in 0..@bonds.size {
    if @is_overloaded(other) {
      not (@overload(other) > @overload(bond))
        and not (other < bond and @overload(other) == @overload(bond))
    }
  }
}

fn Sheet.overload(self, bond: Size) -> F64 {
  @bonds[bond].overload(@setting.elasticity, @movements)
}

// Whether tension alone is beyond the bond's strength.
fn Sheet.is_pulled_open(self, bond: Size) -> Bool {
  @setting.elasticity.opens(@bonds[bond].strain(@movements), @bonds[bond].strength)
}

// Of bonds that tie, it returns the first.
fn Sheet.most_overloaded(self) -> Size? {
  claim if result is some(bond) { @is_most_overloaded(bond) } else { not @has_overload() }

  var worst: Size? = none, worst_overload = 0.0
  for index, bond in @bonds {
    invariant if worst is some(found) {
      found < index
        and @is_overloaded(found)
        and identical(worst_overload, @overload(found))
        and every other in 0..found {
          not (@is_overloaded(other) and @overload(other) == worst_overload)
        }
    }

    invariant every other in 0..index {
      if @is_overloaded(other) {
        worst is not none and not (@overload(other) > worst_overload)
      }
    }

    if bond.state is :intact and @stress(index) > bond.strength {
      overload = @overload(index)
      if worst is none or overload > worst_overload { (worst, worst_overload) = (index, overload) }
    }
  }

  worst
}

fn Sheet.break_bond(edit self, bond: Size) {
  proved require @has_settled() and @is_most_overloaded(bond)

  // Without this the results would be the same, but far slower, so no test would notice.
  claim Solver.remove called

  link = @bonds[bond].link
  at = @lattice.middle(link)
  fine_flaw = if @is_pulled_open(bond) {
    find_origin(@fine_flaws, bond, @bonds[bond].strength)
  } else {
    none
  }

  @breaks.push(Break { bond, at, load: @load, stress: @stress(bond), grips: @grips(), fine_flaw })
  @bonds[bond].state = :broken
  weaken_around(edit @bonds, @lattice, link)
  @solver.remove(@setting, link)
}
