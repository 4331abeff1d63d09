// A sheet under test. This is the only module that can break a bond or move the load.
//
// This file has what a sheet holds, the rules that it keeps and what C++ can call. Its two parts
// have the work of a step.

part sheet_load, sheet_steps

import ./bonding { are_as_flawed }
import ./bonds { Bond, forces_of, has_fallen_to_tip, weaken_around }
import ./course { Course, can_wait, find_detour, plot_to_next_stop }
import ./cracks { Crack, find_cracks }
import ./fine_flaws {
  PlacedFlaw, are_weakened_by, find_origin, is_origin, lists_given_first, suit_lattice,
}
import ./fragments { Fragments, find_fragments }
import ./geometry { Point }
import ./lattice { Lattice }
import ./outlook { Outlook }
import ./panel { Limits, Panel, Specimen }
import ./problem { Problem }
import ./rig { Grip, Reading, Rig, Stage }
import ./solver { Setting, Solver }
import ./springs

// A bond's failure. `load` is the place in the schedule: 1.25 is a quarter of the way through the
// second stage. `stress`, in MPa, and `grips` are from just before it broke. `fine_flaw` is the one
// whose opening broke it, if one did.
pub data Break {
  bond: Size,
  at: Point,
  load: F64,
  stress: F64,
  grips: List<Reading>,
  fine_flaw: Size?,
}

// What one step did. After `finished` or `unsettled`, another step changes nothing.
pub type Step = relaxed | broke | loaded | finished | unsettled

pub type Sheet {
  lattice: Lattice,
  rig: Rig,
  setting: Setting,
  solver: Solver,
  thickness: F64,
  bonds: List<Bond>,
  fine_flaws: List<PlacedFlaw>,
  movements: List<F64>,
  load: F64 = 0.0,
  breaks: List<Break> = [],
  standing: Standing = :at_stop,
}
  // Each point has its three movements. **Nothing holds the sheet at load 0,** and after that only
  // what the grips hold is excused from balancing.
  claim @movements.size == @rig.is_held.size == @lattice.sites.size * springs.freedoms
  claim @setting.is_held.size == @rig.is_held.size and every place, is_held in @setting.is_held {
    is_held == (@load > 0.0 and @rig.is_held[place])
  }
  // The grips close as the load leaves 0, and nothing else about the test ever changes.
  claim every method {
    identical(@lattice, old @lattice)
      and identical(@fine_flaws, old @fine_flaws)
      and identical(@rig.schedule, old @rig.schedule)
      and identical(@rig.is_held, old @rig.is_held)
      and identical(@setting, Setting { ..old @setting, is_held: @setting.is_held })
      and (old @load == 0.0 or identical(@rig, old @rig))
  }
  // Each link has its bond, and **every point has a bond,** intact or parted.
  claim @bonds.size == @lattice.links.size
    and every index, bond in @bonds { bond.link == @lattice.links[index] }
  claim every point in 0..@lattice.sites.size {
    any bond in @bonds { bond.link.from == point or bond.link.to == point }
  }
  // The breaks list each broken bond once, with a stress that's beyond its own strength.
  claim every entry in @breaks {
    entry.bond < @bonds.size
      and @bonds[entry.bond].state == :broken
      and entry.stress > @bonds[entry.bond].strength
  }
  claim every index, bond in @bonds {
    if bond.state == :broken {
      any entry in @breaks { entry.bond == index }
    }
  }
  claim every later in 0..@breaks.size {
    every earlier in 0..later { @breaks[earlier].bond != @breaks[later].bond }
  }
  // The lowest strength counts, and a break only names the fine flaw that set its strength.
  claim are_weakened_by(@bonds, @fine_flaws)
  claim every entry in @breaks {
    entry.fine_flaw is none
      or is_origin(entry.fine_flaw, @fine_flaws, entry.bond, @bonds[entry.bond].strength)
  }
  // Only a fine flaw makes a bond's two strengths differ.
  claim every index, bond in @bonds {
    identical(bond.strength, bond.shut_strength)
      or (bond.is_flawed() and any flaw in @fine_flaws { flaw.gives(index, bond.strength) })
  }
  // The load stays within the schedule, and no break has a load beyond that of a later one.
  claim 0.0 <= @load <= F64(@rig.schedule.size)
  claim every later, entry in @breaks {
    0.0 <= entry.load <= @load and every earlier in 0..later { @breaks[earlier].load <= entry.load }
  }
  // A course is only kept while the load is on it, and it's never out of date.
  claim if @standing is :on_course(course) {
    course.start.load <= @load < course.stop
      and course.is_to_next_stop(@rig, Setting { ..@setting, is_held: @rig.is_held }, @bonds)
  }
  // **Only the load's own stops have work to do,** so a named load can't break a bond.
  claim match @standing {
    :at_stop => true
    :cannot_settle => not @has_settled()
    :on_course(_) | :past_last_stop | :cannot_move_on => can_wait(@setting, @bonds, @movements)
  }
  // **No healing.** A strength never rises, and falls only as a bond breaks within reach.
  claim every method { has_only_cracked(@lattice, old @bonds, @bonds) }
  // **The load waits,** since only `follow_course` and `detour_to` change it.
  claim every method except [step, step_toward, follow_course, detour_to] {
    identical(@load, old @load)
  }

// All that can happen to a bond is that an intact one breaks, or falls to its tip strength as one
// breaks within 1.25 spacings.
spec fn has_only_cracked(lattice: Lattice, before: [Bond], after: [Bond]) -> Bool {
  after.size == before.size and every index, bond in before {
    identical(after[index], bond)
      or (bond.state == :intact and identical(after[index], Bond { ..bond, state: :broken }))
      or (has_fallen_to_tip(bond, after[index]) and any other, near in before {
        near.state == :intact
          and after[other].state == :broken
          and lattice.distance(bond.link, lattice.middle(near.link)) <= 1.25
      })
  }
}

spec fn Sheet.has_settled(self) -> Bool {
  @setting.balances(forces_of(@bonds, @setting.elasticity, @movements))
}

spec fn Sheet.is_overloaded(self, bond: Size) -> Bool {
  @bonds[bond].state == :intact and @stress(bond) > @bonds[bond].strength
}

spec fn Sheet.has_overload(self) -> Bool {
  any bond in 0..@bonds.size { @is_overloaded(bond) }
}

pub spec fn Sheet.waits_at(self, load: F64) -> Bool {
  @load == load and @has_settled() and not @has_overload()
}

pub spec fn Sheet.is_finished(self) -> Bool { @waits_at(F64(@rig.schedule.size)) }

// Makes a sheet that nothing holds, and that hasn't yet relaxed.
export fn Sheet.new(panel: Panel, grips: [Grip], schedule: [Stage], limits: Limits) -> Sheet
    fails Problem uses nothing {
  // A force is measured by the strain that causes it, so a typical bond breaks at the lower of its
  // two strengths over the modulus. That counts as at most 1, or glass that's made unbreakable
  // would never relax.
  claim if succeeds {
    lower = min(panel.glass.strength, panel.glass.tip_strength(panel.spacing))
    identical(
      result.setting.tolerance,
      limits.tolerance * min(lower / panel.glass.youngs_modulus, 1.0),
    )
  }

  claim if succeeds {
    result.load == 0.0 and not result.is_stuck() and identical(result.rig.schedule, schedule)
  }

  claim if succeeds { result.setting.max_iterations == limits.max_iterations }
  claim if succeeds { result.rig.holds_just(result.lattice, grips) }
  claim if succeeds { are_as_flawed(result.bonds, result.lattice, panel.flaws) }
  claim if succeeds { lists_given_first(result.fine_flaws, panel.fine_flaws) }
  claim if succeeds {
    suit_lattice(result.fine_flaws, result.lattice, result.bonds)
  }

  Specimen { lattice, bonds, fine_flaws } = take panel.build(limits)
  rig = Rig(lattice, grips, schedule)
  setting = panel.free_setting(limits, rig.is_held.size)
  movements = List.filled(rig.is_held.size, 0.0)
  solver = Solver(lattice.sites)
  Sheet {
    lattice,
    rig,
    setting,
    solver,
    thickness: panel.glass.thickness,
    bonds,
    fine_flaws,
    movements,
  }
}

// Does the first of these that's due: relaxes the lattice, breaks the most overloaded bond, or
// moves the load on. The grips close when the load first moves, on the sheet as it has come to
// rest.
export fn Sheet.step(edit self) -> Step uses nothing {
  // It's one step toward the schedule's end, so all that's claimed of that holds of this.
  claim Sheet.step_toward.calls.size == 1
  claim before Sheet.step_toward(sheet, goal) {
    identical(sheet, old self) and goal == F64(sheet.rig.schedule.size)
  }

  claim every Sheet.step_toward(sheet, _) returned progress {
    progress.step == result and identical(sheet, self)
  }

  claim if result == :finished { @is_finished() and identical(self, old self) }

  @step_toward(@rig.last_load()).step else panic("the schedule's end is never declined")
}

export fn Sheet.is_settled(self) -> Bool {
  claim result == @has_settled()

  @setting.is_balanced(@forces())
}

// Whether the lattice has failed to settle, so that the load will go no further.
export fn Sheet.is_stuck(self) -> Bool { @standing is :cannot_settle | :cannot_move_on }

fn Sheet.forces(self) -> List<F64> { forces_of(@bonds, @setting.elasticity, @movements) }

fn Sheet.stress(self, bond: Size) -> F64 { @bonds[bond].stress(@setting.elasticity, @movements) }

// The place in the schedule, from 0 to the number of stages.
export fn Sheet.load(self) -> F64 {
  claim identical(result, @load)

  @load
}

// Where each grip is now, and the force on it, which is none at load 0.
export fn Sheet.grips(self) -> List<Reading> {
  newtons = @setting.elasticity.force_unit() * @lattice.spacing * @thickness
  @rig.readings(@load, @forces(), newtons * @lattice.spacing)
}

// Every break so far, in order.
export fn Sheet.breaks(self) -> [Break] {
  claim identical(result, @breaks)

  @breaks
}

export fn Sheet.first_failure(self) -> Break? {
  claim if result is some(first) {
    @breaks.size > 0 and identical(first, @breaks[0])
  } else {
    @breaks.is_empty()
  }

  @breaks.first()
}

// Where each lattice point was before anything moved.
export fn Sheet.points(self) -> List<Point> {
  List.filled_by(@lattice.sites.size, point => @lattice.position(point))
}

// How far each lattice point has moved from its place in `points`, including as it came to rest. A
// fragment that nothing holds stays about where it parted.
export fn Sheet.displacements(self) -> List<Point> {
  @movements.chunks(springs.freedoms)
    .map(movement => Point { x: movement[0] * @lattice.spacing, y: movement[1] * @lattice.spacing })
}

export fn Sheet.bonds(self) -> [Bond] {
  claim identical(result, @bonds)

  @bonds
}

// Every fine flaw, the given ones first. A break names one by its place in this list.
export fn Sheet.fine_flaws(self) -> [PlacedFlaw] {
  claim identical(result, @fine_flaws)

  @fine_flaws
}

// Each bond's stress now, in MPa. One that a fine flaw weakens has the flaw's tension or, if it's
// more, its whole stress times its `strength` over its `shut_strength`.
export fn Sheet.stresses(self) -> List<F64> {
  claim result.size == @bonds.size
    and every bond, stress in result { identical(stress, @stress(bond)) }

  List.filled_by(@bonds.size, bond => @stress(bond))
}

export fn Sheet.fragments(self) -> Fragments {
  claim result.are_those_of(@lattice.sites.size, @bonds)

  find_fragments(@lattice, @bonds)
}

// The cracks so far, in the order that they began.
export fn Sheet.cracks(self) -> List<Crack> uses nothing {
  find_cracks(@lattice, @bonds, @breaks.map(entry => entry.bond))
}
