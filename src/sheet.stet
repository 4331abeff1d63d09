// A sheet under test. This is the only module that can break a bond or move the load.

import ./bonds { Bond, are_as_flawed, forces_of, has_fallen_to_tip, weaken_around }
import ./course { Course, can_wait, find_detour, plot_to_next_stop }
import ./cracks { Crack, find_cracks }
import ./fine_flaws {
  PlacedFlaw, are_weakened_by, find_origin, is_origin, lists_given_first, suit_lattice,
}
import ./fragments { Fragments, find_fragments }
import ./geometry { Point }
import ./lattice { Lattice }
import ./outlook { Outlook }
import ./panel { Limits, Panel, Specimen }
import ./problem { Problem }
import ./rig { Grip, Reading, Rig, Stage }
import ./solver { Setting, Solver }
import ./springs

// A bond's failure. `load` is the place in the schedule: 1.25 is a quarter of the way through the
// second stage. `stress`, in MPa, and `grips` are from just before it broke. `fine_flaw` is the one
// whose opening broke it, if one did.
pub data Break {
  bond: Size,
  at: Point,
  load: F64,
  stress: F64,
  grips: List<Reading>,
  fine_flaw: Size?,
}

// What one step did. After `finished` or `unsettled`, another step changes nothing.
pub type Step = relaxed | broke | loaded | finished | unsettled

// What one step toward a named load did, and how a step toward the schedule's end reports that.
pub table Progress | step: Step? {
  relaxed          | :relaxed
  broke            | :broke
  loaded           | :loaded
  // It's at the goal, and has nothing left to do there.
  arrived          | :finished
  // It's short of the goal, since waiting there could change the breaks. It can still go beyond.
  declined         | none
  unsettled        | :unsettled
}

// Where the load stands. Left to itself, it goes from stop to stop: load 0, each failure and each
// stage's end. Only a named load leaves it anywhere else.
type Standing =
  // The lattice may have to relax, and bonds to break, before the load goes on.
  | at_stop
  // It waits short of the next stop. It keeps its course, since a new one from here would round
  // differently, and that can decide which way a crack goes.
  | on_course(Course)
  // The lattice can settle at no further stop. A plain run ends here, so named loads may take it
  // further, but never to a break or out of the stage.
  | past_last_stop
  // It's stuck at a stop, where the lattice has failed to settle.
  | cannot_settle
  // It's stuck past its last stop, with the lattice settled. The load isn't tried again, since
  // rounding could let it move on.
  | cannot_move_on

pub type Sheet {
  lattice: Lattice,
  rig: Rig,
  setting: Setting,
  solver: Solver,
  thickness: F64,
  bonds: List<Bond>,
  fine_flaws: List<PlacedFlaw>,
  movements: List<F64>,
  load: F64 = 0.0,
  breaks: List<Break> = [],
  standing: Standing = :at_stop,
}
  // Each point has its three movements. **Nothing holds the sheet at load 0,** and after that only
  // what the grips hold is excused from balancing.
  claim @movements.size == @rig.is_held.size == @lattice.sites.size * springs.freedoms
  claim @setting.is_held.size == @rig.is_held.size and every place, is_held in @setting.is_held {
    is_held == (@load > 0.0 and @rig.is_held[place])
  }
  // The grips close as the load leaves 0, and nothing else about the test ever changes.
  claim every method {
    identical(@lattice, old @lattice)
      and identical(@fine_flaws, old @fine_flaws)
      and identical(@rig.schedule, old @rig.schedule)
      and identical(@rig.is_held, old @rig.is_held)
      and identical(@setting, Setting { ..old @setting, is_held: @setting.is_held })
      and (old @load == 0.0 or identical(@rig, old @rig))
  }
  // Each link has its bond, and **every point has a bond,** intact or parted.
  claim @bonds.size == @lattice.links.size
    and every index, bond in @bonds { bond.link == @lattice.links[index] }
  claim every point in 0..@lattice.sites.size {
    any bond in @bonds { bond.link.from == point or bond.link.to == point }
  }
  // The breaks list each broken bond once, with a stress that's beyond its own strength.
  claim every entry in @breaks {
    entry.bond < @bonds.size
      and @bonds[entry.bond].state == :broken
      and entry.stress > @bonds[entry.bond].strength
  }
  claim every index, bond in @bonds {
    if bond.state == :broken {
      any entry in @breaks { entry.bond == index }
    }
  }
  claim every later in 0..@breaks.size {
    every earlier in 0..later { @breaks[earlier].bond != @breaks[later].bond }
  }
  // The lowest strength counts, and a break only names the fine flaw that set its strength.
  claim are_weakened_by(@bonds, @fine_flaws)
  claim every entry in @breaks {
    entry.fine_flaw is none
      or is_origin(entry.fine_flaw, @fine_flaws, entry.bond, @bonds[entry.bond].strength)
  }
  // Only a fine flaw makes a bond's two strengths differ.
  claim every index, bond in @bonds {
    identical(bond.strength, bond.shut_strength)
      or (bond.is_flawed() and any flaw in @fine_flaws { flaw.gives(index, bond.strength) })
  }
  // The load stays within the schedule, and no break has a load beyond that of a later one.
  claim 0.0 <= @load <= F64(@rig.schedule.size)
  claim every later, entry in @breaks {
    0.0 <= entry.load <= @load and every earlier in 0..later { @breaks[earlier].load <= entry.load }
  }
  // A course is only kept while the load is on it, and it's never out of date.
  claim if @standing is :on_course(course) {
    course.start.load <= @load < course.stop
      and course.is_to_next_stop(@rig, Setting { ..@setting, is_held: @rig.is_held }, @bonds)
  }
  // **Only the load's own stops have work to do,** so a named load can't break a bond.
  claim match @standing {
    :at_stop => true
    :cannot_settle => not @has_settled()
    :on_course(_) | :past_last_stop | :cannot_move_on => can_wait(@setting, @bonds, @movements)
  }
  // **No healing.** A strength never rises, and falls only as a bond breaks within reach.
  claim every method { has_only_cracked(@lattice, old @bonds, @bonds) }
  // **The load waits,** since only `follow_course` and `detour_to` change it.
  claim every method except [step, step_toward, follow_course, detour_to] {
    identical(@load, old @load)
  }

// All that can happen to a bond is that an intact one breaks, or falls to its tip strength as one
// breaks within 1.25 spacings.
spec fn has_only_cracked(lattice: Lattice, before: [Bond], after: [Bond]) -> Bool {
  after.size == before.size and every index, bond in before {
    identical(after[index], bond)
      or (bond.state == :intact and identical(after[index], Bond { ..bond, state: :broken }))
      or (has_fallen_to_tip(bond, after[index]) and any other, near in before {
        near.state == :intact
          and after[other].state == :broken
          and lattice.distance(bond.link, lattice.middle(near.link)) <= 1.25
      })
  }
}

spec fn Sheet.has_settled(self) -> Bool {
  @setting.balances(forces_of(@bonds, @setting.elasticity, @movements))
}

spec fn Sheet.is_overloaded(self, bond: Size) -> Bool {
  @bonds[bond].state == :intact and @stress(bond) > @bonds[bond].strength
}

spec fn Sheet.has_overload(self) -> Bool {
  any bond in 0..@bonds.size { @is_overloaded(bond) }
}

pub spec fn Sheet.waits_at(self, load: F64) -> Bool {
  @load == load and @has_settled() and not @has_overload()
}

pub spec fn Sheet.is_finished(self) -> Bool { @waits_at(F64(@rig.schedule.size)) }

// Whether it's still short of this load, and a plain run would go past it without stopping.
pub spec fn Sheet.is_bound_beyond(self, load: F64) -> Bool {
  @standing is :on_course(course) and @load < load < course.stop
}

spec fn Sheet.is_past_last_stop(self) -> Bool { @standing is :past_last_stop | :cannot_move_on }

// No bond is more overloaded, and no earlier one ties with it.
spec fn Sheet.is_most_overloaded(self, bond: Size) -> Bool {
  bond < @bonds.size and @is_overloaded(bond) and every other in 0..@bonds.size {
    if @is_overloaded(other) {
      not (@overload(other) > @overload(bond))
        and not (other < bond and @overload(other) == @overload(bond))
    }
  }
}

// Where its course starts, if it's on one.
spec fn Sheet.last_stop(self) -> Outlook {
  if @standing is :on_course(course) { course.start } else { @here() }
}

// Whether the load has gone from `start` to its next stop, or else is at `goal`, short of that.
spec fn Sheet.has_gone_to_next_stop(self, start: Outlook, goal: F64) -> Bool {
  any course: Course {
    identical(course.start, start)
      and course.is_toward(goal, @rig, @gripped(), @bonds)
      and @load == min(course.stop, goal)
  }
}

// Makes a sheet that nothing holds, and that hasn't yet relaxed.
export fn Sheet.new(panel: Panel, grips: [Grip], schedule: [Stage], limits: Limits) -> Sheet
    fails Problem uses nothing {
  // A force is measured by the strain that causes it, so a typical bond breaks at the lower of its
  // two strengths over the modulus. That counts as at most 1, or glass that's made unbreakable
  // would never relax.
  claim if succeeds {
    lower = min(panel.glass.strength, panel.glass.tip_strength(panel.spacing))
    identical(
      result.setting.tolerance,
      limits.tolerance * min(lower / panel.glass.youngs_modulus, 1.0),
    )
  }

  claim if succeeds {
    result.load == 0.0 and not result.is_stuck() and identical(result.rig.schedule, schedule)
  }

  claim if succeeds { result.setting.max_iterations == limits.max_iterations }
  claim if succeeds { result.rig.holds_just(result.lattice, grips) }
  claim if succeeds { are_as_flawed(result.bonds, result.lattice, panel.flaws) }
  claim if succeeds { lists_given_first(result.fine_flaws, panel.fine_flaws) }
  claim if succeeds {
    suit_lattice(result.fine_flaws, result.lattice, result.bonds)
  }

  Specimen { lattice, bonds, fine_flaws } = take panel.build(limits)
  rig = Rig(lattice, grips, schedule)
  setting = panel.free_setting(limits, rig.is_held.size)
  movements = List.filled(rig.is_held.size, 0.0)
  solver = Solver(lattice.sites)
  Sheet {
    lattice,
    rig,
    setting,
    solver,
    thickness: panel.glass.thickness,
    bonds,
    fine_flaws,
    movements,
  }
}

// Does the first of these that's due: relaxes the lattice, breaks the most overloaded bond, or
// moves the load on. The grips close when the load first moves, on the sheet as it has come to
// rest.
export fn Sheet.step(edit self) -> Step uses nothing {
  // It's one step toward the schedule's end, so all that's claimed of that holds of this.
  claim Sheet.step_toward.calls.size == 1
  claim before Sheet.step_toward(sheet, goal) {
    identical(sheet, old self) and goal == F64(sheet.rig.schedule.size)
  }

  claim every Sheet.step_toward(sheet, _) returned progress {
    progress.step == result and identical(sheet, self)
  }

  claim if result == :finished { @is_finished() and identical(self, old self) }

  @step_toward(@rig.last_load()).step else panic("the schedule's end is never declined")
}

// Whether this load is the present one, or one that's still to come in the schedule.
pub fn Sheet.has_ahead(self, load: F64) -> Bool {
  claim result == (load >= 0.0 and load >= @load and load <= F64(@rig.schedule.size))

  @load <= load <= @rig.last_load()
}

// Steps as if the schedule ended at `goal`.
pub fn Sheet.step_toward(edit self, goal: F64) -> Progress uses nothing {
  proved require @has_ahead(goal)

  spec before = old self

  // **Breaking.** One bond breaks just when the lattice has settled with an overload. It's the most
  // overloaded, or the first of those that tie, and it's added to the breaks.
  claim (result == :broke) == (before.has_settled() and before.has_overload())
  claim if result == :broke {
    @breaks.size == before.breaks.size + 1
      and identical(@breaks[..before.breaks.size], before.breaks)
      and @breaks.last() is some(entry)
      and before.is_most_overloaded(entry.bond)
      and identical(entry.load, before.load)
      and identical(entry.stress, before.stress(entry.bond))
      and identical(entry.grips, before.grips())
      and every index, bond in before.bonds {
        index == entry.bond
          or identical(@bonds[index], bond)
          or (has_fallen_to_tip(bond, @bonds[index])
            and @lattice.distance(bond.link, entry.at) <= 1.25)
      }
  } else {
    identical(@bonds, before.bonds) and identical(@breaks, before.breaks)
  }

  // **A break names a fine flaw just when that flaw's opening broke the bond.**
  claim if result == :broke and @breaks.last() is some(entry) {
    if before.is_pulled_open(entry.bond) {
      is_origin(entry.fine_flaw, @fine_flaws, entry.bond, before.bonds[entry.bond].strength)
    } else {
      entry.fine_flaw is none
    }
  }

  // **Compression opens no flaw.** A break only names one if its bond was stretched.
  claim if result == :broke and @breaks.last() is some(entry) and entry.fine_flaw is not none {
    before.bonds[entry.bond].strain(before.movements)[0] > 0.0
  }

  // **The load waits.**
  claim result == :loaded or identical(@load, before.load)
  claim if result is :loaded | :arrived | :declined {
    before.has_settled() and not before.has_overload()
  }

  // **The load only goes forward,** and no further than the goal or the end of its stage.
  claim if result == :loaded {
    before.load < @load <= goal and @rig.skips_no_stage(before.load, @load)
  }

  // **The load stops at each failure,** however long the stage is.
  claim if result == :loaded { @has_gone_to_next_stop(before.last_stop(), goal) }

  // **Waiting changes nothing that's to come:** no bond, nor the next stop, nor how it's rounded.
  claim if before.standing is :on_course(course) {
    identical(@bonds, before.bonds)
      and identical(@solver, before.solver)
      and (@load == course.stop or identical(@standing, before.standing))
  }

  claim if before.is_past_last_stop() {
    @is_past_last_stop()
      and identical(@bonds, before.bonds)
      and (result != :loaded or @load < @rig.end_of_stage(before.load))
  }

  claim if @standing is :on_course(course) { identical(course.start, before.last_stop()) }

  // **A sheet that's stuck never changes.**
  claim if before.is_stuck() { identical(self, before) }

  // Each answer means what it says.
  claim if result == :relaxed {
    not before.has_settled()
      and @has_settled()
      and @setting.keeps_held(before.movements, @movements)
  }

  claim if result == :arrived { @waits_at(goal) and identical(self, before) }
  claim if result == :declined { @is_bound_beyond(goal) and goal < F64(@rig.schedule.size) }
  claim if result == :unsettled {
    before.is_stuck() or @is_past_last_stop() or last Solver.relax returned none
  }

  claim @is_past_last_stop() == before.is_past_last_stop() or Solver.relax returned none
  claim @is_stuck() == (before.is_stuck() or result == :unsettled)
  claim if result is :broke | :arrived | :declined | :unsettled {
    identical(@movements, before.movements)
  }

  if @standing is :at_stop {
    if not @is_settled() { return @relax() }
    if @most_overloaded() is some(bond) {
      @break_bond(bond)
      return :broke
    }

    if @load < goal { @find_next_stop() }
  }

  match @standing {
    :on_course(_) if @load < goal => @follow_course(goal)
    :past_last_stop if @load < goal => @detour_to(goal)
    :cannot_move_on if @load < goal => :unsettled
    :cannot_settle => :unsettled
    :at_stop | :on_course(_) | :past_last_stop | :cannot_move_on => :arrived
  }
}

fn Sheet.relax(edit self) -> Progress {
  proved require @standing is :at_stop and not @has_settled()

  @movements = @solver.relax(@setting, @bonds, @movements) else {
    @standing = :cannot_settle
    return :unsettled
  }

  :relaxed
}

export fn Sheet.is_settled(self) -> Bool {
  claim result == @has_settled()

  @setting.is_balanced(@forces())
}

// Whether the lattice has failed to settle, so that the load will go no further.
export fn Sheet.is_stuck(self) -> Bool { @standing is :cannot_settle | :cannot_move_on }

fn Sheet.gripped(self) -> Setting { Setting { ..@setting, is_held: @rig.is_held } }

fn Sheet.here(self) -> Outlook { Outlook { load: @load, movements: @movements } }

fn Sheet.forces(self) -> List<F64> { forces_of(@bonds, @setting.elasticity, @movements) }

fn Sheet.stress(self, bond: Size) -> F64 { @bonds[bond].stress(@setting.elasticity, @movements) }

fn Sheet.overload(self, bond: Size) -> F64 {
  @bonds[bond].overload(@setting.elasticity, @movements)
}

// Whether tension alone is beyond the bond's strength.
fn Sheet.is_pulled_open(self, bond: Size) -> Bool {
  @setting.elasticity.opens(@bonds[bond].strain(@movements), @bonds[bond].strength)
}

// Of bonds that tie, it returns the first.
fn Sheet.most_overloaded(self) -> Size? {
  claim if result is some(bond) { @is_most_overloaded(bond) } else { not @has_overload() }

  var worst: Size? = none, worst_overload = 0.0
  for index, bond in @bonds {
    invariant if worst is some(found) {
      found < index
        and @is_overloaded(found)
        and identical(worst_overload, @overload(found))
        and every other in 0..found {
          not (@is_overloaded(other) and @overload(other) == worst_overload)
        }
    }

    invariant every other in 0..index {
      if @is_overloaded(other) {
        worst is not none and not (@overload(other) > worst_overload)
      }
    }

    if bond.state is :intact and @stress(index) > bond.strength {
      overload = @overload(index)
      if worst is none or overload > worst_overload { (worst, worst_overload) = (index, overload) }
    }
  }

  worst
}

fn Sheet.break_bond(edit self, bond: Size) {
  proved require @has_settled() and @is_most_overloaded(bond)

  // Without this the results would be the same, but far slower, so no test would notice.
  claim Solver.remove called

  link = @bonds[bond].link
  at = @lattice.middle(link)
  fine_flaw = if @is_pulled_open(bond) {
    find_origin(@fine_flaws, bond, @bonds[bond].strength)
  } else {
    none
  }

  @breaks.push(Break { bond, at, load: @load, stress: @stress(bond), grips: @grips(), fine_flaw })
  @bonds[bond].state = :broken
  weaken_around(edit @bonds, @lattice, link)
  @solver.remove(@setting, link)
}

// That's where a bond is just overloaded, or else the stage's end. No named load has a say in it.
fn Sheet.find_next_stop(edit self) {
  proved require @has_settled() and not @has_overload() and @load < F64(@rig.schedule.size)
  proved require @standing is :at_stop
  claim if @standing is :on_course(course) {
    identical(course.start, (old self).last_stop())
  } else {
    @standing is :past_last_stop and last Solver.relax returned none
  }

  if @load == 0.0 {
    @rig.close_on(@movements)
    @solver.reset()
  }

  course = plot_to_next_stop(edit @solver, @rig, @gripped(), @bonds, @here()) else {
    @standing = :past_last_stop
    return
  }

  @standing = :on_course(course)
}

// Moves the load to its next stop, or to `goal` if that's nearer and the lattice can wait there.
fn Sheet.follow_course(edit self, goal: F64) -> Progress {
  proved require @standing is :on_course(_) and @load < goal <= F64(@rig.schedule.size)
  claim if result == :loaded {
    old @load < @load <= goal and @rig.skips_no_stage(old @load, @load)
  } else {
    result == :declined and identical(self, old self)
  }

  claim if result == :loaded { @has_gone_to_next_stop((old self).last_stop(), goal) }
  claim old @standing is :on_course(course)
    and identical(@solver, old @solver)
    and if course.stop <= goal {
      result == :loaded and @load == course.stop and @standing is :at_stop
    } else {
      identical(@standing, old @standing)
    }

  :on_course(course) = @standing else panic("it has no course")
  gripped = @gripped()
  prove course.is_toward(goal, @rig, gripped, @bonds)
  prove @rig.skips_no_stage(course.start.load, course.stop)
  if goal < course.stop {
    @movements = course.waiting_place(goal, @rig, gripped, @bonds, @solver) else return :declined
    @load = goal
  } else {
    @load = course.stop
    course.move_points(@load, edit @movements)
    @rig.move_grips(@load, edit @movements)
    @standing = :at_stop
  }

  @setting = gripped
  :loaded
}

// Moves the load to `goal` with no stop to aim at, or else leaves the sheet stuck.
fn Sheet.detour_to(edit self, goal: F64) -> Progress {
  proved require @standing is :past_last_stop and @load < goal <= F64(@rig.schedule.size)
  claim if result == :loaded {
    @standing is :past_last_stop
      and @load == goal < @rig.end_of_stage(old @load)
      and @rig.skips_no_stage(old @load, @load)
  } else {
    result == :unsettled and @standing is :cannot_move_on
  }

  claim if result == :loaded { @has_gone_to_next_stop((old self).last_stop(), goal) }

  gripped = @gripped()
  @movements = find_detour(edit @solver, @rig, gripped, @bonds, @here(), goal) else {
    @standing = :cannot_move_on
    return :unsettled
  }

  @load = goal
  @setting = gripped
  :loaded
}

// The place in the schedule, from 0 to the number of stages.
export fn Sheet.load(self) -> F64 {
  claim identical(result, @load)

  @load
}

// Where each grip is now, and the force on it, which is none at load 0.
export fn Sheet.grips(self) -> List<Reading> {
  newtons = @setting.elasticity.force_unit() * @lattice.spacing * @thickness
  @rig.readings(@load, @forces(), newtons * @lattice.spacing)
}

// Every break so far, in order.
export fn Sheet.breaks(self) -> [Break] {
  claim identical(result, @breaks)

  @breaks
}

export fn Sheet.first_failure(self) -> Break? {
  claim if result is some(first) {
    @breaks.size > 0 and identical(first, @breaks[0])
  } else {
    @breaks.is_empty()
  }

  @breaks.first()
}

// Where each lattice point was before anything moved.
export fn Sheet.points(self) -> List<Point> {
  List.filled_by(@lattice.sites.size, point => @lattice.position(point))
}

// How far each lattice point has moved from its place in `points`, including as it came to rest. A
// fragment that nothing holds stays about where it parted.
export fn Sheet.displacements(self) -> List<Point> {
  @movements.chunks(springs.freedoms)
    .map(movement => Point { x: movement[0] * @lattice.spacing, y: movement[1] * @lattice.spacing })
}

export fn Sheet.bonds(self) -> [Bond] {
  claim identical(result, @bonds)

  @bonds
}

// Every fine flaw, the given ones first. A break names one by its place in this list.
export fn Sheet.fine_flaws(self) -> [PlacedFlaw] {
  claim identical(result, @fine_flaws)

  @fine_flaws
}

// Each bond's stress now, in MPa. One that a fine flaw weakens has the flaw's tension or, if it's
// more, its whole stress times its `strength` over its `shut_strength`.
export fn Sheet.stresses(self) -> List<F64> {
  claim result.size == @bonds.size
    and every bond, stress in result { identical(stress, @stress(bond)) }

  List.filled_by(@bonds.size, bond => @stress(bond))
}

export fn Sheet.fragments(self) -> Fragments {
  claim result.are_those_of(@lattice.sites.size, @bonds)

  find_fragments(@lattice, @bonds)
}

// The cracks so far, in the order that they began.
export fn Sheet.cracks(self) -> List<Crack> uses nothing {
  find_cracks(@lattice, @bonds, @breaks.map(entry => entry.bond))
}
