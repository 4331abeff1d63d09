// Loads a sheet of glass within its plane, and follows the cracks that cross it.
//
// Describe a Panel, its Grips and a schedule of Stages, make a Sheet of them, and run it. Lengths
// are in millimetres, forces in newtons and stresses in MPa.

import ./src/problem { Problem }
import ./src/sheet { Sheet }

// **Runs repeat.** Stet has no globals, so what reaches nothing outside depends on its arguments
// alone. These cover every export, and `uses nothing` rules out all other ports for those that make
// the cracks.
claim never uses Random
claim never uses Clock

// Steps to the end of the schedule. Returns false if it stopped short of that because the lattice
// wouldn't settle. All that happened until then can still be read.
export fn run(edit sheet: Sheet) -> Bool uses nothing {
  claim if result { sheet.is_finished() } else { last Sheet.step returned :unsettled }

  loop {
    match sheet.step() {
      :finished => return true
      :unsettled => return false
      :relaxed | :broke | :loaded => {}
    }
  }
}

// Steps until the sheet has settled at this place in the schedule, with no bond overloaded. Returns
// false if the lattice wouldn't settle on the way, and then the sheet is stuck. It returns false
// short of the load, and can go on, if waiting there could change the breaks. It also returns
// false, and changes nothing, if the sheet has passed that load or the schedule doesn't have it.
export fn run_to(edit sheet: Sheet, load: F64) -> Bool uses nothing {
  spec before = old sheet

  // **It got there,** if it says so.
  claim if result { sheet.waits_at(load) }

  // It never goes back or too far, and only gives up on a load that's ahead if it can't settle, or
  // if that's none of a plain run's stops.
  claim if before.has_ahead(load) {
    before.load() <= sheet.load() <= load
      and (result
        or sheet.is_bound_beyond(load)
        or (sheet.is_stuck() and last Sheet.step_toward returned :unsettled))
  } else {
    not result and identical(sheet, before)
  }

  if not sheet.has_ahead(load) { return false }
  loop {
    match sheet.step_toward(load) {
      :arrived => return true
      :declined | :unsettled => return false
      :relaxed | :broke | :loaded => {}
    }
  }
}

// Says in English what's wrong.
export fn describe(problem: Problem) -> Text { problem.text() }
