// Loads a sheet of glass within its plane, and follows the cracks that cross it.
//
// Describe a Panel, its Grips and a schedule of Stages, make a Sheet of them, and run it. Lengths
// are in millimetres, forces in newtons and stresses in MPa.

import ./src/problem { Problem }
import ./src/sheet { Sheet }

// Steps to the end of the schedule. Returns false if it stopped short of that because the lattice
// wouldn't settle. All that happened until then can still be read.
export fn run(edit sheet: Sheet) -> Bool {
  claim if result { sheet.is_finished() }

  loop {
    match sheet.step() {
      :finished => return true
      :unsettled => return false
      :relaxed | :broke | :loaded => {}
    }
  }
}

// Says in English what's wrong.
export fn describe(problem: Problem) -> Text { problem.text() }
