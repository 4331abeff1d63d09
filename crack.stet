// Loads a sheet of glass within its plane, and follows the cracks that cross it.
//
// Describe a Panel, its Grips and a schedule of Stages, make a Sheet of them, and run it. Lengths
// are in millimetres, forces in newtons and stresses in MPa.

import ./src/problem { Problem }
import ./src/sheet

pub type Sheet = sheet.Sheet

// Says in English what's wrong.
export fn describe(problem: Problem) -> Text { problem.text() }
