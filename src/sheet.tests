import ./rig { Hold, Pose }
import ./samples { end_grips, even_glass, flaw }
import ./springs { Stress }

const height: F64 = 10.0 * lattice.row_height

fn strip(flaws: [Flaw] = []) -> Panel {
  Panel { outline: Polygon.rectangle(0, 0, 13, height), flaws, glass: even_glass, spacing: 1.0 }
}

// Only the right grip moves. The gripped points are 12 mm apart.
fn mounted(panel: Panel, poses: [Pose], hold: Hold = :x_only, limits: Limits = Limits {}) -> Sheet {
  schedule = poses.map(pose => Stage { poses: [Pose {}, pose] })
  Sheet(panel, end_grips(13, height, hold), schedule, limits)
}

fn after_running(panel: Panel, poses: [Pose], hold: Hold = :x_only) -> Sheet {
  var sheet = mounted(panel, poses, hold)
  if not sheet.run() { panic("it didn't settle") }
  sheet
}

test "a light load breaks nothing, and the grips feel it" {
  sheet = after_running(strip(), [Pose { x: 0.012 }])
  expect sheet.first_failure() is none and sheet.load() == 1.0
  expect (sheet.grips()[1].force_x / (height * 0.5)).is_near(70.0, 1.0)
  expect sheet.displacements()[12].x == 0.012
}

test "a push breaks nothing where the same pull parts the sheet" {
  expect after_running(strip(), [Pose { x: -0.024 }]).breaks().is_empty()
  pulled = after_running(strip(), [Pose { x: 0.024 }, Pose { x: 1.0 }])
  expect pulled.grips()[1].force_x.abs() < 1e-4
}

test "the first bond to break is at the tip of the flaw" {
  sheet = after_running(strip([flaw(6.5, -1, 6.5, 2.5)]), [Pose { x: 0.015 }])
  first = sheet.first_failure() else panic("nothing broke")
  expect first.at.x.is_near(6.5, 0.5) and first.at.y.is_near(3.0, 0.5)
}

test "built-in stress alone can break a sheet that nothing holds" {
  zone = StressZone {
    region: Polygon.rectangle(4, 3, 9, 6),
    stress: Stress { xx: 900.0, yy: 900.0 },
  }

  var sheet = Sheet(Panel { ..strip(), built_in: [zone] }, [], [], Limits {})
  expect sheet.run()
  expect not sheet.breaks().is_empty() and sheet.breaks().all(entry => entry.load == 0.0)
}

test "built-in stress that relaxes away breaks nothing, however large it is" {
  zone = StressZone { region: Polygon.rectangle(-1, -1, 20, 20), stress: Stress { xx: 900.0 } }
  var sheet = Sheet(Panel { ..strip(), built_in: [zone] }, [], [], Limits {})
  expect sheet.run() and sheet.breaks().is_empty()
  expect sheet.stresses().all(stress => stress < 1e-4)
}

test "a lattice that won't settle takes no load, and breaks no bond" {
  zone = StressZone { region: Polygon.rectangle(4, 3, 9, 6), stress: Stress { xx: 900.0 } }
  panel = each(strip(), Panel { ..strip(), built_in: [zone] })
  var sheet =
    mounted(panel, [Pose { x: 1.0 }], limits: Limits { tolerance: 1e-30, max_iterations: 3 })
  expect not sheet.run()
  expect sheet.step() == :unsettled
  expect sheet.load() == 0.0 and sheet.breaks().is_empty()
}

test "a load that overflows is reported as unsettled" {
  var sheet = mounted(strip(), [Pose { x: each(1e300, F64.max_value()) }])
  expect not sheet.run() and sheet.load() == 0.0
}

test "bad limits are refused" {
  limits = each(
    Limits { max_points: 0 },
    Limits { max_iterations: 0 },
    Limits { tolerance: 0.0 },
    Limits { tolerance: 1.0 },
  )
  expect mounted(strip(), [], limits: limits) fails Problem { part: :limits, .. }
}
