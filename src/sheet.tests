import random
import /crack { run, run_to }
import ./bonding { Flaw, StressZone }
import ./fine_flaws { FineFlaw }
import ./geometry { Polygon }
import ./glass { Glass }
import ./rig { Hold, Pose }
import ./samples { end_grips, even_glass, flaw, tough_plate }
import ./springs { Stress }

const height: F64 = 10.0 * lattice.row_height

fn strip(flaws: [Flaw] = []) -> Panel {
  Panel { outline: Polygon.rectangle(0, 0, 13, height), flaws, glass: even_glass, spacing: 1.0 }
}

// Only the right grip moves. The gripped points are 12 mm apart.
fn mounted(panel: Panel, poses: [Pose], hold: Hold = :x_only, limits: Limits = Limits {}) -> Sheet {
  schedule = poses.map(pose => Stage { poses: [Pose {}, pose] })
  Sheet(panel, end_grips(13, height, hold), schedule, limits)
}

fn after_running(panel: Panel, poses: [Pose], hold: Hold = :x_only) -> Sheet {
  var sheet = mounted(panel, poses, hold)
  if not run(edit sheet) { panic("it didn't settle") }
  sheet
}

test "a light load breaks nothing, and the grips feel it" {
  sheet = after_running(strip(), [Pose { x: 0.012 }])
  expect sheet.first_failure() is none and sheet.load() == 1.0
  expect (sheet.grips()[1].force_x / (height * 0.5)).is_near(70.0, 1.0)
  expect sheet.displacements()[12].x == 0.012
}

test "the load stops at the end of each stage, even one that holds still or lets go" {
  var sheet = mounted(strip(), [Pose { x: 0.012 }, Pose { x: 0.012 }, Pose {}])
  for stage in 1..=3 {
    expect sheet.step() == :loaded and sheet.load() == F64(stage)
  }

  expect sheet.step() == :finished and sheet.load() == 3.0
}

test "a gripped point is exactly where its grip says, at every stop" {
  panel = Panel { ..strip(), glass: Glass { ..even_glass, weibull_modulus: 3.0 } }
  var sheet = mounted(panel, [Pose { x: -0.007 }, Pose { x: 0.03 }])
  while sheet.step() is :relaxed | :broke | :loaded {
    expect sheet.displacements()[12].x == sheet.grips()[1].pose.x
  }

  expect sheet.load() == 2.0 and sheet.breaks().size > 10
}

test "a push breaks nothing where the same pull parts the sheet" {
  expect after_running(strip(), [Pose { x: -0.024 }]).breaks().is_empty()
  pulled = after_running(strip(), [Pose { x: 0.024 }, Pose { x: 1.0 }])
  expect pulled.grips()[1].force_x.abs() < 1e-4
}

test "the first bond to break is at the tip of the flaw" {
  sheet = after_running(strip([flaw(6.5, -1, 6.5, 2.5)]), [Pose { x: 0.015 }])
  first = sheet.first_failure() else panic("nothing broke")
  expect first.at.x.is_near(6.5, 0.5) and first.at.y.is_near(3.0, 0.5)
}

test "built-in stress alone can break a sheet that nothing holds" {
  zone = StressZone {
    region: Polygon.rectangle(4, 3, 9, 6),
    stress: Stress { xx: 900.0, yy: 900.0 },
  }

  var sheet = Sheet(Panel { ..strip(), built_in: [zone] }, [], [], Limits {})
  expect run(edit sheet)
  expect not sheet.breaks().is_empty() and sheet.breaks().all(entry => entry.load == 0.0)
}

test "built-in stress that relaxes away breaks nothing, however large it is" {
  zone = StressZone { region: Polygon.rectangle(-1, -1, 20, 20), stress: Stress { xx: 900.0 } }
  var sheet = Sheet(Panel { ..strip(), built_in: [zone] }, [], [], Limits {})
  expect run(edit sheet) and sheet.breaks().is_empty()
  expect sheet.stresses().all(stress => stress < 1e-4)
}

test "grips close after the sheet relaxes, so they hold none of its built-in stress in" {
  zone = StressZone { region: Polygon.rectangle(-1, -1, 20, 20), stress: Stress { xx: 170.0 } }
  sheet = after_running(Panel { ..strip(), built_in: [zone] }, [Pose {}])
  expect sheet.breaks().is_empty() and sheet.grips()[1].force_x.abs() < 1e-4
}

// Each half is in a vise, so bonds that lie the same way tie exactly, before and after each break.
fn after_vises(panel: Panel, pose: Pose) -> Sheet {
  vises = [-1.0, 6.5].map(x => Grip {
    region: Polygon.rectangle(x, -1, x + 7.5, 20),
    hold: :clamp,
    pivot: Point { x: 0.0, y: 0.0 },
  })

  var sheet = Sheet(panel, vises, [Stage { poses: [Pose {}, pose] }], Limits {})
  expect run(edit sheet)
  sheet
}

test "of bonds that tie, the first breaks" {
  sheet = after_vises(strip(), Pose { x: 0.0016 })
  expect sheet.breaks().size == 10
  expect sheet.breaks().all(entry => entry.stress == first_break(sheet).stress)
  expect sheet.breaks().map(entry => entry.bond).is_sorted()
}

// The cut leaves the first flaw's bond its tip strength, which is more than a deep flaw's.
test "shut flaws change no break in a crack that crosses them, even by a tie" (seed: u32) {
  var rng = random.new(seed)
  panel = Panel {
    ..tough_plate,
    flaws: if rng.chance(0.5) { [flaw(5.7, -1, 5.7, 0.4)] } else { [] },
    fine_flaws: [0.0, 10.0].map(y => FineFlaw {
      at: Point { x: 6.6, y },
      depth: 1.0 - rng.float(),
    }),
  }

  pose = Pose { x: -1.0, y: 0.2 + 0.3 * rng.float() }
  (flawed, sound) = (after_vises(panel, pose), after_vises(Panel { ..panel, fine_flaws: [] }, pose))
  expect flawed.breaks().any(entry => entry.bond == flawed.fine_flaws()[0].bond)
  expect flawed.breaks().map(entry => Break { ..entry, stress: 0.0 })
    == sound.breaks().map(entry => Break { ..entry, stress: 0.0 })
}

test "a lattice that won't settle takes no load, and breaks no bond" {
  zone = StressZone { region: Polygon.rectangle(4, 3, 9, 6), stress: Stress { xx: 900.0 } }
  panel = each(strip(), Panel { ..strip(), built_in: [zone] })
  var sheet =
    mounted(panel, [Pose { x: 1.0 }], limits: Limits { tolerance: 1e-30, max_iterations: 3 })
  expect not run(edit sheet)
  expect sheet.step() == :unsettled
  expect sheet.load() == 0.0 and sheet.breaks().is_empty()
}

// The zone has one bond, whose pull nothing balances until the lattice relaxes.
test "the tolerance is a share of the force that breaks a typical bond" {
  (tolerance, share) = (each(1e-8, 0.25), each(0.99, 1.01))
  zone = StressZone {
    region: Polygon.rectangle(6.6, 3.8, 6.9, 4.0),
    stress: Stress { xx: share * tolerance * even_glass.strength },
  }

  sheet = mounted(Panel { ..strip(), built_in: [zone] }, [], limits: Limits { tolerance })
  expect sheet.stresses().count(stress => stress > 0.0) == 1
  expect sheet.is_settled() == (share < 1.0)
}

test "with a toughness, a typical bond has the lower of its two strengths" {
  (toughness, typical) = each((0.75, 16.47), (75.0, 100.0))
  share = each(0.99, 1.01)
  zone = StressZone {
    region: Polygon.rectangle(6.6, 3.8, 6.9, 4.0),
    stress: Stress { xx: share * 1e-8 * typical },
  }

  panel = Panel { ..strip(), built_in: [zone], glass: Glass { ..even_glass, toughness } }
  expect mounted(panel, []).is_settled() == (share < 1.0)
}

test "built-in tension alone can open a fine flaw" {
  panel = Panel {
    ..tough_plate,
    built_in: [
      StressZone { region: Polygon.rectangle(-1, -1, 21, 1), stress: Stress { xx: 300.0 } },
    ],
    fine_flaws: [FineFlaw { at: Point { x: 10, y: 0 }, depth: 0.01 }],
  }

  var sheet = Sheet(panel, [], [], Limits {})
  expect run(edit sheet) and first_break(sheet).fine_flaw == 0
}

test "a fine flaw opens at its own stress, however strong the glass is" {
  panel = Panel {
    ..tough_plate,
    glass: Glass {
      ..tough_plate.glass,
      strength: each(1e6, F64.max_value()),
      weibull_modulus: 5.0,
      seed: each(0..4),
    },
    fine_flaws: [FineFlaw { at: Point { x: 6.6, y: 0 }, depth: 0.01 }],
  }

  first = first_break(after_vises(panel, Pose { x: 0.01 }))
  expect first.fine_flaw == 0 and first.stress.is_near(119.5, 0.1)
}

test "a stage whose end is too far to settle still has its failures" {
  panel = strip([flaw(6.5, -1, 6.5, 2.5)])
  near = after_running(panel, [Pose { x: 1.0 }])
  var far = mounted(panel, [Pose { x: each(1e7, 1e300, F64.max_value()) }])
  _ = run(edit far)
  expect far.breaks().map(entry => entry.bond) == near.breaks().map(entry => entry.bond)
  expect first_break(far).grips[1].pose.x.is_near(first_break(near).grips[1].pose.x, 1e-9)
}

test "a load that overflows is reported as unsettled, with the sheet as it last settled" {
  var sheet = mounted(strip(), [Pose { x: each(1e300, F64.max_value()) }])
  expect not run(edit sheet) and sheet.is_settled()
  expect sheet.breaks().last()?.load == sheet.load()
}

// ACCURACY.md gives this limit. Just beyond 1, loads are an epsilon apart.
test "after the first stage, a failure is placed to within the load's rounding" {
  panel = strip([flaw(6.5, -1, 6.5, 2.5)])
  exact = first_break(after_running(panel, [Pose { x: 1.0 }])).grips[1].pose.x
  far = each(1e3, 1e7, 1e10, 1e13, 1e16)
  var sheet = mounted(panel, [Pose {}, Pose { x: far }])
  _ = run(edit sheet)
  late = first_break(sheet).grips[1].pose.x - exact
  expect -1e-6 * exact <= late <= far * F64.epsilon()
}

test "a stage whose least move is too far to settle isn't entered" {
  var sheet = mounted(strip(), [Pose {}, Pose { x: each(1e25, 1e300) }])
  expect not run(edit sheet) and sheet.load() == 1.0 and sheet.breaks().is_empty()
}

test "a sheet that's free to slide on its rollers settles at a tight tolerance" {
  panel = strip([flaw(6.5, -1, 6.5, 3.5)])
  var sheet = mounted(panel, [Pose { x: 0.009 }], limits: Limits { tolerance: 1e-14 })
  expect run(edit sheet)
  expect sheet.bonds() == after_running(panel, [Pose { x: 0.009 }]).bonds()
}

expect Limits.standard() == Limits { max_points: 1_000_000, max_iterations: 50, tolerance: 1e-8 }

test "bad limits are refused" {
  limits = each(
    Limits { max_points: 0 },
    Limits { max_iterations: 0 },
    Limits { tolerance: 0.0 },
    Limits { tolerance: 1.0 },
  )
  expect mounted(strip(), [], limits: limits) fails Problem { part: :limits, .. }
}

fn first_break(sheet: Sheet) -> Break { sheet.first_failure() else panic("nothing broke") }

// The weak bond is in the middle, since the glass beside a rigid grip is stressed unevenly.
test "a strip first fails when the pull reaches its weakest bond's strength" {
  first = first_break(after_running(strip([flaw(6.5, 3.8, 6.5, 4.0, 0.5)]), [Pose { x: 1.0 }]))
  expect 50.0 < first.stress < 50.0001
  expect first.at.x.is_near(6.5, 0.5) and first.at.y.is_near(3.9, 0.1)

  // Slanted bonds carry 14.5% of a pull, and ten rows have only nine bands of them.
  expect (first.grips[1].force_x / (height * 0.5)).is_near(50.0 * (1.0 - 0.0145), 0.5)
  expect first.grips[1].pose.x == first.load
}

test "the cracks don't depend on how the schedule is divided, or how far past failure it goes" {
  panel = Panel {
    ..strip([flaw(6.5, -1, 6.5, 2.5)]),
    glass: Glass { ..even_glass, weibull_modulus: 8.0 },
  }

  coarse = after_running(panel, [Pose { x: 20.0 }])
  fine = after_running(
    panel,
    List.filled_by(20, stage => Pose { x: 0.002 * F64(stage) }) + [Pose { x: 20.0 }],
  )
  expect coarse.breaks().map(entry => entry.bond) == fine.breaks().map(entry => entry.bond)
  ratio = first_break(coarse).grips[1].force_x / first_break(fine).grips[1].force_x
  expect ratio.is_near(1.0, 1e-6)
}

test "a deeper flaw fails at a lower force" {
  forces = [0.6, 2.5, 4.2].map(
    depth => first_break(after_running(strip([flaw(6.5, -1, 6.5, depth)]), [
      Pose { x: 0.02 },
    ])).grips[1].force_x
  )
  expect forces[0] > forces[1] > forces[2]
}

test "bending breaks the edge that it stretches" {
  expect first_break(after_running(strip(), [Pose { turn: 0.005 }])).at.y < 1.0
  expect first_break(after_running(strip(), [Pose { turn: -0.005 }])).at.y > height - 1.0
}

test "built-in compression at the edge protects a flaw there, and tension exposes it" {
  forces = [-40.0, 0.0, 40.0].map(xx => {
    zone = StressZone { region: Polygon.rectangle(-1, -1, 20, 2.5), stress: Stress { xx } }
    panel = Panel { ..strip([flaw(6.5, -1, 6.5, 1.5)]), built_in: [zone] }
    first_break(after_running(panel, [Pose { x: 0.02 }])).grips[1].force_x
  })

  expect forces[0] > forces[1] > forces[2]
}

test "a bond that's too weak for the load's precision still breaks, and the run ends" {
  panel = strip([flaw(6.5, -1, 6.5, 0.6, 1e-30)])
  sheet = after_running(panel, [Pose {}, Pose { x: 0.001 }])
  expect sheet.breaks().size == 1 and first_break(sheet).stress.is_near(70_000.0 * 1e-12, 1e-14)

  // This late in a schedule, the load's least move is enough.
  late = after_running(panel, List.filled(4096, Pose {}) + [Pose { x: 100.0 }])
  expect first_break(late).load == 4096.0.nextafter(4097.0)
}

test "scaling a panel scales its failure load" {
  large = Panel {
    outline: Polygon.rectangle(0, 0, 26, 2.0 * height),
    glass: even_glass,
    spacing: 2.0,
  }

  grips = end_grips(13, height, :clamp).map(grip => Grip {
    ..grip,
    region: Polygon { corners: grip.region.corners.map(doubled) },
    pivot: doubled(grip.pivot),
  })

  var sheet =
    Sheet(large, grips, [Stage { poses: [Pose {}, Pose { x: 0.04, turn: 0.002 }] }], Limits {})
  expect run(edit sheet)
  small = first_break(after_running(strip(), [Pose { x: 0.02, turn: 0.002 }], :clamp))
  expect first_break(sheet).at == doubled(small.at)
  expect (first_break(sheet).grips[1].force_x / small.grips[1].force_x).is_near(2.0, 1e-9)
  expect (first_break(sheet).grips[1].moment / small.grips[1].moment).is_near(4.0, 1e-9)
}

fn doubled(point: Point) -> Point { Point { x: 2.0 * point.x, y: 2.0 * point.y } }

test "a crack that crosses the sheet leaves its halves apart" {
  sheet = after_running(strip([flaw(6.5, -1, 6.5, 2.5)]), [Pose { x: 1.0 }], :clamp)
  fragments = sheet.fragments()
  expect fragments.pieces.size == 2
  expect fragments.of_point[0] == 0 and fragments.of_point[12] == 1
}

test "a crack runs from an edge flaw's tip to the far edge" {
  sheet = after_running(strip([flaw(6.5, -1, 6.5, 2.5)]), [Pose { x: 1.0 }], :clamp)
  [crack] = sheet.cracks() else panic("there isn't one crack")
  points = crack.paths[0].points
  expect points[0].y.is_near(2.5, 0.5) and points[points.size - 1].y.is_near(height, 0.5)
}

test "a run ends, even with a scratch that leaves next to no strength" {
  scratch = flaw(6.5, -1, 6.5, 2.5, each(1e-158, 1e-300, F64.smallest_normal(), 5e-324))
  var sheet = mounted(strip([scratch]), [Pose { x: each(-0.001, 0.001) }])
  for _ in 0..50 { _ = sheet.step() }
  expect sheet.step() == :finished
}

test "glass that's made unbreakable still relaxes" {
  unbreakable = Glass { ..even_glass, strength: each(1e12, 1e30, F64.max_value()) }
  sheet = after_running(Panel { ..strip(), glass: unbreakable }, [Pose { x: 0.012 }])
  expect (sheet.grips()[1].force_x / (height * 0.5)).is_near(70.0, 1.0)
}

test "a sheet waits at each load that's named, in any stage" {
  var sheet = mounted(strip(), [Pose { x: 0.012 }, Pose { x: -0.012 }])
  for (load, share) in [(0.1, 0.1), (0.1, 0.1), (1.25, 0.5), (1.75, -0.5), (2.0, -1.0)] {
    expect run_to(edit sheet, load) and sheet.load() == load and sheet.is_settled()
    expect sheet.displacements()[12].x.is_near(share * 0.012, 1e-15)
    expect (sheet.grips()[1].force_x / (share * height * 0.5)).is_near(70.0, 1.0)
  }

  expect sheet.step() == :finished
}

fn stressed_strip() -> Panel {
  zone = StressZone { region: Polygon.rectangle(4, 3, 9, 6), stress: Stress { xx: 900.0 } }
  Panel { ..strip(), built_in: [zone] }
}

test "naming 0 brings the panel to rest, with or without a schedule" {
  var free = Sheet(stressed_strip(), [], [], Limits {})
  expect run(edit free) and not free.breaks().is_empty()
  var sheet = mounted(stressed_strip(), List.filled(each(0, 1), Pose { x: 1.0 }))
  expect run_to(edit sheet, each(0.0, -0.0)) and sheet.load().bits() == 0
  expect sheet.bonds() == free.bonds() and sheet.displacements() == free.displacements()
  expect sheet.grips().all(reading => reading.force_x == 0.0)
}

test "a load that the schedule doesn't have isn't reached, and doesn't even relax the sheet" {
  var sheet = mounted(stressed_strip(), [Pose { x: 1.0 }])
  load = each(-5e-324, -1.0, 1.0.nextafter(2.0), F64.infinity(), -F64.infinity(), 0.0 / 0.0)
  expect not run_to(edit sheet, load) and sheet.load() == 0.0 and not sheet.is_settled()
}

test "a load that has been passed isn't reached, and changes nothing" {
  var sheet = mounted(strip(), [Pose { x: 0.012 }])
  expect run_to(edit sheet, 0.5)
  moved = sheet.displacements()
  expect not run_to(edit sheet, each(0.0, 0.25, 0.5.nextafter(0.0)))
  expect sheet.load() == 0.5 and sheet.displacements() == moved and run_to(edit sheet, 0.75)
}

// Left to itself, the load stops one part in a million beyond the bond's strength.
test "a named load is declined just if a bond is beyond its strength there, short of its stop" {
  panel = strip([flaw(6.5, -1, 6.5, 2.5)])
  whole = after_running(panel, [Pose { x: 0.02 }])
  first = first_break(whole)
  (short_by, is_declined) = each((0.0, false), (1e-15, true), (0.9e-6, true), (1.1e-6, false))
  (start, load) = (each(0.0, first.load / 2.0), first.load * (1.0 - short_by))
  var sheet = mounted(panel, [Pose { x: 0.02 }])
  expect run_to(edit sheet, start) and run_to(edit sheet, load) != is_declined
  expect sheet.load() == if is_declined { start } else { load }
  expect sheet.is_settled() and not sheet.is_stuck()
  expect every bond, stress in sheet.stresses() { stress <= sheet.bonds()[bond].strength }
  expect sheet.breaks() == whole.breaks().filter(entry => entry.load <= load)
  if is_declined {
    expect not run_to(edit sheet, load) and run_to(edit sheet, 0.75 * first.load)
  }

  expect run(edit sheet) and sheet.breaks() == whole.breaks()
}

test "a sheet that won't settle gets to no load" {
  limits = Limits { tolerance: 1e-30, max_iterations: 3 }
  (panel, load) = each((strip(), 0.5), (stressed_strip(), 0.5), (stressed_strip(), 0.0))
  var sheet = mounted(panel, [Pose { x: 1.0 }], limits: limits)
  expect not run_to(edit sheet, load) and sheet.load() == 0.0 and sheet.breaks().is_empty()
  expect sheet.is_stuck()
}

test "a load can be reached in a stage whose end is too far to settle" {
  panel = strip([flaw(6.5, -1, 6.5, 2.5)])
  near = after_running(panel, [Pose { x: 1.0 }])
  far = each(1e12, 1e300)
  var sheet = mounted(panel, [Pose { x: far }])
  for move in [0.001, 1.0, 2.0] {
    expect run_to(edit sheet, move / far) and sheet.load() == move / far
  }

  expect sheet.breaks().map(entry => entry.bond) == near.breaks().map(entry => entry.bond)
}

test "once the load has failed to move on, only the present one can be named" {
  var sheet = mounted(strip(), [Pose { x: 1e300 }])
  expect not run_to(edit sheet, 0.5)
  (load, moved) = (sheet.load(), sheet.displacements())
  expect not run_to(edit sheet, 2.0 * load) and run_to(edit sheet, load)
  expect sheet.load() == load and sheet.displacements() == moved
}
