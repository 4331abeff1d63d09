import random
import ./bonding { Flaw, StressZone }
import ./finish { Finish }
import ./geometry { Polygon }
import ./panel { Limits, Panel }
import ./rig { Grip, Pose, Stage }
import ./samples { end_grips, flaw, tough_plate, turned, turned_point }
import ./sheet { Break, Sheet }
import ./springs { Stress }

fn fine(x: F64, y: F64, depth: F64 = 0.01) -> FineFlaw { FineFlaw { at: Point { x, y }, depth } }

fn sheet_of(fine_flaws: [FineFlaw], panel: Panel = tough_plate) -> Sheet {
  Sheet(Panel { ..panel, fine_flaws }, [], [], Limits {})
}

data Weakened { strength: F64, fine_flaw: Size? }

// The strength of the first fine flaw's bond, and the flaw that set it.
fn weakened(fine_flaws: [FineFlaw], flaws: [Flaw] = []) -> Weakened {
  sheet = sheet_of(fine_flaws, Panel { ..tough_plate, flaws })
  bond = sheet.fine_flaws()[0].bond else panic("it has no bond")
  strength = sheet.bonds()[bond].strength
  Weakened { strength, fine_flaw: find_origin(sheet.fine_flaws(), bond, strength) }
}

test "a fine flaw lies at the nearest place on the edge that's left" {
  holes: List<Polygon> = [Polygon.rectangle(4, 4, 7, 7), Polygon.rectangle(12, -1, 16, 3)]
  given = [fine(9, -0.3), fine(19, 5), fine(5, 6.5), fine(12.75, 0.25), fine(-0.5, 10.5)]
  expect sheet_of(given, Panel { ..tough_plate, holes })
      .fine_flaws()
      .map(placed => (placed.at.x, placed.at.y))
    == [(9.0, 0.0), (20.0, 5.0), (5.0, 7.0), (12.0, 0.25), (0.0, 10.0)]
}

test "a fine flaw weakens one bond, to the same strength whatever the scatter" {
  panel = Panel { ..tough_plate, glass: Glass { ..tough_plate.glass, weibull_modulus: 15.0 } }
  (sound, flawed) = (sheet_of([], panel), sheet_of([fine(9, 0)], panel))
  [changed] = flawed.bonds().filter(bond => not sound.bonds().has(bond)) else panic("not one")
  expect changed.strength == weakened([fine(9, 0)]).strength
  expect changed.strength.is_near(119.5, 0.1)
}

test "of flaws in one bond the deepest counts, and the first of those that tie" {
  bond = weakened([0.01, 0.04, 0.04, 0.02].map(depth => fine(9, 0, depth)))
  expect bond.fine_flaw == 1 and bond.strength.is_near(59.7, 0.1)
}

test "a scratch or a tip that's weaker than a fine flaw counts in its place" {
  expect weakened([fine(8.8, 0)], [flaw(8.8, -1, 8.8, 0.4, 0.5)]).strength.is_near(119.5, 0.1)
  scratched = weakened([fine(8.8, 0)], [flaw(8.8, -1, 8.8, 0.4, 0.1)])
  expect scratched.strength == 100.0 and scratched.fine_flaw is none

  cut = flaw(9.8, -1, 9.8, 0.4)
  at_tip = weakened([fine(8.8, 0)], [cut])
  expect at_tip.strength.is_near(16.47, 0.01) and at_tip.fine_flaw is none
  deep = weakened([fine(8.8, 0, 1.0)], [cut])
  expect deep.strength.is_near(11.95, 0.01) and deep.fine_flaw == 0
}

test "a fine flaw with a bad number is refused" {
  bad = each(
    fine(9, 0, 0.0),
    fine(9, 0, -0.01),
    fine(9, 0, 1.01),
    fine(9, 0, F64.nan()),
    fine(F64.infinity(), 0),
  )
  expect sheet_of([fine(9, 0), bad]) fails Problem {
    part: :fine_flaw,
    index: 1,
    fault: :out_of_range,
  }
}

test "a fine flaw is refused if it's far from the edge, or from any bond" {
  notched = Panel { ..tough_plate, holes: [Polygon.rectangle(4, -1, 16, 5)] }
  expect sheet_of([each(fine(9, 0), fine(9, 11.01), fine(1e308, -1e308))], notched) fails Problem {
    part: :fine_flaw,
    index: 0,
    fault: :misses_edge,
  }

  slivered = Panel { ..tough_plate, holes: [Polygon.rectangle(4, 0.1, 16, 5)] }
  expect sheet_of([fine(9, 0)], slivered) fails Problem {
    part: :fine_flaw,
    index: 0,
    fault: :misses_lattice,
  }
}

// A strip of 20 by 10 in any glass, with flaws of any depth along the middles of its long edges.
fn ground_strip(edit rng: random.Rng, degrees: F64, skin_stress: F64) -> Panel {
  Point { x, y } = turned_point(1, 0, degrees)
  Panel {
    outline: turned(tough_plate.outline, degrees),
    built_in: [-1.0, 8.0].map(bottom => StressZone {
      region: turned(Polygon.rectangle(-1, bottom, 21, bottom + 3.0), degrees),
      stress: Stress { xx: skin_stress * x * x, yy: skin_stress * y * y, xy: skin_stress * x * y },
    }),
    glass: Glass {
      ..tough_plate.glass,
      poissons_ratio: [0.0, 0.33, 0.33 * rng.float()][rng.below(3)],
      strength: 3000.0,
      weibull_modulus: 20.0 / rng.float(),
      seed: rng.below(1000),
    },
    spacing: 1.0,
    finishes: [
      Finish {
        region: turned(Polygon.rectangle(5, -1, 15, 11), degrees),
        flaws_per_mm: 2.0,
        median_depth: 10.0.pow(-2.0 * rng.float()),
        spread: 0.0,
      },
    ],
  }
}

// Each stage moves one clamp along the strip.
fn first_failure_of(panel: Panel, degrees: F64, moves: [F64]) -> Break {
  grips =
    end_grips(20, 10, :clamp).map(grip => Grip { ..grip, region: turned(grip.region, degrees) })
  schedule = moves.map(far => {
    Point { x, y } = turned_point(far, 0, degrees)
    Stage { poses: [Pose {}, Pose { x, y }] }
  })

  var sheet = Sheet(panel, grips, schedule, Limits {})
  loop {
    expect sheet.step() is :relaxed | :broke | :loaded
    if sheet.first_failure() is some(first) { return first }
  }
}

test "any strip that's compressed along its edges fails as it does with no fine flaws" (seed: u32) {
  set_time_limit(120s)
  var rng = random.new(seed)
  degrees = if rng.chance(0.3) { 30.0 * F64(rng.below(12)) } else { 360.0 * rng.float() }
  skin_stress = if rng.chance(0.5) { 0.0 } else { -1000.0 * rng.float() }
  panel = ground_strip(edit rng, degrees, skin_stress)
  flawed = first_failure_of(panel, degrees, [-20.0])
  sound = first_failure_of(Panel { ..panel, finishes: [] }, degrees, [-20.0])
  expect flawed == Break { ..sound, stress: flawed.stress }
}

test "any strip that has been pushed then fails from a flaw under the same pull" (seed: u32) {
  set_time_limit(120s)
  var rng = random.new(seed)
  degrees = 360.0 * rng.float()
  panel = ground_strip(edit rng, degrees, 0.0)
  pushed = first_failure_of(panel, degrees, [-0.25 * rng.float(), 1.0])
  fresh = first_failure_of(panel, degrees, [1.0])
  expect fresh.fine_flaw is not none and pushed.fine_flaw is not none
  expect pushed.grips[1].force_x.is_near(fresh.grips[1].force_x, 1e-3)
  expect pushed.grips[1].force_y.is_near(fresh.grips[1].force_y, 1e-3)
}
