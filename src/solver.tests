import random
import ./bonding { StressZone, make_bonds }
import ./geometry { Polygon }
import ./lattice { Lattice }
import ./rig { Hold, Pose, Reading, Rig, Stage }
import ./samples { end_grips, even_glass, plate }
import ./springs { Stress }

type Trial {
  lattice: Lattice,
  bonds: List<Bond>,
  rig: Rig,
  setting: Setting,
  solver: Solver,
  movements: List<F64>,
}

// A plate whose right grip has moved, and which hasn't relaxed yet.
fn Trial.new(width: F64, height: F64, hold: Hold, pose: Pose, zones: [StressZone] = []) -> Trial {
  lattice = plate(width, height)
  rig = Rig(lattice, end_grips(width, height, hold), [Stage { poses: [Pose {}, pose] }])
  var movements = List.filled(rig.is_held.size, 0.0)
  rig.move_grips(1.0, edit movements)
  elasticity = even_glass.elasticity()
  setting = Setting { elasticity, is_held: rig.is_held, tolerance: 1e-12, max_iterations: 5 }
  bonds = make_bonds(lattice, even_glass, [], zones)
  Trial { solver: Solver(lattice.sites), lattice, bonds, rig, setting, movements }
}

fn Trial.relax(edit self) {
  @movements = @solver.relax(@setting, @bonds, @movements) else panic("it didn't settle")
}

fn Trial.readings(self) -> List<Reading> {
  forces = forces_of(@bonds, @setting.elasticity, @movements)
  @rig.readings(1.0, forces, @setting.elasticity.force_unit() * even_glass.thickness)
}

test "a stretched plate has the glass's Young's modulus and Poisson's ratio" {
  height = 20.0 * lattice.row_height
  var trial = Trial(31, height, :x_only, Pose { x: 0.03 })
  trial.relax()

  // The gripped points are 30 mm apart, so the strain is 0.001.
  readings = trial.readings()
  expect (readings[1].force_x / (height * 0.5)).is_near(70.0, 0.7)
  expect (readings[0].force_x + readings[1].force_x).abs() < 1e-6
  (low, high) = (4 * 31 + 15, 14 * 31 + 15)
  narrowing = trial.movements[low * 3 + 1] - trial.movements[high * 3 + 1]
  expect (narrowing / (10.0 * lattice.row_height)).is_near(0.22e-3, 0.005e-3)
}

fn shortfall_in_bending(rows: F64) -> F64 {
  height = rows * lattice.row_height
  var trial = Trial(161, height, :x_only, Pose { turn: 0.001 })
  trial.relax()
  1.0 - trial.readings()[1].moment / (70_000.0 * (0.5 * height.powi(3) / 12.0) * (0.001 / 160.0))
}

// There's one band of slanted bonds fewer than there are rows, so the edges are a little soft.
test "a bent strip's moment nears beam theory's as it gets more rows" {
  coarse = shortfall_in_bending(12)
  fine = shortfall_in_bending(24)
  expect 0.0 < fine < 0.02
  expect (coarse / fine).is_near(2.0, 0.2)
}

test "built-in stress keeps only the part that balances" {
  height = 12.0 * lattice.row_height
  core = Polygon.rectangle(-1, height / 4.0, 99, height * 0.75)
  zones = [StressZone { region: core, stress: Stress { xx: 40.0 } }]
  var trial = Trial(40, height, :y_only, Pose {}, zones)
  trial.relax()
  strains = [0, 6].map(row => {
    bond = trial.bonds.first_where(bond => bond.link.from == row * 40 + 20) else panic("no bond")
    bond.strain(trial.movements)[0]
  })

  expect (70_000.0 * strains[0]).is_near(-20.0, 1.0) and (70_000.0 * strains[1]).is_near(20.0, 1.0)
}

test "a long, thin strip settles, though it's softer than the tether" {
  var trial = Trial(1500, 1.7, :clamp, Pose { y: 100.0 })
  trial.setting.max_iterations = 20
  trial.relax()
  middle = trial.movements[750 * 3 + 1]
  expect middle.is_near(50.0, 0.2)
}

test "it settles after each break, down to loose points, with one factor" (seed: u32, hold: Hold) {
  var trial = Trial(5, 3, hold, Pose { x: 0.01, y: 0.01, turn: 0.001 }), rng = random.new(seed)
  trial.relax()
  var order = List.filled_by(trial.bonds.size, bond => bond)
  rng.shuffle(edit order)
  for bond in order {
    trial.bonds[bond].state = :broken
    trial.solver.remove(trial.setting, trial.bonds[bond].link)
    factor = trial.solver.factor else panic("the factor was spoiled")
    attempt = descend(factor, trial.setting, trial.bonds, trial.movements, stops_at_rounding: false)
    expect attempt.outcome == :settled
    trial.movements = attempt.movements
    expect trial.movements.all(movement => movement.abs() < 0.1)
  }
}

test "a factor that's no longer right is replaced" {
  var trial = Trial(6, 4, :clamp, Pose { x: 0.01 })
  trial.setting.max_iterations = 2
  trial.relax()
  for bond in 5..25 { trial.bonds[bond].state = :broken }
  trial.solver.remove(trial.setting, trial.bonds[5].link)  // It misses the other nineteen.
  expect trial.solver.relax(trial.setting, trial.bonds, trial.movements) is not none
}

test "it says so if the tolerance can't be met" {
  var trial = Trial(6, 4, :clamp, Pose { x: 0.01 })
  trial.setting.tolerance = 1e-30
  expect trial.solver.relax(trial.setting, trial.bonds, trial.movements) is none
}

// Otherwise each stop in a long stage would use up its iterations, and factor the lattice again.
test "an estimate stops once only rounding is left" (seed: u32, hold: Hold) {
  var rng = random.new(seed)
  far = 10.0.pow(100.0 * rng.float())
  var trial = Trial(12, 8, hold, Pose { x: far, y: far * rng.normal(), turn: far * rng.normal() })
  trial.setting.tolerance = 1e-30
  expect trial.solver.estimate(trial.setting, trial.bonds, trial.movements).outcome
    == :within_rounding
}

test "a force or a moment balances up to the tolerance, or at any size if a grip takes it" {
  (place, sign) = (each(0..6), each(1.0, -1.0))
  is_held = List.filled(3, false) + List.filled(3, true)
  setting = Setting {
    elasticity: even_glass.elasticity(),
    is_held,
    tolerance: 0.5,
    max_iterations: 1,
  }

  var forces = [0.0; 6]
  forces[place] = sign * 0.5
  expect setting.is_balanced(forces)
  forces[place] = sign * 0.5.nextafter(1.0)
  expect setting.is_balanced(forces) == (place >= 3)
  forces[place] = each(sign * F64.infinity(), F64.nan())
  expect not setting.is_balanced(forces)
}
