// Checks whole runs against a plain model, which shares none of the library's mechanics: it builds
// one dense matrix from the points' positions, and solves it afresh for each question.

import random
import ./src/bonding { Flaw, StressZone }
import ./src/bonds { Bond }
import ./src/cracks { Crack, CrackPath }
import ./src/fine_flaws { FineFlaw, PlacedFlaw }
import ./src/finish { Finish }
import ./src/fragments { Piece }
import ./src/geometry { Point, Polygon, Segment }
import ./src/glass { Glass }
import ./src/panel { Limits, Panel }
import ./src/rig { Grip, Hold, Pose, Reading, Stage }
import ./src/samples { end_grips, flaw }
import ./src/sheet { Break }
import ./src/springs { Stress }

const width = 6.0
const height = 3.5

fn is_gripped(point: Point) -> Bool { not (1.0 < point.x < width - 1.0) }

// The movements of a point in the clamp whose pivot is at this end.
fn clamped(point: Point, end: F64, pose: Pose) -> [F64; 3] {
  [pose.x - pose.turn * (point.y - height / 2.0), pose.y + pose.turn * (point.x - end), pose.turn]
}

// Nothing holds it at load 0. Then the left end is clamped still, and the right one goes through
// `poses`.
type Model {
  glass: Glass,
  points: List<Point>,
  bonds: List<Bond>,
  poses: List<Pose>,
  // The movements at load 0, which the clamps close on.
  rest: List<F64> = [],
  // The fine flaw that each bond has its strength from.
  origins: Map<Size, Size> = Map(),
}

fn Model.stiffness(self, spring: Size) -> F64 {
  [1.0, (1.0 - 3.0 * @glass.poissons_ratio) / (1.0 + @glass.poissons_ratio), 1.0 / 36.0][spring]
}

// How each of the bond's three strains depends on each movement in the sheet.
fn Model.gauges(self, bond: Bond) -> List<List<F64>> {
  (from, to) = (bond.link.from, bond.link.to)
  (x, y) = (@points[to].x - @points[from].x, @points[to].y - @points[from].y)
  var gauges = List.filled(3, List.filled(3 * @points.size, 0.0))
  for (point, sign) in [(from, -1.0), (to, 1.0)] {
    gauges[0][3 * point] = sign * x
    gauges[0][3 * point + 1] = sign * y
    gauges[1][3 * point] = -sign * y
    gauges[1][3 * point + 1] = sign * x
    gauges[1][3 * point + 2] = -0.5
    gauges[2][3 * point + 2] = sign
  }

  gauges
}

fn Model.pose_at(self, load: F64) -> Pose {
  var pose = Pose {}
  for stage, goal in @poses {
    share = (load - F64(stage)).clamp(0.0, 1.0)
    pose.x += share * (goal.x - pose.x)
    pose.y += share * (goal.y - pose.y)
    pose.turn += share * (goal.turn - pose.turn)
  }

  pose
}

fn Model.movements_at(self, load: F64) -> List<F64> {
  size = 3 * @points.size
  var rows = List.filled(size, List.filled(size + 1, 0.0))
  for bond in @bonds.filter(bond => bond.state is :intact) {
    for spring, gauge in @gauges(bond) {
      stiffness = @stiffness(spring)
      for i, weight in gauge {
        if weight == 0.0 { continue }
        for j, other in gauge { rows[i][j] += stiffness * weight * other }
        rows[i][size] -= stiffness * weight * bond.built_in[spring]
      }
    }
  }

  for index, point in @points {
    if load == 0.0 or not is_gripped(point) { continue }
    pose = if point.x < 1.0 { Pose {} } else { @pose_at(load) }
    for k, value in clamped(point, width, pose) {
      rows[3 * index + k] = List.filled_by(size, j => if j == 3 * index + k { 1.0 } else { 0.0 })
        + [@rest[3 * index + k] + value]
    }
  }

  solve(rows)
}

// Gauss-Jordan elimination. An unknown with no pivot belongs to a loose fragment, and is left at 0.
fn solve(take rows: List<List<F64>>) -> List<F64> {
  size = rows.size
  for i in 0..size {
    pivot = rows[i][i]
    row = rows[i].map(entry => if pivot > 1e-9 { entry / pivot } else { 0.0 })
    for edit other in rows {
      multiple = other[i]
      if multiple == 0.0 { continue }
      for j in i..=size { other[j] -= multiple * row[j] }
    }

    rows[i] = row
  }

  rows.map(row => row[size])
}

fn Model.strain(self, bond: Bond, movements: [F64]) -> [F64; 3] {
  var strain = bond.built_in
  for spring, gauge in @gauges(bond) {
    for i, weight in gauge { strain[spring] += weight * movements[i] }
  }

  strain
}

fn Model.flaw_tension(self, bond: Bond, movements: [F64]) -> F64 {
  [stretch, _, bend] = @strain(bond, movements)
  if stretch <= 0.0 { return 0.0 }
  @glass.youngs_modulus * min(stretch + bend.abs() / F64(12).sqrt(), 1.25 * stretch)
}

fn Model.stress(self, bond: Bond, movements: [F64]) -> F64 {
  if bond.state is not :intact { return 0.0 }
  strain = @strain(bond, movements)
  tension = strain[0] + strain[2].abs() / F64(12).sqrt()
  whole = @glass.youngs_modulus / 2.0 * (tension + tension.hypot(2.0 * @stiffness(1) * strain[1]))
  if bond.strength == bond.shut_strength { return whole }
  max(@flaw_tension(bond, movements), whole * bond.strength / bond.shut_strength)
}

fn Model.middle(self, bond: Bond) -> Point {
  (from, to) = (@points[bond.link.from], @points[bond.link.to])
  Point { x: (from.x + to.x) / 2.0, y: (from.y + to.y) / 2.0 }
}

fn Model.weaken_tips(edit self) {
  parted = @bonds.filter(bond => bond.state is not :intact).map(bond => @middle(bond))
  for index, bond in copy @bonds {
    middle = @middle(bond)
    is_at_tip = parted.any(other => (other.x - middle.x).hypot(other.y - middle.y) <= 1.25)
    if bond.state is not :intact or not is_at_tip { continue }
    @bonds[index].shut_strength = min(bond.shut_strength, bond.tip_strength)
    if bond.tip_strength < bond.strength {
      @bonds[index].strength = bond.tip_strength
      _ = @origins.swap_remove(index)
    }
  }
}

fn Model.weaken_by(edit self, flaws: [PlacedFlaw]) {
  for number, placed in flaws {
    if placed.bond is some(bond) and placed.bond_strength < @bonds[bond].strength {
      @bonds[bond].strength = placed.bond_strength
      @origins[bond] = number
    }
  }
}

fn Model.opened_flaw(self, bond: Size, load: F64) -> Size? {
  origin = try @origins.get(bond)
  if @flaw_tension(@bonds[bond], @movements_at(load)) > @bonds[bond].strength {
    origin
  } else {
    none
  }
}

// Each bond's stress over its strength.
fn Model.overloads_at(self, load: F64) -> List<F64> {
  movements = @movements_at(load)
  @bonds.map(bond => if bond.state is :intact {
    @stress(bond, movements) / bond.strength
  } else {
    0.0
  })
}

// By virtual work: what a grip puts on the glass is the energy that a unit of this move would add.
fn Model.effort(self, movements: [F64], grip: Size, move: Pose) -> F64 {
  var nudge = List<F64>()
  for point in @points {
    is_moved = (point.x - F64(grip) * width).abs() < 1.0
    nudge.extend(if is_moved { clamped(point, F64(grip) * width, move) } else { [0.0; 3] })
  }

  var work = 0.0
  for bond in @bonds.filter(bond => bond.state is :intact) {
    strain = @strain(bond, movements)
    change = @strain(Bond { ..bond, built_in: [0.0; 3] }, nudge)
    for spring in 0..3 { work += @stiffness(spring) * strain[spring] * change[spring] }
  }

  work * @glass.youngs_modulus * @glass.thickness / ((1.0 - @glass.poissons_ratio) * F64(3).sqrt())
}

// A free sheet could rest anywhere, so this slides and turns each of the model's fragments to where
// the sheet has it. That strains no bond, so it can't hide a wrong shape.
fn Model.rest_like(edit self, sheet: Sheet) {
  (alone, moved) = (@movements_at(0.0), sheet.displacements())
  gaps = List.filled_by(moved.size, point => moved[point].minus(shift_of(alone, point)))
  fragments = sheet.fragments()
  @rest = alone
  for piece in 0..fragments.pieces.size {
    members = List<Size>
      .filled_by(moved.size, point => point)
      .filter(point => fragments.of_point[point] == piece)
    (first, last) = (members[0], members[members.size - 1])
    span = @points[last].minus(@points[first])
    turn = if first == last {
      0.0
    } else {
      span.cross(gaps[last].minus(gaps[first])) / span.dot(span)
    }

    for point in members {
      arm = @points[point].minus(@points[first])
      @rest[3 * point] += gaps[first].x - turn * arm.y
      @rest[3 * point + 1] += gaps[first].y + turn * arm.x
      @rest[3 * point + 2] += turn
    }
  }

  // Its own stress can't carry a sheet off.
  expect moved.sum(shift => shift.x).hypot(moved.sum(shift => shift.y)) < 1e-5
}

fn shift_of(movements: [F64], point: Size) -> Point {
  Point { x: movements[3 * point], y: movements[3 * point + 1] }
}

// Checks all that a caller can read of a settled sheet.
fn Model.expect_readings(edit self, sheet: Sheet) {
  if sheet.load() == 0.0 { @rest_like(sheet) }
  movements = if sheet.load() == 0.0 { @rest } else { @movements_at(sheet.load()) }
  for bond, stress in sheet.stresses() {
    expect stress.is_near(@stress(@bonds[bond], movements), 1e-3)
  }

  // A fragment that nothing holds could be anywhere.
  pieces = sheet.fragments().of_point
  for point, moved in sheet.displacements() {
    if not any other, at in @points { pieces[other] == pieces[point] and is_gripped(at) } {
      continue
    }

    expect moved.x.is_near(movements[3 * point], 1e-7)
    expect moved.y.is_near(movements[3 * point + 1], 1e-7)
  }

  for grip, reading in sheet.grips() {
    expect reading.force_x.is_near(@effort(movements, grip, Pose { x: 1.0 }), 1e-3)
    expect reading.force_y.is_near(@effort(movements, grip, Pose { y: 1.0 }), 1e-3)
    expect reading.moment.is_near(@effort(movements, grip, Pose { turn: 1.0 }), 1e-3)
  }
}

fn random_panel(edit rng: random.Rng) -> Panel {
  stress = Stress { xx: 60.0 * rng.normal(), yy: 60.0 * rng.normal(), xy: 30.0 * rng.normal() }
  Panel {
    outline: Polygon.rectangle(0, 0, width, height),
    holes: if rng.chance(0.3) { [Polygon.rectangle(2.5, 1.9, 3.5, 2.4)] } else { [] },
    flaws: [flaw(1.5 + 3.0 * rng.float(), -1, 3, 0.5 + rng.float(), F64(rng.below(3)) / 3.0)],
    built_in: [StressZone { region: Polygon.rectangle(1, 1, 2.0 + 3.0 * rng.float(), 3), stress }],
    glass: Glass {
      thickness: 0.1 + rng.float(),
      youngs_modulus: 50_000.0 + 40_000.0 * rng.float(),
      poissons_ratio: 0.33 * rng.float(),
      strength: 80.0 + 40.0 * rng.float(),
      weibull_modulus: 1.0 + 9.0 * rng.float(),
      seed: rng.below(1000),
    },
    spacing: 1.0,
  }
}

// A bond's own strength, its tip strength or a fine flaw's may be the lowest.
fn tough_panel(edit rng: random.Rng) -> Panel {
  var panel = random_panel(edit rng)
  panel.glass.toughness = 1.0 + 5.0 * rng.float()
  panel.fine_flaws = List.filled_by(rng.below(6), _ => FineFlaw {
    at: Point { x: width * rng.float(), y: height * F64(rng.below(2)) },
    depth: 1.0 - rng.float(),
  })

  // A hole has upright edges, whose bonds are sheared.
  panel.finishes = panel.holes.map(region => Finish {
    region,
    flaws_per_mm: 2.0,
    median_depth: 1.0 - rng.float(),
    spread: 0.0,
  })

  panel
}

fn random_poses(edit rng: random.Rng) -> List<Pose> {
  List.filled_by(1 + rng.below(3), _ => Pose {
    x: 0.01 * rng.normal(),
    y: 0.01 * rng.normal(),
    turn: 0.003 * rng.normal(),
  })
}

test "each step is the one that the plain model calls for" (seed: u32) {
  set_time_limit(120s)
  var rng = random.new(seed)
  poses = random_poses(edit rng)
  schedule = poses.map(pose => Stage { poses: [Pose {}, pose] })
  panel = if each(false, true) { tough_panel(edit rng) } else { random_panel(edit rng) }
  var sheet = Sheet(panel, end_grips(width, height, :clamp), schedule, Limits {})
  sound = Sheet(Panel { ..panel, fine_flaws: [], finishes: [] }, [], [], Limits {})
  var model = Model { glass: panel.glass, points: sheet.points(), bonds: sound.bonds(), poses }
  model.weaken_by(sheet.fine_flaws())
  model.weaken_tips()
  var overloads = model.overloads_at(0.0)
  loop {
    worst = overloads.max() else panic("there are no bonds")
    load = sheet.load()
    expect sheet.bonds() == model.bonds
    if sheet.is_settled() { model.expect_readings(sheet) }
    step = sheet.step()
    expect step != :unsettled
    if step is :loaded | :finished { expect worst < 1.0 + 1e-5 }
    if step is :finished { break }
    if step is :broke {
      Break { bond, at, fine_flaw, .. } = sheet.breaks()[sheet.breaks().size - 1]
      (from, to) =
        (model.points[model.bonds[bond].link.from], model.points[model.bonds[bond].link.to])
      expect at.x.is_near((from.x + to.x) / 2.0, 1e-12)
        and at.y.is_near((from.y + to.y) / 2.0, 1e-12)
      expect worst > 1.0 and (overloads[bond] / worst).is_near(1.0, 1e-5)
      expect fine_flaw == model.opened_flaw(bond, load)
      model.bonds[bond].state = :broken
      model.weaken_tips()
    }

    if step is :broke | :loaded { overloads = model.overloads_at(sheet.load()) }
    if step is :loaded {
      // It skips no stage, overshoots no failure, and stops within a stage only for one.
      expect load < sheet.load() <= load.floor() + 1.0
      expect overloads.all(overload => overload < 1.0 + 1e-5)
      expect sheet.load() == load.floor() + 1.0 or overloads.any(overload => overload > 1.0)
    }
  }

  expect sheet.load() == F64(poses.size) and sheet.bonds() == model.bonds
}

test "at each load that's named, a sheet reads as the plain model does" (seed: u32) {
  set_time_limit(120s)
  var rng = random.new(seed)
  poses = random_poses(edit rng)
  schedule = poses.map(pose => Stage { poses: [Pose {}, pose] })
  panel = tough_panel(edit rng)
  var sheet = Sheet(panel, end_grips(width, height, :clamp), schedule, Limits {})
  var model = Model { glass: panel.glass, points: sheet.points(), bonds: sheet.bonds(), poses }

  // Most bonds that break do so early.
  for load in [0.0] + List.filled_by(4, _ => F64(poses.size) * rng.float().powi(3)).sorted() {
    expect run_to(edit sheet, load) and sheet.load() == load
    model.bonds = sheet.bonds()
    model.expect_readings(sheet)
    expect model.overloads_at(load).all(overload => overload < 1.0 + 1e-5)
  }
}

// Goes one way, with a stage that ends at each of these distances. Returns the first bond to break,
// and how far the grip had gone.
fn first_failure_along(panel: Panel, way: Pose, distances: [F64]) -> (Size, F64) {
  schedule = distances.map(far => Stage {
    poses: [Pose {}, Pose { x: far * way.x, y: far * way.y, turn: far * way.turn }],
  })

  var sheet = Sheet(panel, end_grips(width, height, :clamp), schedule, Limits {})
  loop {
    expect sheet.step() is :relaxed | :broke | :loaded
    if sheet.first_failure() is some(first) { return (first.bond, first.grips[1].pose.x / way.x) }
  }
}

test "any panel first fails at the same place and pose, however coarse the schedule" (seed: u32) {
  var rng = random.new(seed)
  panel = random_panel(edit rng)
  way = Pose { x: 1.0, y: rng.normal(), turn: 0.3 * rng.normal() }
  distances = List.filled_by(20, _ => 0.01 * rng.float()).sorted() + [1.0]
  (fine_bond, fine_distance) = first_failure_along(panel, way, distances)
  (bond, distance) = first_failure_along(panel, way, [100.0])
  expect bond == fine_bond and distance.is_near(fine_distance, 1e-8)
}

// Each break's bond, and how far the grip had gone, up to a distance that's easy to settle at.
fn breaks_along(
  panel: Panel,
  hold: Hold,
  way: Pose,
  far: F64,
  limits: Limits,
) -> List<(Size, F64)> {
  pose = Pose { x: far * way.x, y: far * way.y, turn: far * way.turn }
  var sheet =
    Sheet(panel, end_grips(width, height, hold), [Stage { poses: [Pose {}, pose] }], limits)
  _ = run(edit sheet)
  sheet.breaks().map(entry => (entry.bond, far * entry.load)).filter(((_, gone)) => gone < 0.02)
}

test "how far a stage goes makes no difference to the failures on the way" (seed: u32, hold: Hold) {
  var rng = random.new(seed)
  var panel = random_panel(edit rng)
  panel.glass.weibull_modulus += 2.0
  way = Pose { x: 1.0, y: rng.normal(), turn: 0.3 * rng.normal() }
  limits = each(Limits {}, Limits { tolerance: 1e-12 }, Limits { max_iterations: 1 })
  near = breaks_along(panel, hold, way, 0.02, limits)
  far = breaks_along(panel, hold, way, 10.0.pow(each(12.0, 300.0) * rng.float()), limits)
  expect far.map(((bond, _)) => bond) == near.map(((bond, _)) => bond)
  for index, (_, gone) in far { expect gone.is_near(near[index].1, 1e-8) }
}

// These panels move less than 0.01 spacings, so rounding leaves a fifth of this tolerance at most.
test "a sheet that nothing holds comes to rest as nearly as rounding allows" (seed: u32) {
  var rng = random.new(seed)
  var sheet = Sheet(random_panel(edit rng), [], [], Limits { tolerance: 3e-14 })
  expect run(edit sheet)
}

// Near the limit of rounding, whether the lattice settles is down to luck.
test "once a run has stopped as unsettled, another step changes nothing" (seed: u32) {
  var rng = random.new(seed)
  schedule = [Stage { poses: [Pose {}, Pose { x: 100.0, y: 100.0 * rng.normal() }] }]
  limits = Limits {
    tolerance: 10.0.pow(-13.0 - 3.0 * rng.float()),
    max_iterations: 1 + rng.below(4),
  }

  var sheet = Sheet(random_panel(edit rng), end_grips(width, height, :clamp), schedule, limits)
  if run(edit sheet) { return }
  (load, moved) = (sheet.load(), sheet.displacements())
  expect sheet.step() == :unsettled and sheet.load() == load and sheet.displacements() == moved
}

test "a run repeats exactly, even a step at a time beside another" (seed: u32) {
  var rng = random.new(seed)
  panel = random_panel(edit rng)
  grips = end_grips(width, height, :clamp)
  schedule = [Stage { poses: [Pose {}, Pose { x: 0.1, turn: 0.01 }] }]
  var whole = Sheet(panel, grips, schedule, Limits {})
  expect run(edit whole) and not whole.breaks().is_empty()

  var other = Sheet(random_panel(edit rng), grips, schedule, Limits {})
  var stepped = Sheet(panel, grips, schedule, Limits {})
  while stepped.step() is :relaxed | :broke | :loaded { _ = other.step() }
  expect stepped.breaks() == whole.breaks() and stepped.cracks() == whole.cracks()
  expect stepped.displacements() == whole.displacements()
}

// Rounding decides which of two like bonds breaks first, so this has to be exact.
test "naming loads changes no result, in any mix with steps" (seed: u32, hold: Hold) {
  var rng = random.new(seed)
  panel = if each(false, true) { tough_panel(edit rng) } else { random_panel(edit rng) }
  grips = end_grips(width, height, hold)
  schedule = random_poses(edit rng).map(pose => Stage { poses: [Pose {}, pose] })
  var whole = Sheet(panel, grips, schedule, Limits {})
  expect run(edit whole)

  var filmed = Sheet(panel, grips, schedule, Limits {}), declined = List<F64>()
  for frame in 0..=10 * schedule.size {
    load = F64(frame) / 10.0
    is_passed = load < filmed.load()
    is_reached = run_to(edit filmed, load)
    expect not (is_reached and is_passed)
    if not is_reached and not is_passed { declined.push(load) }
    if not is_passed {
      expect filmed.breaks() == whole.breaks().filter(entry => entry.load <= load)
    }

    if rng.chance(0.2) { expect filmed.step() != :unsettled }
  }

  // Very rarely, a bond is due at a frame, just short of where the load would stop.
  expect declined.size <= 1 and declined.all(load => load != load.floor())
  expect filmed.step() == :finished and filmed.breaks() == whole.breaks()
  expect filmed.displacements() == whole.displacements() and filmed.grips() == whole.grips()
}

// A load that's a few roundings to a thousandth away from this one.
fn near_load(edit rng: random.Rng, load: F64) -> F64 {
  load * (1.0 + F64(rng.between(-2, 1)) * 10.0.pow(-3.0 - 13.0 * rng.float()))
}

// Near the limit of rounding, the lattice may have to relax at a named load, and may settle there
// though it can't at a plain run's next stop.
test "a film has a plain run's results, however near a failure or the limit of rounding" (
  seed: u32,
  hold: Hold,
) {
  set_time_limit(120s)
  var rng = random.new(seed)
  var panel = tough_panel(edit rng)
  if rng.chance(0.3) { panel.flaws[0].strength_left = 10.0.pow(-20.0 * rng.float()) }
  grips = end_grips(width, height, hold)
  schedule = random_poses(edit rng).map(pose => Stage { poses: [Pose {}, pose] })
  limits = each(
    Limits {},
    Limits { tolerance: 10.0.pow(-14.0 - 2.0 * rng.float()), max_iterations: 1 + rng.below(4) },
  )

  var whole = Sheet(panel, grips, schedule, limits)
  has_ended = run(edit whole)
  stops =
    whole.breaks().map(entry => entry.load) + List.filled_by(schedule.size + 1, end => F64(end))
  loads = stops.flat_map(stop => [stop, near_load(edit rng, stop), stop + rng.float().powi(4)])

  var filmed = Sheet(panel, grips, schedule, limits)
  for load in loads.filter(load => 0.0 <= load <= F64(schedule.size) and rng.chance(0.7)).sorted() {
    is_reached = run_to(edit filmed, load)
    expect filmed.breaks() == whole.breaks().filter(entry => entry.load <= load)
    expect filmed.load() <= load and (filmed.load() == load or not is_reached)
    if has_ended {
      expect not filmed.is_stuck() and (is_reached or not stops.has(load))
    }
  }

  expect run(edit filmed) == has_ended and filmed.is_stuck() != has_ended
  expect filmed.breaks() == whole.breaks()
  if has_ended { expect filmed.displacements() == whole.displacements() }
}

fn Point.scaled(self, by: F64) -> Point { Point { x: by * @x, y: by * @y } }

fn Polygon.scaled(self, by: F64) -> Polygon {
  Polygon { corners: @corners.map(corner => corner.scaled(by)) }
}

fn Pose.scaled(self, by: F64) -> Pose { Pose { x: by * @x, y: by * @y, turn: @turn } }

// The glass gets thicker too, so a force goes with the square.
fn Reading.scaled(self, by: F64) -> Reading {
  Reading {
    pose: @pose.scaled(by),
    force_x: by * by * @force_x,
    force_y: by * by * @force_y,
    moment: by * by * by * @moment,
  }
}

// Runs a test in which every length is multiplied by `by`.
fn run_scaled(panel: Panel, pose: Pose, hold: Hold, by: F64) -> Sheet {
  scaled = Panel {
    outline: panel.outline.scaled(by),
    holes: panel.holes.map(hole => hole.scaled(by)),
    flaws: panel.flaws.map(each_flaw => Flaw {
      ..each_flaw,
      line: Segment { from: each_flaw.line.from.scaled(by), to: each_flaw.line.to.scaled(by) },
    }),
    built_in: panel.built_in.map(zone => StressZone { ..zone, region: zone.region.scaled(by) }),
    glass: Glass { ..panel.glass, thickness: by * panel.glass.thickness },
    spacing: by * panel.spacing,
  }

  grips = end_grips(width, height, hold)
    .map(grip => Grip { region: grip.region.scaled(by), hold, pivot: grip.pivot.scaled(by) })
  var sheet = Sheet(scaled, grips, [Stage { poses: [Pose {}, pose.scaled(by)] }], Limits {})
  expect run(edit sheet)
  sheet
}

// The other tests say what's right at a spacing of 1. A power of two changes no rounding, so this
// one can be exact.
test "every result scales with the spacing as its unit says" (seed: u32, hold: Hold) {
  var rng = random.new(seed)
  panel = random_panel(edit rng)
  pose = Pose { x: 0.05, y: 0.05, turn: 0.003 * rng.normal() }
  by = if rng.chance(0.5) { 0.125 } else { 4.0 }
  (plain, scaled) = (run_scaled(panel, pose, hold, 1.0), run_scaled(panel, pose, hold, by))

  expect scaled.bonds() == plain.bonds() and scaled.stresses() == plain.stresses()
  expect scaled.points() == plain.points().map(point => point.scaled(by))
  expect scaled.displacements() == plain.displacements().map(moved => moved.scaled(by))
  expect scaled.grips() == plain.grips().map(reading => reading.scaled(by))
  expect scaled.breaks() == plain.breaks().map(entry => Break {
    ..entry,
    at: entry.at.scaled(by),
    grips: entry.grips.map(reading => reading.scaled(by)),
  })

  expect scaled.fragments().pieces == plain.fragments().pieces
    .map(piece => Piece { ..piece, area: by * by * piece.area, center: piece.center.scaled(by) })

  expect scaled.cracks() == plain.cracks().map(crack => Crack {
    ..crack,
    paths: crack.paths.map(path => CrackPath {
      points: path.points.map(point => point.scaled(by)),
    }),
    length: by * crack.length,
  })
}

type Which = Int where 0 <= it < 14

test "a sheet with one wild number is refused, or runs to an end" (which: Which, wild: F64) {
  set_time_limit(120s)
  var rng = random.new(which)
  var panel = random_panel(edit rng)
  var grips = end_grips(width, height, :clamp)
  var pose = Pose { x: 0.02 }
  var limits = Limits { max_points: 60, max_iterations: 5 }
  match which {
    0 => panel.spacing = wild
    1 => panel.outline.corners[2].x = wild
    2 => panel.flaws[0].line.from.y = wild
    3 => panel.flaws[0].strength_left = wild
    4 => panel.built_in[0].stress.xy = wild
    5 => panel.glass.youngs_modulus = wild
    6 => panel.glass.poissons_ratio = wild
    7 => panel.glass.strength = wild
    8 => panel.glass.weibull_modulus = wild
    9 => grips[1].pivot.y = wild
    10 => grips[1].region.corners[1].x = wild
    11 => pose.x = wild
    12 => pose.turn = wild
    else => limits.tolerance = wild
  }

  var sheet = Sheet(panel, grips, [Stage { poses: [Pose {}, pose] }], limits) catch problem {
    expect not describe(problem).is_empty()
    return
  }

  if run(edit sheet) { expect sheet.stresses().all(stress => stress.is_finite()) }
  expect sheet.breaks().all(entry => entry.stress.is_finite())
  expect sheet.fragments().of_point.size == sheet.points().size
  expect sheet.cracks().sum(crack => crack.breaks.size) == sheet.breaks().size
}

type WhichFine = Int where 0 <= it < 9

test "a finished sheet with one wild number is refused, or runs to an end" (
  which: WhichFine,
  wild: F64,
) {
  set_time_limit(120s)
  var rng = random.new(which)
  var panel = tough_panel(edit rng)
  var given = FineFlaw { at: Point { x: 3.0, y: 0.0 }, depth: 0.1 }
  var finish = Finish { region: panel.outline, flaws_per_mm: 1.0, median_depth: 0.1, spread: 0.3 }
  match which {
    0 => panel.glass.toughness = wild
    1 => given.at.x = wild
    2 => given.depth = wild
    3 => finish.region.corners[2].x = wild
    4 => finish.flaws_per_mm = wild
    5 => finish.median_depth = wild
    6 => finish.spread = wild
    7 => panel.outline.corners[2].x = wild
    else => panel.holes.push(Polygon {
      corners: [Point { x: 4, y: 2.5 }, Point { x: wild, y: 5 }, Point { x: 2, y: 5 }],
    })
  }

  panel.fine_flaws.push(given)
  panel.finishes.push(finish)
  schedule = [Stage { poses: [Pose {}, Pose { x: 0.02 }] }]
  limits = Limits { max_points: 60, max_iterations: 5 }
  var sheet = Sheet(panel, end_grips(width, height, :clamp), schedule, limits) catch problem {
    expect not describe(problem).is_empty()
    return
  }

  if run(edit sheet) { expect sheet.stresses().all(stress => stress.is_finite()) }
  expect sheet.fine_flaws().all(placed => placed.at.is_finite() and placed.bond_strength >= 0.0)
}

test "a clamp that's turned absurdly far breaks no bond by an overflow" {
  var rng = random.new(12)
  schedule = [Stage { poses: [Pose {}, Pose { x: 0.02, turn: 3.1292641365163426e230 }] }]
  limits = Limits { max_iterations: 5 }
  var sheet = Sheet(random_panel(edit rng), end_grips(width, height, :clamp), schedule, limits)
  _ = run(edit sheet)
  expect sheet.breaks().all(entry => entry.stress.is_finite())
}

// So a run has no more stops than stages and breaks. The grips first carry the sheet some way,
// which makes the rounding in its movements coarser.
test "the load only stops within a stage for an overloaded bond, however weak" (seed: u32) {
  var rng = random.new(seed)
  var panel = random_panel(edit rng)
  panel.flaws[0].strength_left = 10.0.pow(-each(20.0, 323.0) * rng.float())
  if rng.chance(0.5) { panel.built_in = [] }
  carried = Pose { x: each(0.0, 100.0) * rng.float() }
  pose = Pose { x: carried.x + 0.01 * rng.normal(), y: 0.01 * rng.normal() }
  schedule = [Stage { poses: [carried, carried] }, Stage { poses: [carried, pose] }]
  var sheet = Sheet(panel, end_grips(width, height, :clamp), schedule, Limits {})
  loop {
    step = sheet.step()
    expect step != :unsettled
    if step is :finished { break }
    if step is :loaded and sheet.load() != sheet.load().floor() {
      expect any bond, stress in sheet.stresses() { stress > sheet.bonds()[bond].strength }
    }
  }
}

test "a sheet that doesn't break reads as the plain model does, however strong it is" (seed: u32) {
  var rng = random.new(seed)
  var panel = random_panel(edit rng)
  panel.glass.strength = 10.0.pow(5.0 + each(10.0, 300.0) * rng.float())
  panel.glass.weibull_modulus += 10.0
  pose = Pose { x: 0.01 * rng.normal(), y: 0.01 * rng.normal(), turn: 0.003 * rng.normal() }
  schedule = [Stage { poses: [Pose {}, pose] }]
  var sheet = Sheet(panel, end_grips(width, height, :clamp), schedule, Limits {})
  var model = Model {
    glass: panel.glass,
    points: sheet.points(),
    bonds: sheet.bonds(),
    poses: [pose],
  }

  expect sheet.step() == :relaxed
  model.expect_readings(sheet)
  expect run(edit sheet) and sheet.breaks().is_empty()
  model.expect_readings(sheet)
}

test "grips that haven't moved do nothing to a panel" (seed: u32, hold: Hold) {
  var rng = random.new(seed)
  var panel = random_panel(edit rng)
  panel.glass.strength *= 0.1 + rng.float()
  var free = Sheet(panel, [], [], Limits {})
  expect run(edit free)

  seam = 1.0 + 4.0 * rng.float()
  grips = [(-1.0, seam), (seam + 0.5 * rng.float(), 7.0)].map(((left, right)) => Grip {
    region: Polygon.rectangle(left, -1, right, 1.5 + 3.0 * rng.float()),
    hold,
    pivot: Point { x: rng.normal(), y: rng.normal() },
  })

  still = List.filled(rng.below(3), Stage { poses: [Pose {}, Pose {}] })
  var held = Sheet(panel, grips, still, Limits {})
  expect run(edit held)
  idle = Reading { pose: Pose {}, force_x: 0.0, force_y: 0.0, moment: 0.0 }
  expect held.breaks() == free.breaks().map(entry => Break { ..entry, grips: [idle, idle] })
  expect held.displacements() == free.displacements() and held.stresses() == free.stresses()
  for reading in held.grips() {
    expect reading.force_x.hypot(reading.force_y) < 1e-5 and reading.moment.abs() < 1e-4
  }
}
