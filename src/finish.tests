import ./fine_flaws { FineFlaw, PlacedFlaw }
import ./glass { Glass }
import ./panel { Limits, Panel }
import ./rig { Pose, Stage }
import ./samples { end_grips, tough_plate, turned }
import ./sheet { Sheet }

const ground = Finish {
  region: Polygon.rectangle(-100, -100, 100, 100),
  flaws_per_mm: 2.0,
  median_depth: 0.01,
  spread: 0.4,
}

data Mark { at: Point, depth: F64, finish: Size }

fn marks_on(outline: Polygon, holes: [Polygon], finishes: [Finish], seed: Int) -> List<Mark> {
  draw_flaws(Edge(outline, holes), finishes, seed, 1.0, 1_000_000)
    .map(flaw => Mark { at: flaw.at, depth: flaw.depth, finish: flaw.finish })
}

fn flaws_of(
  finishes: [Finish],
  panel: Panel = tough_plate,
  limits: Limits = Limits {},
) -> List<PlacedFlaw> {
  Sheet(Panel { ..panel, finishes }, [], [], limits).fine_flaws()
}

// These often overlap each other or the outline, and have sides in line.
fn random_box(edit rng: random.Rng) -> Polygon {
  (x, y) = (2.0 * F64(rng.between(-1, 3)), 2.0 * F64(rng.between(-1, 3)))
  Polygon.rectangle(x, y, x + 2.0 * F64(rng.between(1, 3)), y + 2.0 * F64(rng.between(1, 3)))
}

test "a new hole, anywhere in the list, changes no flaw on the edge that remains" (seed: u32) {
  var rng = random.new(seed)
  degrees = each(0.0, 90.0, 17.0)
  outline = turned(tough_plate.outline, degrees)
  var holes = List.filled_by(rng.below(4), _ => turned(random_box(edit rng), degrees))
  before = marks_on(outline, holes, [ground], seed)
  hole = turned(random_box(edit rng), degrees)
  holes.insert(rng.below(holes.size + 1), hole)
  after = marks_on(outline, holes, [ground], seed)
  edge = Edge(outline, holes)
  for mark in before {
    remains = edge.nearest_place(mark.at, 1e-9) is not none
    twins =
      after.count(other => other.depth == mark.depth and other.at.distance_to(mark.at) < 1e-12)
    expect twins == if remains { 1 } else { 0 }
  }

  expect after.all(mark => before.has(mark) or hole.has_side_within(1e-9, mark.at))
}

test "a later finish adds flaws of its own, even if it's just like an earlier one" (seed: Int) {
  one = marks_on(tough_plate.outline, [], [ground], seed)
  two = marks_on(tough_plate.outline, [], [ground, ground], seed)
  expect two[..one.size] == one and two.size > one.size
  expect two[one.size..].all(mark => mark.finish == 1)
  expect Set.of(two.map(mark => mark.depth.bits())).size == two.size
}

test "a seed's flaws are the same at any spacing, with any grips or schedule" (seed: u32) {
  var rng = random.new(seed)
  panel = Panel {
    outline: Polygon.rectangle(0, 0, 6, 4),
    holes: [turned(Polygon.rectangle(2, -1, 4, 1.5), 20.0 * rng.float())],
    glass: Glass { ..tough_plate.glass, seed },
    spacing: 1.0,
    finishes: [ground],
  }

  loose = Sheet(Panel { ..panel, spacing: 0.6 + rng.float() }, [], [], Limits {})
  gripped =
    Sheet(panel, end_grips(6, 4, :clamp), [Stage { poses: [Pose {}, Pose { x: 1.0 }] }], Limits {})
  expect loose.fine_flaws().map(flaw => (flaw.at, flaw.depth, flaw.opening_tension))
    == gripped.fine_flaws().map(flaw => (flaw.at, flaw.depth, flaw.opening_tension))
}

test "each millimetre of the outline and of a hole has a Poisson count of flaws" {
  hole = Polygon { corners: [Point { x: 5, y: 2 }, Point { x: 13, y: 8 }, Point { x: 5, y: 8 }] }
  batches = List.filled_by(1000, seed => marks_on(tough_plate.outline, [hole], [ground], seed))
  for (x, y) in [(3.3, 0.0), (3.3, 10.0), (0.0, 0.0), (20.0, 4.1), (9.0, 5.0)] {
    counts =
      batches.map(marks => F64(marks.count(mark => mark.at.distance_to(Point { x, y }) < 0.5)))
    expect (counts.sum() / 1000.0).is_near(2.0, 0.15)
    expect (counts.sum(count => (count - 2.0).powi(2)) / 1000.0).is_near(2.0, 0.3)
  }
}

test "the given flaws are listed first, and a finish may draw none" {
  panel = Panel { ..tough_plate, fine_flaws: [FineFlaw { at: Point { x: 9, y: 0 }, depth: 0.02 }] }
  flaws = flaws_of([Finish { ..ground, flaws_per_mm: each(0.0, 5e-324, 1e-9) }, ground], panel)
  expect flaws[0].finish is none and flaws[0].depth == 0.02
  expect flaws.size > 50 and flaws[1..].all(flaw => flaw.finish == 1 and flaw.bond is not none)
}

test "a drawn flaw with no bond in reach is listed without one" {
  slivered = Panel { ..tough_plate, holes: [Polygon.rectangle(4, 0.1, 16, 5)] }
  flaws = flaws_of([Finish { ..ground, region: Polygon.rectangle(7, -1, 13, 1) }], slivered)
  expect flaws.size > 10 and flaws.all(flaw => flaw.bond is none)
}

test "a bad finish is refused" {
  (bad, fault) = each<(Finish, problem.Fault)>(
    (Finish { ..ground, flaws_per_mm: -1.0 }, :out_of_range),
    (Finish { ..ground, flaws_per_mm: F64.infinity() }, :out_of_range),
    (Finish { ..ground, median_depth: 0.0 }, :out_of_range),
    (Finish { ..ground, median_depth: 1.01 }, :out_of_range),
    (Finish { ..ground, spread: -0.1 }, :out_of_range),
    (Finish { ..ground, spread: F64.nan() }, :out_of_range),
    (Finish { ..ground, region: Polygon.rectangle(0, 0, 5, F64.nan()) }, :out_of_range),
    (Finish { ..ground, region: Polygon { corners: [] } }, :too_few_corners),
    (Finish { ..ground, region: Polygon.rectangle(2, 2, 5, 5), flaws_per_mm: 0.0 }, :misses_edge),
    (Finish { ..ground, median_depth: 1.0 }, :draws_bad_depth),
    (Finish { ..ground, spread: 1e300 }, :draws_bad_depth),
    (Finish { ..ground, flaws_per_mm: 1e308 }, :too_many_flaws),
  )

  _ = flaws_of([ground, bad]) catch refusal {
    expect refusal == Problem { part: :finish, index: 1, fault }
    return
  }

  panic("it was accepted")
}

test "a finish needs a toughness" {
  plain = Panel { ..tough_plate, glass: Glass { ..tough_plate.glass, toughness: 0.0 } }
  expect flaws_of([ground], plain) fails Problem {
    part: :finish,
    index: 0,
    fault: :needs_toughness,
  }
}

test "finishes may together expect as many flaws as the limit on points, and no more" {
  expect flaws_of([ground, ground], limits: Limits { max_points: 240 }).size > 0
  expect flaws_of([ground, ground, ground], limits: Limits { max_points: 359 }) fails Problem {
    part: :finish,
    index: 2,
    fault: :too_many_flaws,
  }
}

test "a dense finish only draws within its region" {
  speck = Finish { ..ground, region: Polygon.rectangle(9, -1, 9.000_001, 1), flaws_per_mm: 1e9 }
  expect 900 < flaws_of([speck]).size < 1100
}
