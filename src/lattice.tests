import random

fn plate(holes: [Polygon]) -> Lattice { Lattice(Polygon.rectangle(0, 0, 10, 7), holes, 1.0, 1000) }

test "a rectangle is filled with triangles" {
  lattice = plate([])
  expect lattice.sites.size == 10 * 8
  expect lattice.links.size == 9 * 8 + 19 * 7
  for link in lattice.links {
    segment = lattice.segment(link)
    error = segment.to.minus(segment.from).minus(link.direction.unit())
    expect error.dot(error) < 1e-24
  }

  first = lattice.position(0)
  last = lattice.position(79)
  expect first.x.is_near(0.25, 1e-12) and last.x.is_near(9.75, 1e-12)
  expect first.y.is_near(7.0 - last.y, 1e-12)
}

test "a hole takes the points in it, and no others" {
  hole = Polygon.rectangle(3, 2, 6, 5)
  lattice = plate([hole])
  expect lattice.sites.size == 80 - 3 * 4
  expect every point in 0..lattice.sites.size { not hole.contains(lattice.position(point)) }
}

test "no link crosses a slit, even one that's narrow or that runs through points" {
  left = each(4.9, 4.75)
  lattice = plate([Polygon.rectangle(left, -1, left + 0.01, 8)])
  expect lattice.sites.size == if left == 4.75 { 76 } else { 80 }
  for link in lattice.links {
    expect (lattice.position(link.from).x < left) == (lattice.position(link.to).x < left)
  }
}

test "no link crosses a slit in the outline either" {
  corners = [
    (0.0, 0.0),
    (4.9, 0.0),
    (4.9, 2.3),
    (4.91, 2.3),
    (4.91, 0.0),
    (10.0, 0.0),
    (10.0, 7.0),
    (0.0, 7.0),
  ]
  notched = Lattice(Polygon { corners: corners.map(((x, y)) => Point { x, y }) }, [], 1.0, 1000)
  expect notched.sites.size == 80 and notched.links.size == plate([]).links.size - 5
}

test "the clearance from an edge is a millionth of the spacing" {
  (spacing, gap) = (each(0.001, 1.0, 1000.0), each(0.9e-6, 1.1e-6))
  outline = Polygon.rectangle(0, 0, 10.0 * spacing, 7.0 * spacing)
  slit = Polygon.rectangle((4.75 + gap) * spacing, -spacing, 4.8 * spacing, 8.0 * spacing)
  expect Lattice(outline, [slit], spacing, 1000).sites.size == if gap < 1e-6 { 76 } else { 80 }
}

test "each of several holes takes its points" {
  holes = [Polygon.rectangle(1, 2, 4, 5), Polygon.rectangle(6, 2, 8, 5)]
  expect plate(holes).sites.size == 80 - 3 * 4 - 2 * 4
}

fn expect_exact_hole(seed: u32) {
  var rng = random.new(seed)
  corners =
    List.filled_by(3, _ => Point { x: 12.0 * rng.float() - 1.0, y: 9.0 * rng.float() - 1.0 })
  (whole, hole) = (plate([]), Polygon { corners })
  drilled = whole.trimmed(hole, keeps_inside: false)
  expect List.filled_by(drilled.sites.size, point => drilled.position(point))
    == List.filled_by(80, point => whole.position(point)).filter(at => not takes(hole, at))
  expect drilled.links.map(link => drilled.segment(link))
    == whole.links
      .map(link => whole.segment(link))
      .filter(
        line => not takes(hole, line.from) and not takes(hole, line.to) and not hole.cuts(line)
      )
}

fn takes(hole: Polygon, at: Point) -> Bool { hole.contains(at) or hole.has_side_within(1e-6, at) }

test "any hole takes just the points that it holds and the links that it touches" (seed: u32) {
  expect_exact_hole(seed)
}

test "a hole also takes a point that's within the clearance of its edge" {
  expect_exact_hole(3_763_079_186)
}

test "any outline and holes leave just the links that they don't touch, and their ends" (
  seed: u32,
) {
  var rng = random.new(seed)
  [outline, first, second] = List.filled_by(3, _ => Polygon {
    corners: List.filled_by(4, _ => Point { x: 12.0 * rng.float(), y: 9.0 * rng.float() }),
  }) else panic("there are three")

  lattice = Lattice(outline, [first, second], 0.5, 1000) catch problem {
    expect problem.fault == :misses_lattice
    return
  }

  glass = grid_over(outline.bounds(), 0.5, 1000)
    .trimmed(outline, keeps_inside: true)
    .trimmed(first, keeps_inside: false)
    .trimmed(second, keeps_inside: false)
  expect lattice.links.map(link => (lattice.segment(link), link.direction))
    == glass.links.map(link => (glass.segment(link), link.direction))

  // A bond's strength goes by its site, so these mustn't shift.
  ends = Set.of(glass.links.flat_map(link => [glass.sites[link.from], glass.sites[link.to]]))
  expect lattice.sites == glass.sites.filter(site => ends.has(site))
}

test "a hole may lie in another" {
  outer = Polygon.rectangle(2, 1, 8, 6)
  expect plate([outer, Polygon.rectangle(3, 2, 6, 5)]) == plate([outer])
}

test "a hole that would change nothing is refused" {
  hole = each(Polygon.rectangle(20, 2, 22, 5), Polygon.rectangle(1.24, 0.9, 1.26, 0.92))
  expect plate([Polygon.rectangle(3, 2, 6, 5), hole]) fails Problem {
    part: :hole,
    index: 1,
    fault: :misses_lattice,
  }
}

test "an outline that has no room for a link is refused" {
  outline = each(Polygon.rectangle(0, 0, 0.4, 0.5), Polygon.rectangle(0, 0, 0, 1e15))
  expect Lattice(outline, [], 1.0, 1000) fails Problem {
    part: :outline,
    fault: :misses_lattice,
    ..,
  }
}

test "a spacing that's too fine is refused before any memory is used" {
  square = Polygon.rectangle(0, 0, 10, 7)
  expect Lattice(square, [], each(1.0, 1e-9, 1e-300), 79) fails Problem {
    fault: :too_many_points,
    ..,
  }

  expect Lattice(square, [], 1.0, 80) succeeds
}

test "bad numbers and shapes are refused" {
  expect Lattice(
    Polygon.rectangle(0, 0, 10, 7),
    [],
    each(0.0, -1.0, F64.nan(), F64.infinity()),
    99,
  ) fails Problem { part: :spacing, fault: :out_of_range, .. }
  expect Lattice(Polygon.rectangle(0, 0, F64.nan(), 7), [], 1.0, 99) fails Problem {
    part: :outline,
    fault: :out_of_range,
    ..,
  }

  expect plate([Polygon { corners: [] }]) fails Problem { part: :hole, fault: :too_few_corners, .. }
}

expect Problem { part: :hole, index: 2, fault: :too_few_corners }.text()
  == "hole 2 has fewer than three corners"

test "the links near a place are those that a search of them all finds" (seed: u32) {
  var rng = random.new(seed)
  lattice = Lattice(
    Polygon.rectangle(-3, 2, 7, 9),
    [Polygon.rectangle(0, 4, 3, 6)],
    0.5 + rng.float(),
    1000,
  )
  place = Point { x: 2.0 + 5.0 * rng.normal(), y: 5.0 + 5.0 * rng.normal() }
  reach = 4.0 * rng.float()
  expect lattice.links_within(reach, place)
    == List<Size>.filled_by(lattice.links.size, index => index).filter(index => {
      gap = lattice.segment(lattice.links[index]).at(0.5).minus(place)
      gap.dot(gap).sqrt() <= reach * lattice.spacing
    })
}
