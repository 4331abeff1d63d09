import random
import ./samples { turned }

const strip = Polygon.rectangle(0, 0, 40, 20)

fn edge_of(outline: Polygon, holes: [Polygon]) -> List<Stretch> { Edge(outline, holes).stretches }

fn length_of(edge: [Stretch]) -> F64 { edge.sum(stretch => stretch.to - stretch.from) }

test "the edge has the glass on its left, whichever way a polygon goes round" {
  hole = Polygon.rectangle(10, 5, 14, 8)
  edge = edge_of(each(strip, Polygon { corners: strip.corners.reversed() }), [
    each(hole, Polygon { corners: hole.corners.reversed() }),
  ])

  expect edge.size == 8 and length_of(edge) == 134.0
  for stretch in edge {
    inside = stretch.line.at(stretch.from + 0.1, depth: 0.1)
    expect strip.contains(inside) and not hole.contains(inside)
  }
}

test "sides that cross, touch or lie on each other give each part of the edge once" {
  box = Polygon.rectangle(10, 5, 14, 8)
  cases: List<(List<Polygon>, F64)> = [
    ([Polygon.rectangle(18, -1, 22, 2)], 124.0),
    ([Polygon.rectangle(18, 0, 22, 2)], 124.0),
    ([Polygon.rectangle(18, -1e6, 22, 2)], 124.0),
    ([Polygon.rectangle(18, -2, 22, 0)], 120.0),
    ([box, box], 134.0),
    ([box, Polygon.rectangle(11, 6, 12, 7)], 134.0),
    ([box, Polygon.rectangle(12, 5, 16, 8)], 138.0),
    ([box, Polygon.rectangle(14, 5, 16, 8)], 138.0),
    ([Polygon.rectangle(10, 5, 10, 8)], 126.0),
  ]

  degrees = each(0.0, 17.0, 90.0)
  for (holes, length) in cases {
    edge = edge_of(turned(strip, degrees), holes.map(hole => turned(hole, degrees)))
    expect length_of(edge).is_near(length, 1e-8)
  }
}

test "a region has the edge that's in it or along its border, but not one that it only touches" {
  (region, length) = each(
    (Polygon.rectangle(15, -1, 25, 1), 10.0),
    (Polygon.rectangle(15, 20, 25, 21), 10.0),
    (Polygon.rectangle(40, 20, 50, 30), 0.0),
    (strip, 120.0),
  )

  degrees = each(0.0, 17.0, 90.0)
  parts = edge_of(turned(strip, degrees), [])
    .flat_map(stretch => stretch.parts_in(turned(region, degrees)))
  expect length_of(parts).is_near(length, 1e-12 * length)
}

// The grid is so small that these often cross themselves, and share corners and lines.
fn crowded_polygon(edit rng: random.Rng) -> Polygon {
  Polygon {
    corners: List.filled_by(3 + rng.below(3), _ => Point {
      x: F64(rng.below(5)),
      y: F64(rng.below(5)),
    }),
  }
}

test "a path enters and leaves the glass just where it crosses the edge" (seed: u32) {
  var rng = random.new(seed)
  outline = crowded_polygon(edit rng)
  holes = List.filled_by(rng.below(4), _ => crowded_polygon(edit rng))
  edge = edge_of(outline, holes)
  outside = Point { x: -1.0 - rng.float(), y: rng.float() }
  for _ in 0..20 {
    path = Segment { from: outside, to: Point { x: 4.0 * rng.float(), y: 4.0 * rng.float() } }
    entries = edge
      .filter(stretch => path.cuts(Segment {
        from: stretch.line.at(stretch.from),
        to: stretch.line.at(stretch.to),
      }))
      .sum(stretch => if stretch.line.depth_of(path.to) > 0.0 { 1 } else { -1 })
    is_glass = outline.contains(path.to) and not holes.any(hole => hole.contains(path.to))
    expect entries == if is_glass { 1 } else { 0 }
  }
}

test "a side that's only rounding is no part of the edge" (seed: u32) {
  var rng = random.new(seed)
  outline = turned(strip, 360.0 * rng.float())
  corners = outline.corners.flat_map(at => [
    at,
    Point { x: at.x + 1e-14 * rng.normal(), y: at.y + 1e-14 * rng.normal() },
  ])
  edge = edge_of(Polygon { corners }, [])
  expect edge.size == 4 and length_of(edge).is_near(120.0, 1e-8)
}

test "a hole or a region may reach as far as numbers go" {
  far = each(1e20, 1e300, F64.max_value())
  band = Polygon.rectangle(15, -far, 25, far)
  expect length_of(edge_of(strip, [band])) == 140.0
  expect length_of(edge_of(strip, []).flat_map(stretch => stretch.parts_in(band))) == 20.0
}
