import random

fn at(x: F64, y: F64) -> Point { Point { x, y } }

fn segment(x: F64, y: F64, to_x: F64, to_y: F64) -> Segment {
  Segment { from: at(x, y), to: at(to_x, to_y) }
}

fn letter_l() -> Polygon {
  Polygon { corners: [at(0, 0), at(4, 0), at(4, 2), at(2, 2), at(2, 4), at(0, 4)] }
}

test "a concave polygon contains the same points whichever way it goes round" {
  polygon = each(letter_l(), Polygon { corners: letter_l().corners.reversed() })
  expect polygon.contains(at(1, 3)) and polygon.contains(at(3, 1))
  expect not polygon.contains(at(3, 3))

  // These are level with corners.
  expect polygon.contains(at(1, 2))
  expect not polygon.contains(at(-1, 2)) and not polygon.contains(at(-1, 4))
}

test "the bounds are those of the furthest corners" {
  expect letter_l().bounds() == Bounds { low: at(0, 0), high: at(4, 4) }
  expect segment(3, 1, 2, 5).bounds() == Bounds { low: at(2, 1), high: at(3, 5) }
}

test "nearness is to a side, and not to the line that it lies on" {
  expect letter_l().has_side_within(0.1, at(3, 2.05))
  expect not letter_l().has_side_within(0.1, at(1, 2))
}

test "a repeated corner is harmless" {
  polygon = Polygon { corners: [at(0, 0), at(4, 0), at(4, 0), at(0, 4), at(0, 0)] }
  expect polygon.contains(at(1, 1))
  expect not polygon.has_side_within(0.1, at(1, 1))
  expect not polygon.cuts(segment(1, 1, 2, 1))
}

test "a segment cuts what it reaches" {
  bond = segment(0, 0, 2, 0)
  expect segment(1, -1, 1, 1).cuts(bond)
  expect segment(1, -1, 1, 0).cuts(bond)
  expect not segment(1, -1, 1, -0.1).cuts(bond)
  expect not segment(3, -1, 3, 1).cuts(bond)
  expect not segment(-1, 0, 3, 0).cuts(bond)
}

test "a cut through a point parts it from one side only" {
  cut = segment(0, -1, 0, 1)
  expect cut.cuts(segment(-1, 0, 0, 0)) != cut.cuts(segment(0, 0, 1, 0))
}

// These coordinates are whole numbers, so an i128 has the exact answer.
fn exact_side(line: Segment, point: Point) -> i128 {
  [ax, ay, bx, by, x, y] = [line.from.x, line.from.y, line.to.x, line.to.y, point.x, point.y].map(
    number => i128(number.to_int() else panic("too large"))
  ) else panic("there are six")
  (bx - ax) * (y - ay) - (by - ay) * (x - ax)
}

test "segments that are all but in line cut each other just if they really cross" (seed: u32) {
  var rng = random.new(seed)
  slope = 2.0 * rng.float() - 1.0
  ends = List.filled_by(4, _ => {
    x = F64(rng.below(1 << 54) - (1 << 53))
    at(x, (slope * x).round())
  })

  (a, b) = (Segment { from: ends[0], to: ends[1] }, Segment { from: ends[2], to: ends[3] })
  sides = [exact_side(a, b.from), exact_side(a, b.to), exact_side(b, a.from), exact_side(b, a.to)]
  expect a.cuts(b) == ((sides[0] > 0) != (sides[1] > 0) and (sides[2] > 0) != (sides[3] > 0))
}

// The grid is so small that many of these are in line, or in the same place.
fn crowded_points(seed: u32) -> List<Point> {
  var rng = random.new(seed)
  List.filled_by(4, _ => at(F64(rng.below(5)), F64(rng.below(5))))
}

test "a polygon's halves share out its points, whichever way each goes round" (seed: u32) {
  corners = crowded_points(seed)
  rest = corners[2..] + corners[..1]
  first = Polygon { corners: corners[..3] }
  second = Polygon { corners: each(rest, rest.reversed()) }
  for place in 0..81 {
    point = at(F64(place % 9) / 2.0, F64(place / 9) / 2.0)
    expect Polygon { corners }.contains(point) == (first.contains(point) != second.contains(point))
  }
}

test "a segment cuts the same bonds from whichever end it's drawn" (seed: u32) {
  ends = crowded_points(seed)
  (forward, backward) =
    (Segment { from: ends[0], to: ends[1] }, Segment { from: ends[1], to: ends[0] })
  for place in 0..25 {
    bond = Segment { from: ends[2], to: at(F64(place % 5), F64(place / 5)) }
    expect backward.cuts(bond) == forward.cuts(bond)
    expect forward.cuts(Segment { from: bond.to, to: bond.from }) == forward.cuts(bond)
  }
}
