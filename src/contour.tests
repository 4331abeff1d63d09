import random
import ./edge { Edge }
import ./profile { Profile }
import ./samples { turned, turned_point }

// They're of the arc at the nearest place on the outline, if that's on a curve.
fn stations_near(outline: Polygon, near: Point) -> List<Station>? {
  (stretch, place) = Edge(outline, []).nearest_place(near, 1.0) else panic("it's off the edge")
  contour = Contour(outline, 1.0, 4.0)
  contour.stations(try contour.arc_at(stretch, place), 14)
}

fn is_curved_at(outline: Polygon, x: F64, y: F64) -> Bool {
  stations_near(outline, Point { x, y }) is not none
}

fn circle(radius: F64, corners: Size) -> Polygon {
  Polygon {
    corners: List.filled_by(corners, at => turned_point(radius, 0, 360.0 * F64(at) / F64(corners))),
  }
}

// It's 100 by 60, about the origin.
fn rounded_plate(radius: F64) -> Polygon {
  Polygon {
    corners: List.filled_by(68, at => {
      quarter = at / 17
      arm = turned_point(radius, 0, 90.0 * (F64(quarter) + F64(at % 17) / 16.0))
      Point {
        x: arm.x + [1.0, -1.0, -1.0, 1.0][quarter] * (50.0 - radius),
        y: arm.y + [1.0, 1.0, -1.0, -1.0][quarter] * (30.0 - radius),
      }
    }),
  }
}

// The same shape, with each side drawn in pieces.
fn divided(polygon: Polygon) -> Polygon {
  Polygon {
    corners: polygon.sides().flat_map(side => [0.0, 0.0, 0.01, 0.5].map(share => side.at(share))),
  }
}

test "round corners are curved and the sides between them are straight, however they're drawn" {
  plate = turned(each(rounded_plate(20), divided(rounded_plate(20))), 17)
  outline = each(plate, Polygon { corners: plate.corners.reversed() })
  for (x, y, is_curved) in [(29.9, 30.0, false), (30.1, 30.0, true), (50.0, 9.9, false)] {
    at = turned_point(x, y, 17)
    expect is_curved_at(outline, at.x, at.y) == is_curved
  }
}

expect is_curved_at(circle(20, 24), 20, 0) and not is_curved_at(circle(20, 23), 20, 0)
expect is_curved_at(circle(4, 64), 4, 0) and not is_curved_at(circle(3, 64), 3, 0)

test "a side is straight if it only has a kink, or if its corner is too tight for the lattice" {
  kinked = [(0.0, 0.0), (10.0, 0.1), (20.0, 0.0), (20.0, 9.0), (0.0, 9.0)]
  expect not is_curved_at(Polygon { corners: kinked.map(((x, y)) => Point { x, y }) }, 9.9, 0)
  plate = rounded_plate(each(0.01, 1.0, 2.0))
  for corner in plate.corners { expect not is_curved_at(plate, corner.x, corner.y) }
}

test "a circle's profile has its depths and Lamé's stress, whichever way it goes round" (
  seed: u32,
) {
  var rng = random.new(seed)
  (radius, degrees) = (20.0 + 80.0 * rng.float(), 360.0 * rng.float())
  drawn = circle(radius, rng.between(64, 200))
  outline = each(drawn, Polygon { corners: drawn.corners.reversed() })
  stations = stations_near(outline, turned_point(radius, 0, degrees)) else panic("it's straight")
  profile: Profile = :curved(stations)

  (depth, round) =
    (8.0 * rng.float(), degrees + (8.0 * (2.0 * rng.float() - 1.0) / radius).to_degrees())
  place = turned_point(radius - depth, 0, round)
  expect profile.depth_of(place).is_near(depth, 0.15)

  hoop = (1.0 + (radius / (radius - depth)).powi(2)) / 2.0
  Point { x, y } = turned_point(0, 1, round)
  stress = profile.stress_at(place)
  along = stress.xx * x * x + stress.yy * y * y + 2.0 * stress.xy * x * y

  // The corners make the curvature ripple, which tells more with depth.
  expect along.is_near(hoop, 0.02 + 0.15 * (hoop - 1.0))
  expect (stress.xx + stress.yy).is_near(1.0, 1e-12)
}

test "a place has the same arc wherever its polygon starts, and whichever way it goes" {
  plate = turned(rounded_plate(20), 17)
  corners = plate.corners[23..] + plate.corners[..23]
  place = plate.sides()[each(0, 15, 17, 23, 40, 66)].at(0.3)
  drawn = stations_near(plate, place) else panic("it's straight")
  redrawn = stations_near(Polygon { corners: each(corners, corners.reversed()) }, place)
    else panic("it's straight")
  expect drawn[14].at.distance_to(place) <= 2.0 and drawn[14].at.distance_to(redrawn[14].at) < 1e-9
}
