// The shape of the edge near a place, and the stress that a tension along it puts in the glass.

import ./edge { Line }
import ./geometry { Point, Segment }
import ./springs { Stress }

// A curve has a station at every spacing along it, and counts as the circle at the nearest one.
pub type Profile = straight(Line) | curved(List<Station>)

// The glass is to the left of `along`, whose length is 1. The curvature is positive where the glass
// bulges out.
pub data Station { at: Point, along: Point, curvature: F64 }

// Within this share of a bulge's radius from its center, the stress has little to do with the edge.
const core_share = 0.5

// It's at the second of three places on a curve.
pub fn Station.new(behind: Point, at: Point, ahead: Point) -> Station {
  span = (behind.distance_to(at) + at.distance_to(ahead)) / 2.0
  Station {
    at,
    along: Segment { from: behind, to: ahead }.direction(),
    curvature: at.turn_between(behind, ahead) / span,
  }
}

// Returns the way round the circle's center at a place. Its length is the place's distance from the
// center over the radius, which stays near 1 as the circle straightens.
fn Station.round_at(self, place: Point) -> Point {
  offset = place.minus(@at)
  Point { x: @along.x - @curvature * offset.y, y: @along.y + @curvature * offset.x }
}

fn nearest(stations: [Station], place: Point) -> Station {
  stations.min_by(station => {
    gap = station.at.minus(place)
    gap.dot(gap)
  }) else panic("a curve has stations")
}

// How far a place is from the edge, on the side of the glass.
pub fn Profile.depth_of(self, place: Point) -> F64 {
  match self {
    :straight(line) => line.depth_of(place)
    :curved(stations) => {
      station = nearest(stations, place)
      (offset, round) = (place.minus(station.at), station.round_at(place))
      (2.0 * station.along.cross(offset) - station.curvature * offset.dot(offset))
        / (1.0 + round.dot(round).sqrt())
    }
  }
}

// How far out a depth may be, in spacings, since a curve is drawn as sides.
pub fn Profile.slack(self) -> F64 {
  if self is :curved(_) { 0.1 } else { 0.0 }
}

pub fn Profile.has_in_core(self, place: Point) -> Bool {
  :curved(stations) = self else return false
  round = nearest(stations, place).round_at(place)
  round.dot(round) < core_share * core_share
}

// Returns the stress at a place when there's a unit tension along the edge, and nothing across it.
pub fn Profile.stress_at(self, place: Point) -> Stress {
  match self {
    :straight(line) => {
      Point { x, y } = line.along
      Stress { xx: x * x, yy: y * y, xy: x * y }
    }
    :curved(stations) => {
      // By Lamé's solution, the mean stress is the same all over, and the rest goes with the
      // inverse square of the distance from the center.
      Point { x, y } = nearest(stations, place).round_at(place)
      fourth_power = max(x * x + y * y, core_share * core_share).powi(2)
      excess = (x * x - y * y) / fourth_power
      Stress { xx: (1.0 + excess) / 2.0, yy: (1.0 - excess) / 2.0, xy: x * y / fourth_power }
    }
  }
}
