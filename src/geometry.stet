// Points, segments, polygons and their bounds, in the sheet's plane.

import math
import ./problem { Part, Problem, check_number }

// A place or a movement, in millimetres.
pub data Point { x: F64, y: F64 }

pub data Segment { from: Point, to: Point }

// The corners may go round either way, and the last one joins the first. Where a polygon overlaps
// itself, a place is inside if an odd number of sides separate it from the outside.
pub data Polygon { corners: List<Point> }

// An upright rectangle, by its lower left and upper right corners.
pub data Bounds { low: Point, high: Point }

pub fn Point.is_finite(self) -> Bool { @x.is_finite() and @y.is_finite() }

pub fn Point.minus(self, other: Point) -> Point { Point { x: @x - other.x, y: @y - other.y } }

pub fn Point.dot(self, other: Point) -> F64 { @x * other.x + @y * other.y }

pub fn Point.cross(self, other: Point) -> F64 { @x * other.y - @y * other.x }

pub fn Point.distance_to(self, other: Point) -> F64 { (@x - other.x).hypot(@y - other.y) }

// The angle by which a path through these three places turns left at this one.
pub fn Point.turn_between(self, before: Point, after: Point) -> F64 {
  (first, second) = (@minus(before), after.minus(self))
  first.cross(second).atan2(first.dot(second))
}

pub fn Segment.at(self, share: F64) -> Point {
  along = @to.minus(@from)
  Point { x: @from.x + share * along.x, y: @from.y + share * along.y }
}

// Its length is 1, or it's NaN if the segment has none. Taking quarters keeps it from overflowing.
pub fn Segment.direction(self) -> Point {
  (x, y) = (@to.x / 4.0 - @from.x / 4.0, @to.y / 4.0 - @from.y / 4.0)
  length = x.hypot(y)
  Point { x: x / length, y: y / length }
}

// Returns a number that's positive if the point is left of the line, negative if it's right of it,
// and 0 if it's on it. The sign is exact, since answers that rounding decides contradict each
// other.
fn Segment.side_of(self, point: Point) -> F64 {
  (along, offset) = (@to.minus(@from), point.minus(@from))
  side = along.cross(offset)
  rounding = 4.0 * F64.epsilon() * ((along.x * offset.y).abs() + (along.y * offset.x).abs())
  if not (side.abs() < rounding) { return side }
  math.exact_dot(
    [@from.x, -@from.y, @to.x, -@to.y, point.x, -point.y],
    [@to.y, @to.x, point.y, point.x, @from.y, @from.x],
  )
}

// A place in the lattice that's exactly on a line counts as a hair to the east of it, or to the
// north if the line is level. So it's on the same side whichever way the line is drawn: of two
// zones that meet there just one has it, and cuts that pass through it neither free it nor leave it
// as a bridge.
fn Segment.side_of_ties(self) -> F64 {
  if @from.y == @to.y { @to.x - @from.x } else { @from.y - @to.y }
}

fn Segment.has_on_left(self, point: Point) -> Bool {
  side = @side_of(point)
  side > 0.0 or (side == 0.0 and @side_of_ties() > 0.0)
}

// A bond's ends count as a hair aside, so a tip that's at one of them is on its other side.
fn Segment.side_of_tip(self, tip: Point) -> F64 {
  if tip == @from or tip == @to { -@side_of_ties() } else { @side_of(tip) }
}

// Whether this segment separates a bond's ends. It's enough for a tip to touch it between them.
pub fn Segment.cuts(self, bond: Segment) -> Bool {
  if @has_on_left(bond.from) == @has_on_left(bond.to) { return false }
  (first, second) = (bond.side_of_tip(@from), bond.side_of_tip(@to))

  // The second test adds nothing in exact numbers. It's what lets a search skip the distant bonds.
  min(first, second) <= 0.0 <= max(first, second) and bond.bounds().overlaps(@bounds())
}

pub fn Segment.is_within(self, distance: F64, point: Point) -> Bool {
  along = @to.minus(@from)
  reach = along.dot(point.minus(@from))
  share = if reach <= 0.0 { 0.0 } else { min(reach / along.dot(along), 1.0) }
  gap = point.minus(@at(share))
  gap.dot(gap) <= distance * distance
}

pub fn Polygon.rectangle(left: F64, bottom: F64, right: F64, top: F64) -> Polygon {
  Polygon {
    corners: [
      Point { x: left, y: bottom },
      Point { x: right, y: bottom },
      Point { x: right, y: top },
      Point { x: left, y: top },
    ],
  }
}

fn Polygon.side(self, index: Size) -> Segment {
  next = if index + 1 == @corners.size { 0 } else { index + 1 }
  Segment { from: @corners[index], to: @corners[next] }
}

pub fn Polygon.sides(self) -> List<Segment> { List.filled_by(@corners.size, index => @side(index)) }

pub fn Polygon.contains(self, point: Point) -> Bool {
  var is_inside = false
  for index in 0..@corners.size {
    side = @side(index)
    rises = side.to.y > point.y
    if rises != (side.from.y > point.y) and rises == side.has_on_left(point) {
      is_inside = not is_inside
    }
  }

  is_inside
}

pub fn Polygon.has_side_within(self, distance: F64, point: Point) -> Bool {
  any index in 0..@corners.size { @side(index).is_within(distance, point) }
}

pub fn Polygon.cuts(self, segment: Segment) -> Bool {
  // `Segment.cuts` ends with this test of bounds too. It's far quicker than the rest and rules out
  // most sides, so here it also goes first.
  area = segment.bounds()
  any index in 0..@corners.size {
    @side(index).bounds().overlaps(area) and @side(index).cuts(segment)
  }
}

pub fn Polygon.bounds(self, margin: F64 = 0.0) -> Bounds {
  require not @corners.is_empty()

  var low = @corners[0], high = @corners[0]
  for corner in @corners {
    low = Point { x: min(low.x, corner.x), y: min(low.y, corner.y) }
    high = Point { x: max(high.x, corner.x), y: max(high.y, corner.y) }
  }

  Bounds {
    low: Point { x: low.x - margin, y: low.y - margin },
    high: Point { x: high.x + margin, y: high.y + margin },
  }
}

pub fn Segment.bounds(self) -> Bounds {
  Bounds { low: @from, high: @from }.joined(Bounds { low: @to, high: @to })
}

// Returns the smallest bounds that hold both.
pub fn Bounds.joined(self, other: Bounds) -> Bounds {
  Bounds {
    low: Point { x: @low.x.min_ignoring_nan(other.low.x), y: @low.y.min_ignoring_nan(other.low.y) },
    high: Point {
      x: @high.x.max_ignoring_nan(other.high.x),
      y: @high.y.max_ignoring_nan(other.high.y),
    },
  }
}

// Its width and its height.
pub fn Bounds.size(self) -> Point { @high.minus(@low) }

pub fn Bounds.center(self) -> Point { Segment { from: @low, to: @high }.at(0.5) }

// This and `overlaps` count the border as inside.
pub fn Bounds.contains(self, point: Point) -> Bool {
  @low.x <= point.x <= @high.x and @low.y <= point.y <= @high.y
}

pub fn Bounds.overlaps(self, other: Bounds) -> Bool {
  @low.x <= other.high.x
    and other.low.x <= @high.x
    and @low.y <= other.high.y
    and other.low.y <= @high.y
}

pub fn Polygon.check(self, part: Part, index: Size = 0) fails Problem {
  if @corners.size < 3 { fail Problem { part, index, fault: :too_few_corners } }
  check_number(@corners.all(corner => corner.is_finite()), part, index)
}
