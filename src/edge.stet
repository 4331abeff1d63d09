// Finds the glass's edge: the parts of the outline and of the holes that have glass beside them.
// It goes by the panel as it's drawn, so it's the same at any spacing.

import ./geometry { Bounds, Point, Polygon, Segment }

// The outline is the first polygon, and the holes follow.
pub type Edge { pub readonly polygons: List<Polygon>, pub readonly stretches: List<Stretch> }

// A straight part of the edge, with the glass on its left. It's a whole side of a polygon, or a
// piece of one between the places where others cross it.
pub data Stretch {
  line: Line,
  // Its ends' positions on the line.
  from: F64,
  to: F64,
  // Places that are no further apart than this count as one.
  hair: F64,
  // Which of the edge's polygons it's part of, and which of that one's sides.
  polygon: Size,
  side: Size,
}

// An endless line that's `offset` to the left of the origin. The length of `along` is 1. Positions
// count from the place that's nearest to the origin, so a place has the same one however the line
// is divided.
pub data Line { along: Point, offset: F64 }

// A hair is this share of the coordinates, which is well beyond their rounding.
const hair_share = 1e-12

pub fn Line.position_of(self, place: Point) -> F64 { @along.dot(place) }

// How far a place is from the line, on the side of the glass.
pub fn Line.depth_of(self, place: Point) -> F64 { @along.cross(place) - @offset }

pub fn Line.at(self, position: F64, depth: F64 = 0.0) -> Point {
  left = @offset + depth
  Point { x: position * @along.x - left * @along.y, y: position * @along.y + left * @along.x }
}

fn Stretch.nearest_to(self, place: Point) -> Point {
  @line.at(min(max(@line.position_of(place), @from), @to))
}

// Returns the nearest place on the edge, and its stretch, unless that's beyond `limit`.
pub fn Edge.nearest_place(self, place: Point, limit: F64) -> (Stretch, Point)? {
  near = @stretches.filter(stretch => stretch.line.depth_of(place).abs() <= limit + stretch.hair)
  stretch = try near.min_by(other => other.nearest_to(place).distance_to(place))
  nearest = stretch.nearest_to(place)
  if nearest.distance_to(place) <= limit + stretch.hair { (stretch, nearest) } else { none }
}

// Where sides lie on each other, only the first is listed.
pub fn Edge.new(outline: Polygon, holes: [Polygon]) -> Edge {
  Bounds { low, high } = outline.bounds()
  size = max(max(-low.x, high.x), max(-low.y, high.y))
  polygons = [outline] + holes
  bounds = polygons.map(polygon => polygon.bounds(margin: 2.0 * hair_share * size))
  var stretches = List<Stretch>()
  for index, polygon in polygons {
    earlier = sides_near(bounds[index], polygons[..index], bounds[..index])
    sides = earlier + sides_near(bounds[index], polygons[index..], bounds[index..])
    for number, side in polygon.sides() {
      for piece in faces_of(side, index, number, size).flat_map(face => face.divided_by(sides)) {
        (middle, beside) = (piece.beside_middle(0.0), piece.beside_middle(1.0))
        has_glass = outline.contains(beside) and not any at, hole in holes {
          bounds[at + 1].contains(beside) and hole.contains(beside)
        }

        if has_glass
            and not sides[..earlier.size + number].any(
              other => other.is_within(piece.hair, middle)
            ) {
          stretches.push(piece)
        }
      }
    }
  }

  Edge { polygons, stretches }
}

// Most holes are too far apart for their sides to meet.
fn sides_near(area: Bounds, polygons: [Polygon], bounds: [Bounds]) -> List<Segment> {
  var sides = List<Segment>()
  for index, polygon in polygons {
    if bounds[index].overlaps(area) { sides.append(polygon.sides()) }
  }

  sides
}

// Glass may be on either side of a polygon's side, or on both if it's a slit with no width.
fn faces_of(side: Segment, polygon: Size, number: Size, size: F64) -> List<Stretch> {
  [(side.from, side.to), (side.to, side.from)]
    .map(((from, to)) => {
      along = Segment { from, to }.direction()
      Stretch {
        line: Line { along, offset: along.cross(from) },
        from: along.dot(from),
        to: along.dot(to),
        hair: hair_share * max(size, (along.x * from.y).abs()),
        polygon,
        side: number,
      }
    })
    .filter(face => face.has_length())
}

fn Stretch.has_length(self) -> Bool { @to - @from > @hair }

fn Stretch.beside_middle(self, hairs: F64) -> Point { @line.at((@from + @to) / 2.0, hairs * @hair) }

// Returns the pieces between the places where these sides cross it or touch it.
fn Stretch.divided_by(self, sides: [Segment]) -> List<Stretch> {
  var ends: List<F64> = [@from, @to]
  for side in sides {
    (first, second) = (@line.depth_of(side.from), @line.depth_of(side.to))
    if first.abs() <= @hair {
      ends.push(@line.position_of(side.from))
    } else if second.abs() > @hair and (first < 0.0) != (second < 0.0) {
      way = side.direction()
      ends.push(way.cross(side.from.minus(@line.at(0.0))) / way.cross(@line.along))
    }
  }

  ends = ends.filter(end => @from <= end <= @to).sorted()
  List
    .filled_by(ends.size - 1, index => Stretch { ..self, from: ends[index], to: ends[index + 1] })
    .filter(piece => piece.has_length())
}

// Returns its parts that are in the region, or that run along the region's border.
pub fn Stretch.parts_in(self, region: Polygon) -> List<Stretch> {
  @divided_by(region.sides())
    .filter(piece => [1.0, -1.0].any(hairs => region.contains(piece.beside_middle(hairs))))
}
