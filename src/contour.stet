// Tells a polygon's curves from its straight sides, and follows a curve as if it were smooth.

import ./edge { Stretch }
import ./geometry { Point, Polygon, Segment }
import ./lattice { edge_clearance }
import ./profile { Station }

// In radians. A corner that turns by less than the first is only rounding. One that turns by more
// than the second is sharp, as those of a circle are if it has fewer than 24.
const least_turn = 1e-9
const most_turn = 0.27

// In spacings. A curve's direction and curvature go by places that are at least this far each way.
const least_smoothing = 2.0

// In spacings. A tighter curve is a corner to the lattice, and following it would pick bonds that
// compression stretches.
const least_radius = 3.5

// A polygon without its repeated corners, or those that lie in a straight side. Its lengths are
// in millimetres.
pub type Contour {
  sides: List<Side>,
  // How far round each side starts, and last the perimeter.
  starts: List<F64>,
  // Arcs are of one length, and count from the lowest corner. So they're the same wherever the
  // polygon starts, and whichever way it goes round.
  first_center: F64,
  arc_length: F64,
  spacing: F64,
}

// It may join several sides that were drawn in line. `number` is that of its first corner as it was
// drawn, and `turn` is the angle at that corner.
data Side { number: Size, line: Segment, length: F64, turn: F64 }

// A short part of a curve. Its center is on this side, or on its line just beyond a sharp corner.
pub data Arc { number: Int, side: Int, has_glass_on_left: Bool }

pub fn Contour.new(drawn: Polygon, spacing: F64, longest_arc: F64) -> Contour {
  long = sides_from(drawn, List.filled_by(drawn.corners.size, number => number))
    .filter(side => side.length > edge_clearance * spacing)
  turning =
    sides_from(drawn, long.map(side => side.number)).filter(side => side.turn.abs() > least_turn)
  sides = sides_from(drawn, turning.map(side => side.number))

  var starts: List<F64> = [0.0]
  for index, side in sides { starts.push(starts[index] + side.length) }
  perimeter = starts[sides.size]
  lowest = sides.find_min_by(side => (side.line.from.y, side.line.from.x))
  Contour {
    sides,
    starts,
    first_center: if lowest is some(index) { starts[index] } else { 0.0 },
    arc_length: perimeter / (perimeter / longest_arc).ceil(),
    spacing,
  }
}

// Returns the sides of the polygon that has just these corners.
fn sides_from(drawn: Polygon, numbers: [Size]) -> List<Side> {
  List.filled_by(numbers.size, index => {
    before = drawn.corners[numbers[(index - 1).floor_mod(numbers.size)]]
    (from, to) = (drawn.corners[numbers[index]], drawn.corners[numbers[(index + 1) % numbers.size]])
    Side {
      number: numbers[index],
      line: Segment { from, to },
      length: from.distance_to(to),
      turn: from.turn_between(before, to),
    }
  })
}

// The count goes on round the polygon, either way, and so does the distance.
fn Contour.side(self, index: Int) -> Side { @sides[index.floor_mod(@sides.size)] }

fn Contour.start_of(self, index: Int) -> F64 {
  @starts[index.floor_mod(@sides.size)] + F64(index.floor_div(@sides.size)) * @starts[@sides.size]
}

fn Contour.is_gentle(self, corner: Int) -> Bool { @side(corner).turn.abs() <= most_turn }

// Whether a side leads to two gentle corners in a row, and is short for the radius at the second.
// So the side between two round corners is straight, and so is one that only has a kink.
fn Contour.is_curved(self, index: Int) -> Bool {
  [(index, index - 1), (index + 1, index + 2)].any(((near, far)) => {
    radius = (@side(far - 1).length + @side(far).length) / 2.0 / @side(far).turn.abs()
    @is_gentle(near) and @is_gentle(far) and @side(index).length <= most_turn * radius
  })
}

// Returns the arc that has this place on one of the polygon's stretches, if it's on a curve.
pub fn Contour.arc_at(self, stretch: Stretch, place: Point) -> Arc? {
  index = @sides.partition_point(side => side.number <= stretch.side) - 1
  if @sides.is_empty() or not @is_curved(index) { return none }

  line = @side(index).line
  distance = @start_of(index) + line.from.distance_to(place)
  number = try ((distance - @first_center) / @arc_length).round().to_int()
  Arc {
    number,
    side: @side_at(@center_of(number), index),
    has_glass_on_left: line.to.minus(line.from).dot(stretch.line.along) > 0.0,
  }
}

fn Contour.center_of(self, arc: Int) -> F64 { @first_center + F64(arc) * @arc_length }

// Goes from the side `first` to the one that's this far round, but not past a sharp corner.
fn Contour.side_at(self, distance: F64, first: Int) -> Int {
  var index = first
  while distance < @start_of(index) and @is_gentle(index) { index -= 1 }
  while distance > @start_of(index + 1) and @is_gentle(index + 1) { index += 1 }
  index
}

// Returns a station at the arc's center, and one at each spacing for `reach` each way.
// Returns none if the curve is too tight within two spacings of the center.
pub fn Contour.stations(self, arc: Arc, reach: Size) -> List<Station>? {
  require reach >= 2

  // Looking a whole side each way spreads a corner's turn evenly between it and the next.
  index = arc.side
  shortest = min(@side(index).length, min(@side(index - 1).length, @side(index + 1).length))
  smoothing = max(shortest, least_smoothing * @spacing)
  lead = if arc.has_glass_on_left { smoothing } else { -smoothing }
  behind = @places_around(arc, -lead, reach)
  places = @places_around(arc, 0.0, reach)
  ahead = @places_around(arc, lead, reach)
  stations = List.filled_by(places.size, step => Station(behind[step], places[step], ahead[step]))
  is_wide = stations[reach - 2..reach + 3].all(
    station => station.curvature.abs() * least_radius * @spacing <= 1.0
  )
  if is_wide { stations } else { none }
}

// They're a spacing apart, about a place that's `shift` beyond the arc's center. At a sharp
// corner they go straight on.
fn Contour.places_around(self, arc: Arc, shift: F64, reach: Size) -> List<Point> {
  var index = arc.side, places = List<Point>()
  for step in -reach..=reach {
    distance = @center_of(arc.number) + shift + F64(step) * @spacing
    index = @side_at(distance, index)
    places.push(@side(index).line.at((distance - @start_of(index)) / @side(index).length))
  }

  places
}
