// Divides the edge into short sections, and gives the shape of the edge about each.

import ./contour { Arc, Contour }
import ./edge { Edge, Line, Stretch }
import ./geometry { Point }
import ./profile { Profile }

// A curved one is part of the polygon with this number.
pub type Section = straight(Straight) | curved(Size, Arc)

// A line, and the position of the section's center on it. So stretches that are in line share their
// sections. A float can't be part of a key, so these are the numbers' bits.
pub type Straight { along_x: u64, along_y: u64, offset: u64, center: u64 }

// The length of a straight section, and the most for a curved one.
pub const spacings_per_section = 4.0

// In spacings. A hole that's narrower is measured as if each of its sides were straight. Following
// its curve would be better on the whole, but worse for some flaws.
const least_hole_width = 36.0

pub type Sections {
  // One for each of the edge's polygons, unless it's a narrow hole.
  contours: List<Contour?>,
  // In millimetres.
  length: F64,
}

pub fn Sections.new(edge: Edge, spacing: F64) -> Sections {
  length = spacings_per_section * spacing
  var contours = List<Contour?>()
  for index, polygon in edge.polygons {
    size = polygon.bounds().size()
    is_followed = index == 0 or min(size.x, size.y) >= least_hole_width * spacing
    contours.push(if is_followed { Contour(polygon, spacing, length) } else { none })
  }

  Sections { contours, length }
}

// Returns none unless this place on the stretch is on a curve.
pub fn Sections.curved_at(self, stretch: Stretch, place: Point) -> Section? {
  contour = try @contours[stretch.polygon]
  :curved(stretch.polygon, try contour.arc_at(stretch, place))
}

// Every place has one, even if it's on a curve.
pub fn Sections.straight_at(self, stretch: Stretch, place: Point) -> Section {
  Line { along, offset } = stretch.line
  center = (stretch.line.position_of(place) / @length).round() * @length
  :straight(Straight {
    along_x: along.x.bits(),
    along_y: along.y.bits(),
    offset: offset.bits(),
    center: center.bits(),
  })
}

// Returns its profile for at least `reach` spacings each way, and its center. Returns none if it's
// on a curve that's too tight to follow.
pub fn Sections.profile_of(self, section: Section, reach: Size) -> (Profile, Point)? {
  match section {
    :straight(bits) => {
      along = Point { x: F64.from_bits(bits.along_x), y: F64.from_bits(bits.along_y) }
      line = Line { along, offset: F64.from_bits(bits.offset) }
      (:straight(line), line.at(F64.from_bits(bits.center)))
    }
    :curved(polygon, arc) => {
      contour = @contours[polygon] else panic("a curved section's polygon has a contour")
      stations = try contour.stations(arc, reach)
      center = stations[reach].at
      (:curved(stations), center)
    }
  }
}
